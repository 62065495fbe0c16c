// Places on the easel, and the share of the light that reaches them.

// The easel is divided into patches, each of which is drawn as one pixel.
pub const width = 900
pub const height = 600

// The tools and the strip stop at notches, which are a twentieth of the easel apart.
pub const notches = 20
pub const notch_width = width / notches
pub const notch_height = height / notches

// The share of the light that reaches a patch when nothing is in the way.
pub const unshaded = 180

pub type Column = Int where 0 <= it < width
pub type Row = Int where 0 <= it < height
pub type Notch = Int where 0 <= it <= notches
pub type Share = Int where 0 <= it <= unshaded

pub data Patch { x: Column, y: Row }

pub table Side | label: Str | is_sideways: Bool {
  left         | "Left"     | true
  right        | "Right"    | true
  top          | "Top"      | false
  bottom       | "Bottom"   | false
}

// How far over the easel a notch lies.
pub fn percent_at(notch: Notch) -> Int { notch * 100 / notches }
