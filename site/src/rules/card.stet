// Places on the easel, and the card that slides across it.

// The easel is divided into patches, each of which is drawn as one pixel.
pub const width = 900
pub const height = 600

// The card stops at notches, which are a twentieth of the easel apart.
pub const notches = 20
pub const notch_width = width / notches
pub const notch_height = height / notches

// The share of the light that reaches a patch when nothing is in the way.
pub const unshaded = 180

pub type Column = Int where 0 <= it < width
pub type Row = Int where 0 <= it < height
pub type Notch = Int where 0 <= it <= notches
pub type Share = Int where 0 <= it <= unshaded

pub data Patch { x: Column, y: Row }

pub table Side | label: Str | is_sideways: Bool {
  left         | "Left"     | true
  right        | "Right"    | true
  top          | "Top"      | false
  bottom       | "Bottom"   | false
}

// The card comes in from one side, and covers `reach` notches. Flat on the paper it casts a sharp
// shadow, and raised toward the lens it casts a soft one.
pub data Card { side: Side = :left, reach: Notch = 0, is_raised: Bool = false }

// How far over the easel a notch lies.
pub fn percent_at(notch: Notch) -> Int { notch * 100 / notches }

// How much of the easel the card covers.
pub fn Card.percent(self) -> Int { percent_at(@reach) }

// How much of the light gets past the card to a patch.
pub fn Card.share_at(self, patch: Patch) -> Share {
  claim if @reach == 0 { result == unshaded }
  claim if @reach == notches { result == 0 }

  if @reach == 0 { return unshaded }
  if @reach == notches { return 0 }
  clearance = @clearance(patch)
  if @is_raised { return (unshaded / 2 + clearance).clamp(0, unshaded) }
  if clearance >= 0 { unshaded } else { 0 }
}

// How far a patch lies beyond the card's edge. That's negative under the card.
fn Card.clearance(self, patch: Patch) -> Int {
  match @side {
    :left => patch.x - @reach * notch_width
    :right => width - 1 - patch.x - @reach * notch_width
    :top => patch.y - @reach * notch_height
    :bottom => height - 1 - patch.y - @reach * notch_height
  }
}
