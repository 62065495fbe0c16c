// What's held between the lens and the paper: the card, or one of the two round tools.
import ./card { Card }
import ./easel { Column, Notch, Patch, Row, Share, height, notch_height, notch_width, unshaded }

pub table Radius | label: Str | patches: Int {
  small          | "Small"    | height * 15 / 100
  medium         | "Medium"   | height * 20 / 100
  large          | "Large"    | height * 25 / 100
}

// A round tool's shadow fades over this many patches on each side of its rim.
pub const softness = height * 75 / 1000

// These count from the easel's top left corner.
pub data Center { across: Notch, down: Notch }

pub fn Center.x(self) -> Int { @across * notch_width }
pub fn Center.y(self) -> Int { @down * notch_height }

pub data Circle { center: Center, radius: Radius }

// How much of the light gets past a disk of this shape. It's half at the rim.
fn Circle.share_past(self, patch: Patch) -> Share {
  (x, y, rim) = (patch.x - @center.x(), patch.y - @center.y(), @radius.patches)
  square = x * x + y * y
  if square <= (rim - softness) * (rim - softness) { return 0 }
  if square >= (rim + softness) * (rim + softness) { return unshaded }

  // The share grows by this much with each patch, so the distance is scaled before it's rounded.
  slope = unshaded / (2 * softness)
  unshaded / 2 + (slope * slope * square).isqrt() - slope * rim
}

// The wand is a disk, and the hole is one that's been cut out of a board.
pub type Tool = card(Card) | wand(Circle) | hole(Circle)

// How much of the light gets past the tool to a patch.
pub fn Tool.share_at(self, patch: Patch) -> Share {
  match self {
    :card(held) => held.share_at(patch)
    :wand(disk) => disk.share_past(patch)
    :hole(disk) => unshaded - disk.share_past(patch)
  }
}

// What would get to a patch if it were well away from a round tool's circle.
pub fn Tool.share_away(self, patch: Patch) -> Share {
  match self {
    :card(held) => held.share_at(patch)
    :wand(_) => unshaded
    :hole(_) => 0
  }
}

pub fn Tool.as_card(self) -> Card? {
  if self is :card(held) { held } else { none }
}

pub fn Tool.circle(self) -> Circle? {
  if self is :wand(disk) | :hole(disk) { disk } else { none }
}

// Whether it's a card whose shadow is the same all the way down each column.
pub fn Tool.is_sideways(self) -> Bool { self is :card(held) and held.side.is_sideways }

// Whether it's a round tool whose circle, with its soft edge, reaches a row.
pub fn Tool.crosses(self, y: Row) -> Bool {
  @circle() is some(disk) and (y - disk.center.y()).abs() < disk.radius.patches + softness
}

pub proof fn where_a_shadow_is_even(held: Tool, x: Column, y: Row) {
  spec share = held.share_at(Patch { x, y })
  claim if held.is_sideways() { share == held.share_at(Patch { x, y: 0 }) }
  claim if not held.is_sideways() and not held.crosses(y) {
    share == held.share_at(Patch { x: 0, y })
  }
}

// It's dark inside its soft edge, half lit at its rim, and casts no shadow beyond.
pub proof fn a_wand_shades_only_its_disk(disk: Circle, patch: Patch) {
  spec x = patch.x - 45 * disk.center.across
  spec y = patch.y - 30 * disk.center.down
  spec rim = 90 + 30 * Int(disk.radius)
  spec share = Tool.wand(disk).share_at(patch)
  claim if x * x + y * y <= (rim - 45) * (rim - 45) { share == 0 }
  claim if x * x + y * y == rim * rim { share == 90 }
  claim if x * x + y * y >= (rim + 45) * (rim + 45) { share == 180 }
}

// Whether it differs only by a card that's been drawn back, a smaller wand or a larger hole.
pub spec fn Tool.is_as_open_as(self, other: Tool) -> Bool {
  match (self, other) {
    (:card(one), :card(two)) => one.reach <= two.reach and one == Card { ..two, reach: one.reach }
    (:wand(one), :wand(two)) => one.center == two.center and Int(one.radius) <= Int(two.radius)
    (:hole(one), :hole(two)) => one.center == two.center and Int(one.radius) >= Int(two.radius)
    else => false
  }
}
