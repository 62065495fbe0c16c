// The card that slides across the easel.
import ./easel {
  Notch, Patch, Share, Side, height, notch_height, notch_width, notches, percent_at, unshaded,
  width,
}

// The card comes in from one side, and covers `reach` notches. Flat on the paper it casts a sharp
// shadow, and raised toward the lens it casts a soft one.
pub data Card { side: Side = :left, reach: Notch = 0, is_raised: Bool = false }

// How much of the easel the card covers.
pub fn Card.percent(self) -> Int { percent_at(@reach) }

// How much of the light gets past the card to a patch.
pub fn Card.share_at(self, patch: Patch) -> Share {
  claim if @reach == 0 { result == unshaded }
  claim if @reach == notches { result == 0 }

  if @reach == 0 { return unshaded }
  if @reach == notches { return 0 }
  clearance = @clearance(patch)
  if @is_raised { return (unshaded / 2 + clearance).clamp(0, unshaded) }
  if clearance >= 0 { unshaded } else { 0 }
}

// How far a patch lies beyond the card's edge. That's negative under the card.
fn Card.clearance(self, patch: Patch) -> Int {
  match @side {
    :left => patch.x - @reach * notch_width
    :right => width - 1 - patch.x - @reach * notch_width
    :top => patch.y - @reach * notch_height
    :bottom => height - 1 - patch.y - @reach * notch_height
  }
}
