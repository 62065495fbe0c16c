// The card on the easel, which follows a drag.
import ../rules/easel { notches }
import ../state/dials
import ./drag_surface { DragSurface }

// `behind` is how many notches behind the card's edge the pointer took hold of it.
data Grip { behind: F64, first_reach: Int }

// How many notches the pointer is from the side that the card comes in from.
fn depth(event: PointerEvent) -> F64 {
  fraction = match dials.setting.card.side {
    :left => event.x / event.width
    :right => 1.0 - event.x / event.width
    :top => event.y / event.height
    :bottom => 1.0 - event.y / event.height
  }

  fraction * F64(notches)
}

// A press beyond the card's edge brings the edge there.
fn take_hold(reach: Int, event: PointerEvent) -> Grip {
  Grip { behind: max(F64(reach) - depth(event), 0.0), first_reach: reach }
}

fn follow(grip: Grip, event: PointerEvent) {
  dials.slide_card((depth(event) + grip.behind).round().to_int_clamped(0, notches))
}

pub view SlidingCard() {
  live held = dials.setting.card

  <DragSurface
    class="track from-{@held.side.name}"
    class.raised={@held.is_raised and 0 < @held.reach < notches}
    style.--reach="{@held.percent()}%"
    aria-hidden="true"
    grip_at={press => take_hold(@held.reach, press)}
    on.move={follow(value.0, value.1)}
    on.undo={dials.slide_card(value.first_reach)}
  >
    <div class="slide shadow"></div>
    <div class="slide"><span class="grip">"Drag the card"</span></div>
  </DragSurface>
}
