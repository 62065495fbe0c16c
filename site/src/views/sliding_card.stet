// The card on the easel, which follows a drag.
import ../rules/easel { notches }
import ../state/dials

// `grip` is how many notches behind the card's edge the pointer took hold of it.
data Drag { pointer: Int, grip: F64, first_reach: Int }

// How many notches the pointer is from the side that the card comes in from.
fn depth(event: PointerEvent) -> F64 {
  fraction = match dials.setting.card.side {
    :left => event.x / event.width
    :right => 1.0 - event.x / event.width
    :top => event.y / event.height
    :bottom => 1.0 - event.y / event.height
  }

  fraction * F64(notches)
}

pub view SlidingCard() {
  var drag: Drag? = none
  live held = dials.setting.card

  // A press beyond the card's edge brings the edge there.
  fn grab(event: PointerEvent) {
    if event.button != 0 or @drag is not none { return }
    grip = max(F64(@held.reach) - depth(event), 0.0)
    @drag = Drag { pointer: event.id, grip, first_reach: @held.reach }
    follow(event)
  }

  fn follow(event: PointerEvent) {
    if @drag is some(drag) and drag.pointer == event.id {
      dials.slide_card((depth(event) + drag.grip).round().to_int_clamped(0, notches))
    }
  }

  fn release(event: PointerEvent) {
    if @drag?.pointer == some(event.id) { @drag = none }
  }

  // A finger that turns out to be scrolling the page didn't mean to move the card.
  fn cancel(event: PointerEvent) {
    if @drag is some(drag) and drag.pointer == event.id { dials.slide_card(drag.first_reach) }
    release(event)
  }

  <div
    class="track from-{@held.side.name}"
    class.raised={@held.is_raised and 0 < @held.reach < notches}
    style.--reach="{@held.percent()}%"
    aria-hidden="true"
    on.pointerdown={grab(event)}
    on.pointermove={follow(event)}
    on.pointerup={release(event)}
    on.pointercancel={cancel(event)}
  >
    <div class="slide shadow"></div>
    <div class="slide"><span class="grip">"Drag the card"</span></div>
  </div>
}
