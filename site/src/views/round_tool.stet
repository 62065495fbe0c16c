// The wand or the hole on the easel, which follows a drag or the arrow keys.
import ../rules/easel { notches, percent_at, width }
import ../rules/tool { Center, Circle, softness }
import ../state/dials
import ./words

// `across` and `down` are how many notches the center was from the pointer when that took hold.
data Drag { pointer: Int, across: F64, down: F64, first_center: Center }

fn notches_to(event: PointerEvent) -> (F64, F64) {
  (event.x * F64(notches) / event.width, event.y * F64(notches) / event.height)
}

fn percent_of_width(patches: Int) -> F64 { F64(patches) * 100.0 / F64(width) }

pub view RoundTool(held: Circle) {
  var drag: Drag? = none
  live chosen = dials.setting.chosen

  // A press outside the rim brings the center there.
  fn grab(event: PointerEvent) {
    if event.button != 0 or @drag is not none { return }
    (x, y) = notches_to(event)
    (across, down) = if event.target_is_self {
      (0.0, 0.0)
    } else {
      (F64(held.center.across) - x, F64(held.center.down) - y)
    }

    @drag = Drag { pointer: event.id, across, down, first_center: held.center }
    follow(event)
  }

  fn follow(event: PointerEvent) {
    if @drag is some(drag) and drag.pointer == event.id {
      (x, y) = notches_to(event)
      dials.move_circle(
        (x + drag.across).round().to_int_clamped(),
        (y + drag.down).round().to_int_clamped(),
      )
    }
  }

  fn release(event: PointerEvent) {
    if @drag?.pointer == some(event.id) { @drag = none }
  }

  // A finger that turns out to be scrolling the page didn't mean to move the tool.
  fn cancel(event: PointerEvent) {
    if @drag is some(drag) and drag.pointer == event.id {
      dials.move_circle(drag.first_center.across, drag.first_center.down)
    }

    release(event)
  }

  fn nudge(across: Int, down: Int) {
    dials.move_circle(held.center.across + across, held.center.down + down)
  }

  <div
    class="field {@chosen.name}"
    class.low={held.center.down > notches / 2}
    style.--across="{percent_at(held.center.across)}%"
    style.--down="{percent_at(held.center.down)}%"
    style.--rim="{percent_of_width(held.radius.patches)}cqw"
    style.--softness="{percent_of_width(softness)}cqw"
    role="application"
    aria-label="{@chosen.label} at {words.place_text(held.center)}. The arrow keys move it."
    tabindex="0"
    on.pointerdown={grab(event)}
    on.pointermove={follow(event)}
    on.pointerup={release(event)}
    on.pointercancel={cancel(event)}
    on.keydown.left.prevent={nudge(-1, 0)}
    on.keydown.right.prevent={nudge(1, 0)}
    on.keydown.up.prevent={nudge(0, -1)}
    on.keydown.down.prevent={nudge(0, 1)}
  >
    <div class="shadow" class.lit={dials.is_lit}></div>
    <div class="rim"><span class="grip">"Drag the {@chosen.name}"</span></div>
  </div>
}
