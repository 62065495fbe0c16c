// The wand or the hole on the easel, which follows a drag or the arrow keys.
import ../rules/easel { notches, percent_at, width }
import ../rules/tool { Center, Circle, softness }
import ../state/dials
import ./drag_surface { DragSurface }
import ./words

// `across` and `down` are how many notches the center was from the pointer when that took hold.
data Grip { across: F64, down: F64, first_center: Center }

fn notches_to(event: PointerEvent) -> (F64, F64) {
  (event.x * F64(notches) / event.width, event.y * F64(notches) / event.height)
}

// A press outside the rim brings the center there.
fn take_hold(center: Center, event: PointerEvent) -> Grip {
  if event.target_is_self { return Grip { across: 0.0, down: 0.0, first_center: center } }
  (x, y) = notches_to(event)
  Grip { across: F64(center.across) - x, down: F64(center.down) - y, first_center: center }
}

fn follow(grip: Grip, event: PointerEvent) {
  (x, y) = notches_to(event)
  dials.move_circle(
    (x + grip.across).round().to_int_clamped(),
    (y + grip.down).round().to_int_clamped(),
  )
}

fn percent_of_width(patches: Int) -> F64 { F64(patches) * 100.0 / F64(width) }

pub view RoundTool(held: Circle) {
  live chosen = dials.setting.chosen

  fn nudge(across: Int, down: Int) {
    dials.move_circle(held.center.across + across, held.center.down + down)
  }

  <DragSurface
    class="field {@chosen.name}"
    class.low={held.center.down > notches / 2}
    style.--across="{percent_at(held.center.across)}%"
    style.--down="{percent_at(held.center.down)}%"
    style.--rim="{percent_of_width(held.radius.patches)}cqw"
    style.--softness="{percent_of_width(softness)}cqw"
    role="application"
    aria-label="{@chosen.label} at {words.place_text(held.center)}. The arrow keys move it."
    tabindex="0"
    grip_at={press => take_hold(held.center, press)}
    on.move={follow(value.0, value.1)}
    on.undo={dials.move_circle(value.first_center.across, value.first_center.down)}
    on.keydown.left.prevent={nudge(-1, 0)}
    on.keydown.right.prevent={nudge(1, 0)}
    on.keydown.up.prevent={nudge(0, -1)}
    on.keydown.down.prevent={nudge(0, 1)}
  >
    <div class="shadow" class.lit={dials.is_lit}></div>
    <div class="rim"><span class="grip">"Drag the {@chosen.name}"</span></div>
  </DragSurface>
}
