// A slider that a scrolling finger leaves alone. The browser's own jumps to a finger as it lands.

// A finger that has gone more than this many pixels isn't tapping.
const tap_distance = 10.0

// `wanted` is what the browser would have set the slider to.
data Touch { x: F64, y: F64, first: Int, wanted: Int, is_dragging: Bool = false }

pub view Slider(position: Int, on.move: Int, ...input) {
  var touch: Touch? = none

  fn land(event: PointerEvent) {
    @touch = if event.touch or event.pen {
      Touch { x: event.client_x, y: event.client_y, first: position, wanted: position }
    } else {
      none
    }
  }

  fn follow(event: PointerEvent) {
    if edit @touch is some(touch) {
      (across, down) = ((event.client_x - touch.x).abs(), (event.client_y - touch.y).abs())
      if across > max(down, tap_distance) { touch.is_dragging = true }
    }
  }

  fn propose(wanted: Int) {
    if edit @touch is some(touch) and not touch.is_dragging {
      touch.wanted = wanted
    } else {
      on.move(wanted)
    }
  }

  fn lift(event: PointerEvent) {
    ended = @touch.take() else return
    is_tap = not ended.is_dragging and (event.client_y - ended.y).abs() <= tap_distance
    if is_tap and ended.wanted != ended.first { on.move(ended.wanted) }
  }

  // The browser has taken the finger over to scroll, and may go on proposing until it's lifted.
  fn cancel() {
    if edit @touch is some(touch) and touch.is_dragging {
      touch.is_dragging = false
      on.move(touch.first)
    }
  }

  <input
    type="range"
    value={position}
    on.pointerdown={land(event)}
    on.pointermove={follow(event)}
    on.input={propose(value)}
    on.pointerup={lift(event)}
    on.pointercancel={cancel()}
    on.touchend={@touch = none}
    on.touchcancel={@touch = none}
    ...
  />
}
