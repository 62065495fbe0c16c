// A surface over the easel, on which one pointer at a time drags the card or a round tool.

data Drag<Grip> { pointer: Int, grip: Grip }

// `grip_at` says how a press takes hold of the tool. That's passed back with the press and with
// each move, and by itself if the drag has to be undone.
pub view DragSurface<Grip: Copy + Owned>(
  grip_at: fn(PointerEvent) -> Grip,
  on.move: (Grip, PointerEvent),
  on.undo: Grip,
  children: view(),
  ...div,
) {
  var drag: Drag<Grip>? = none

  // Only the main button takes hold, and a second finger does nothing.
  fn grab(event: PointerEvent) {
    if event.button != 0 or @drag is not none { return }
    @drag = Drag { pointer: event.id, grip: grip_at(event) }
    follow(event)
  }

  fn follow(event: PointerEvent) {
    if @drag is some(drag) and drag.pointer == event.id { on.move((drag.grip, event)) }
  }

  fn release(event: PointerEvent) {
    if @drag?.pointer == some(event.id) { @drag = none }
  }

  // A finger that turns out to be scrolling the page didn't mean to move the tool.
  fn cancel(event: PointerEvent) {
    if @drag is some(drag) and drag.pointer == event.id { on.undo(drag.grip) }
    release(event)
  }

  <div
    on.pointerdown={grab(event)}
    on.pointermove={follow(event)}
    on.pointerup={release(event)}
    on.pointercancel={cancel(event)}
    ...
  >
    children()
  </div>
}
