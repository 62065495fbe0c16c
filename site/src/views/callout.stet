// A small circle round a point of the paper, with a stem to its label.
import ../layout/rectangle { Rectangle }
import ../rules/easel { width }
import ../rules/paper { Cut }

// The stem runs to the nearest point of the label's room. A smaller label keeps to that point.
pub view Callout(x: Int, y: Int, room: Rectangle, cut: Cut = :sheet, children: view(), ...span) {
  (end_x, end_y) = room.nearest_to(x, y)
  (across, down) = (percent_of(end_x - x, width), percent_of(end_y - y, width))
  leftward = percent_of(room.left - end_x, room.right - room.left)
  upward = percent_of(room.top - end_y, room.bottom - room.top)

  <span
    class="callout"
    style.left="{percent_of(x, width)}%"
    style.top="{percent_of(y - cut.top(), cut.rows())}%"
    ...
  >
    <i style.width="{across.hypot(down)}cqw" style.rotate="{down.atan2(across)}rad"></i>
    <span style.margin="{down}cqw 0 0 {across}cqw" style.translate="{leftward}% {upward}%">
      children()
    </span>
  </span>
}

fn percent_of(length: Int, whole: Int) -> F64 { F64(length) * 100.0 / F64(whole) }
