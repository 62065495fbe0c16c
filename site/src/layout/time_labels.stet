// Where the labels with times go, so that they leave the round tools' centers in view.
//
// Sizes are in patches, on the narrowest picture. On a wider one, tally.css draws them smaller.
import ../rules/bands { Band }
import ../rules/easel { notch_height, notch_width, width }
import ../rules/paper { Cut }
import ../rules/tool { Center }
import ./rectangle { Rectangle }

// The largest type on each kind of label.
const band_type = 44
const center_type = 36

// How far a center's label may stand off from it. The least leaves room for the mark.
const mark_radius = 22
const gaps = [mark_radius + 8, 70, 110, 160, 240, 330]

// `letters` are those of the longest line.
pub data Lettering { lines: Int, letters: Int } where lines > 0 and letters >= 0

// These are in hundredths of the type's size.
fn Lettering.length(self) -> Int { 56 * @letters + 80 }
fn Lettering.depth(self) -> Int { 145 * @lines }

// A center's label shrinks until it would fit beside the center, wherever that is.
pub fn Lettering.type_size(self, cut: Cut) -> F64 {
  across = F64(width / 2 - gaps[0]) / F64(@length())
  min(F64(center_type), 100.0 * min(across, F64(cut.rows()) / F64(@depth())))
}

fn mark_at(center: Center) -> Rectangle { rectangle.square(center.x(), center.y(), mark_radius) }

pub data BandPlace { is_at_top: Bool, room: Rectangle }

// A band's label lies at its foot, unless it would hide a center there and none at its top.
pub fn place_in_band(band: Band, text: Lettering, centers: [Center]) -> BandPlace {
  (left, right) = (band.left * notch_width, band.right * notch_width)
  (top, bottom) = (band.top * notch_height, band.bottom * notch_height)
  (length, depth) = (text.length() * band_type / 100, text.depth() * band_type / 100)

  // In a narrow band, it may be turned on its side. It has a margin below it too.
  is_narrow = right - left < 7 * band_type and right - left <= bottom - top
  (across, down) = if is_narrow {
    (max(length, depth), max(length, depth))
  } else {
    (length, depth)
  }

  inset = max(right - left - across, 0) / 2
  rise = min(down + band_type / 2, bottom - top)
  foot = Rectangle { left: left + inset, top: bottom - rise, right: right - inset, bottom }
  head = Rectangle { ..foot, top, bottom: top + rise }
  marks = centers.map(mark_at)
  is_at_top = foot.overlap(marks) > 0 and head.overlap(marks) == 0
  BandPlace { is_at_top, room: if is_at_top { head } else { foot } }
}

// Gives each center's label in turn a room on the paper that's clear of that center. It takes the
// one that hides least of the other centers, then least of anything else, and then the nearest.
pub fn place_at_centers(
  labeled: [(Center, Lettering)],
  cut: Cut,
  taken: [Rectangle],
) -> List<Rectangle> {
  marks = labeled.map(((center, _)) => mark_at(center))
  var rooms = List<Rectangle>()
  for (center, text) in labeled {
    best = rooms_round(center, text, cut).min_by(room => {
      (x, y) = room.nearest_to(center.x(), center.y())
      distance = (x - center.x()).pow(2) + (y - center.y()).pow(2)
      (room.overlap(marks), room.overlap(taken) + room.overlap(rooms), distance)
    })

    rooms.push(best else panic("a label is small enough to fit beside its center"))
  }

  rooms
}

// One that would hang over the paper's edge is moved in. The first is straight below the center.
fn rooms_round(center: Center, text: Lettering, cut: Cut) -> List<Rectangle> {
  scale = text.type_size(cut) / 100.0
  across = (F64(text.length()) * scale).to_int_clamped()
  down = (F64(text.depth()) * scale).to_int_clamped()
  lefts = starts(center.x(), across).map(left => left.clamp(0, width - across))
  tops = starts(center.y(), down).map(top => top.clamp(cut.top(), cut.top() + cut.rows() - down))
  lefts
    .flat_map(left => tops.map(top => Rectangle {
      left,
      top,
      right: left + across,
      bottom: top + down,
    }))
    .filter(room => room.is_clear_of(mark_at(center)))
}

fn starts(middle: Int, length: Int) -> List<Int> {
  [middle - length / 2] + gaps.flat_map(gap => [middle + gap, middle - gap - length])
}
