import ../rules/assignment { Assignment }
import ../rules/parts
import ../scenes/scene { Scene }

fn three_spots(subject: Scene) -> List<Patch> {
  spots = Assignment { scene: subject, frame: :first }.spots()
  [spots.highlight.patch, spots.midtone.patch, spots.shadow.patch]
}

fn corners(subject: Scene) -> List<(Int, Int)> {
  place_labels(three_spots(subject)).map(room => (room.left, room.top))
}

test "a label lies toward the middle, and makes way for an edge or another label" {
  expect corners(:lake) == [(201, 101), (716, 434), (0, 344)]
  expect corners(:lighthouse) == [(501, 238), (382, 114), (624, 482)]
}

fn overlaps(one: Rectangle, other: Rectangle) -> Bool {
  max(one.left, other.left) < min(one.right, other.right)
    and max(one.top, other.top) < min(one.bottom, other.bottom)
}

test "wherever the worst spot is, every label is whole and clear" {
  spots = three_spots(Scene.all[each(0..5)])
  for part in parts.all {
    centers = spots + [part.middle()]
    labels = place_labels(centers)
    expect labels.size == 4
    for label in labels {
      expect 0 <= label.left and label.right <= 900 and 0 <= label.top and label.bottom <= 600
      expect (labels + centers.map(ring_at)).count(other => overlaps(label, other)) == 1
    }
  }
}
