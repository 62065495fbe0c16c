// Where the labels go on a sheet's rings.
import ../rules/easel { Patch, height, width }
import ./rectangle { Rectangle }

// These are in patches, on the narrowest picture. On a wider one, debrief.css draws them smaller.
const ring_radius = 30
const label_width = 184
const label_height = 44

fn ring_at(center: Patch) -> Rectangle { rectangle.square(center.x, center.y, ring_radius) }

// All that these rings and their labels cover.
pub fn covered(centers: [Patch]) -> List<Rectangle> { centers.map(ring_at) + place_labels(centers) }

// One that would hang over the picture's edge is moved in.
fn label_near(x: Int, y: Int) -> Rectangle {
  (left, top) = (x.clamp(0, width - label_width), y.clamp(0, height - label_height))
  Rectangle { left, top, right: left + label_width, bottom: top + label_height }
}

// Gives each label in turn the nearest room that's clear of the rings and the other labels.
pub fn place_labels(centers: [Patch]) -> List<Rectangle> {
  var taken = centers.map(ring_at)
  for center in centers { taken.push(nearest_room(center, taken)) }

  taken[centers.size..]
}

// The nearest is in line with the ring or against something that's taken, both across and down. Of
// two that are as near, it's the one toward the middle of the picture.
fn nearest_room(center: Patch, taken: [Rectangle]) -> Rectangle {
  (x, y) = (center.x - label_width / 2, center.y - label_height / 2)
  lefts = [x] + taken.flat_map(other => [other.left - label_width, other.right])
  tops = [y] + taken.flat_map(other => [other.top - label_height, other.bottom])
  free = lefts
    .flat_map(left => tops.map(top => label_near(left, top)))
    .filter(room => taken.all(other => room.is_clear_of(other)))

  nearest = free.min_by(room => {
    ((room.left - x).pow(2) + (room.top - y).pow(2), (room.top + room.bottom - height).abs())
  })

  nearest else panic("four rings and their labels can't fill a picture")
}
