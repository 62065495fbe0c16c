// Where the labels go on a sheet's rings.
import ./card { Patch, height, width }

// These are in patches, on the narrowest picture. On a wider one, debrief.css draws them smaller.
const ring_radius = 30
const label_width = 184
const label_height = 44

pub data Area { left: Int, top: Int, right: Int, bottom: Int }

pub fn Area.is_clear_of(self, other: Area) -> Bool {
  @right <= other.left or other.right <= @left or @bottom <= other.top or other.bottom <= @top
}

// How many patches it shares with each of the others, all told.
pub fn Area.overlap(self, others: [Area]) -> Int {
  others.sum(other => {
    across = min(@right, other.right) - max(@left, other.left)
    down = min(@bottom, other.bottom) - max(@top, other.top)
    max(across, 0) * max(down, 0)
  })
}

pub fn Area.nearest_to(self, x: Int, y: Int) -> (Int, Int) {
  (x.clamp(@left, @right), y.clamp(@top, @bottom))
}

pub fn square(x: Int, y: Int, reach: Int) -> Area {
  Area { left: x - reach, top: y - reach, right: x + reach, bottom: y + reach }
}

fn ring_at(center: Patch) -> Area { square(center.x, center.y, ring_radius) }

// All that these rings and their labels cover.
pub fn covered(centers: [Patch]) -> List<Area> { centers.map(ring_at) + place_labels(centers) }

// One that would hang over the picture's edge is moved in.
fn label_near(x: Int, y: Int) -> Area {
  (left, top) = (x.clamp(0, width - label_width), y.clamp(0, height - label_height))
  Area { left, top, right: left + label_width, bottom: top + label_height }
}

// Gives each label in turn the nearest room that's clear of the rings and the other labels.
pub fn place_labels(centers: [Patch]) -> List<Area> {
  var taken = centers.map(ring_at)
  for center in centers { taken.push(nearest_room(center, taken)) }

  taken[centers.size..]
}

// The nearest is in line with the ring or against something that's taken, both across and down. Of
// two that are as near, it's the one toward the middle of the picture.
fn nearest_room(center: Patch, taken: [Area]) -> Area {
  (x, y) = (center.x - label_width / 2, center.y - label_height / 2)
  lefts = [x] + taken.flat_map(other => [other.left - label_width, other.right])
  tops = [y] + taken.flat_map(other => [other.top - label_height, other.bottom])
  free = lefts
    .flat_map(left => tops.map(top => label_near(left, top)))
    .filter(room => taken.all(other => room.is_clear_of(other)))

  nearest = free.min_by(room => {
    ((room.left - x).pow(2) + (room.top - y).pow(2), (room.top + room.bottom - height).abs())
  })

  nearest else panic("four rings and their labels can't fill a picture")
}
