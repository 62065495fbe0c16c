// A sheet's shading is judged in twentieths each way, so no band that the card can make is missed.
import ./easel { Notch, Patch, Side, notch_height, notch_width, notches }

pub type Twentieth = Int where 0 <= it < notches

// These count from the sheet's top left corner.
pub data Part { column: Twentieth, row: Twentieth }

// A row at a time.
pub const all: List<Part> =
  List.filled_by(notches * notches, i => Part { column: i % notches, row: i / notches })

pub proof fn none_is_left_out() {
  claim every part: Part { all.has(part) }

  prove every part: Part { all.has(part) } by {
    prove all[part.row * notches + part.column] == part
  }
}

pub fn Part.middle(self) -> Patch {
  Patch { x: @column * notch_width + notch_width / 2, y: @row * notch_height + notch_height / 2 }
}

pub type Way = down | across

fn Part.along(self, way: Way) -> Twentieth {
  if way == :down { @row } else { @column }
}

// A band from one edge of the sheet to the other. One that's measured down has the full width.
pub data Stretch { way: Way, from: Notch, to: Notch }

// Whether it's made of these parts and no others, and is neither empty nor the whole sheet.
spec fn Stretch.singles_out(self, parts: [Part]) -> Bool {
  0 < @to - @from < notches
    and every part: Part { parts.has(part) == (@from <= part.along(@way) < @to) }
}

// The one unbroken band that these parts make, if they make one.
pub fn stretch_of(parts: [Part]) -> Stretch? {
  claim if result is some(stretch) { stretch.singles_out(parts) }
  claim if result is none {
    every stretch: Stretch { not stretch.singles_out(parts) }
  }

  stretch_along(:down, parts) else stretch_along(:across, parts)
}

fn stretch_along(way: Way, parts: [Part]) -> Stretch? {
  claim if result is some(stretch) { stretch.singles_out(parts) }
  claim if result is none {
    every stretch: Stretch { stretch.way != way or not stretch.singles_out(parts) }
  }

  proof none_is_left_out()
  places = parts.map(part => part.along(way))
  (from, to) = (try places.min(), (try places.max()) + 1)
  if to - from == notches { return none }
  if all.any(part => from <= part.along(way) < to and not parts.has(part)) { return none }
  Stretch { way, from, to }
}

fn Part.neighbor(self, side: Side) -> Part? {
  (column, row) = match side {
    :left => (@column - 1, @row)
    :right => (@column + 1, @row)
    :top => (@column, @row - 1)
    :bottom => (@column, @row + 1)
  }

  Part { column: try Twentieth.of(column), row: try Twentieth.of(row) }
}

// Whether an outline round `parts`, which include this one, runs along that side of it.
pub fn Part.has_edge(self, side: Side, parts: [Part]) -> Bool {
  next = @neighbor(side) else return true
  not parts.has(next)
}

pub fn Part.neighbors(self) -> List<Part> { Side.all.filter_map(side => @neighbor(side)) }

// Sorts parts into groups that are joined by their sides, and so share an outline.
pub fn areas(parts: [Part]) -> List<List<Part>> {
  var unsorted = Set.of(parts), found = List<List<Part>>()
  for first in parts {
    var area = List<Part>(), reached: List<Part> = [first]
    while reached.pop() is some(part) {
      if not unsorted.has(part) { continue }
      unsorted.swap_remove(part)
      area.push(part)
      reached.extend(part.neighbors())
    }

    if not area.is_empty() { found.push(area) }
  }

  found
}
