// Where the labels go on a sheet's outlines.
import ../rules/easel { notches }
import ../rules/parts { Part, Twentieth }

// A label is this many parts wide, and one high.
pub const span = 3

pub type FirstColumn = Int where 0 <= it <= notches - span

pub data Label { column: FirstColumn, row: Twentieth }

pub fn Label.covered(self) -> List<Part> {
  List.filled_by(span, i => Part { column: @column + i, row: @row })
}

const every_label: List<Label> =
  parts.all.filter_map(part => Label { column: try FirstColumn.of(part.column), row: part.row })

// Gives a label to each separate area of `faulty` that has room for one, clear of what's `taken`.
pub fn place(faulty: [Part], taken: [Part]) -> List<Label> {
  var placed = List<Label>(), blocked = Set.of(taken)
  for area in parts.areas(faulty) {
    label = best_for(Set.of(area), blocked) else continue
    for part in label.covered() { blocked.add(part) }
    placed.push(label)
  }

  placed
}

// A label lies as far inside its area as it can without hiding more than half, or else beside it.
fn best_for(area: Set<Part>, blocked: Set<Part>) -> Label? {
  usable = every_label.filter(label => {
    covered = label.covered()
    not covered.any(part => blocked.has(part))
      and 2 * covered.count(part => area.has(part)) <= area.size
      and covered.any(part => part.neighbors().any(next => area.has(next)))
  })

  usable.min_by(label => label.covered().count(part => not area.has(part)))
}
