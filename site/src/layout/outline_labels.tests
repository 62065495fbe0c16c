test "each band is labeled at its start, or past whatever is there" {
  ends = parts.all.filter(part => part.row < 3 or part.row == 19)
  expect place(ends, [Part { column: 1, row: 19 }])
    == [Label { column: 0, row: 0 }, Label { column: 2, row: 19 }]
}

test "a narrow band at the sheet's edge is labeled inward" {
  expect place(parts.all.filter(part => part.column == 19), []) == [Label { column: 17, row: 0 }]
}

test "a label goes beside an area that it would hide" {
  expect place([Part { column: 0, row: 0 }], []) == [Label { column: 1, row: 0 }]
}

test "an area with no room near it gets no label" {
  top = parts.all.filter(part => part.row == 0)
  expect place(top, parts.all.filter(part => part.row < 2)).is_empty()
}

test "no label covers another, or anything that was there" (faulty: List<Part>, taken: List<Part>) {
  covered = place(faulty, taken).flat_map(label => label.covered())
  expect Set.of(covered).size == covered.size
  expect not covered.any(part => taken.has(part))
}
