test "wherever a center is, a label of any size is whole on the paper and leaves it in view" {
  cut = each(Cut.sheet, Cut.strip(0), Cut.strip(14))
  text = Lettering { lines: each(1, 2, 5, 36), letters: each(3, 16, 30) }
  (top, bottom) = (cut.top(), cut.top() + cut.rows())
  for down in top / 30..=bottom / 30 {
    for across in 0..=20 {
      room = place_at_centers([(Center { across, down }, text)], cut, [])[0]
      expect 0 <= room.left < room.right <= 900 and top <= room.top < room.bottom <= bottom
      expect room.overlap([rectangle.square(45 * across, 30 * down, 22)]) == 0
    }
  }
}

test "the labels of any three centers hide neither a center nor each other" (
  one: Center,
  two: Center,
  three: Center,
) {
  centers = [one, two, three]
  rooms = place_at_centers(
    centers.map(center => (center, Lettering { lines: 2, letters: 10 })),
    :sheet,
    [],
  )
  for i, room in rooms {
    expect room.overlap(centers.map(mark_at)) == 0 and room.overlap(rooms[..i]) == 0
  }
}

test "a band's label moves to its top only to clear a center" {
  sheet = Band { left: 0, right: 20, top: 0, bottom: 20, totals: [] }
  (foot, head) = (Center { across: 10, down: 19 }, Center { across: 10, down: 1 })
  cases: List<List<Center>> = [[], [foot], [head], [foot, head], [Center { ..foot, across: 5 }]]
  expect cases.map(
    centers => place_in_band(sheet, Lettering { lines: 1, letters: 4 }, centers).is_at_top
  ) == [false, true, false, false, false]
}

test "three labels in one corner stand far enough off to miss each other" {
  text = Lettering { lines: 2, letters: 10 }
  labeled = [(0, 0), (1, 0), (0, 1)].map(((across, down)) => (Center { across, down }, text))
  rooms = place_at_centers(labeled, :sheet, [])
  expect rooms[1].overlap(rooms[..1]) == 0 and rooms[2].overlap(rooms[..2]) == 0
}
