test "no parts, the whole sheet and a band with a gap in it make no band" {
  expect stretch_of([]) is none
  expect stretch_of(all) is none

  var band = all.filter(part => 8 <= part.row < 11)
  expect stretch_of(band.reversed()) == some(Stretch { way: :down, from: 8, to: 11 })
  band.remove(each(0, 30, 59))
  expect stretch_of(band) is none
}

test "parts that share a side are one area, and those that share only a corner are two" {
  cup = all.filter(part => part.column == 0 or part.column == 19 or part.row == 19)
  expect areas(cup).map(area => area.size) == [58]

  opposite_corners = all.filter(part => (part.column < 5) == (part.row < 5))
  expect areas(opposite_corners).map(area => area.size) == [25, 225]
}
