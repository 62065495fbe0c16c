test "no parts, the whole sheet and a band with a gap in it make no band" {
  expect stretch_of([]) is none
  expect stretch_of(all) is none

  var band = all.filter(part => 8 <= part.row < 11)
  expect stretch_of(band.reversed()) == some(Stretch { way: :down, from: 8, to: 11 })
  band.remove(each(0, 30, 59))
  expect stretch_of(band) is none
}
