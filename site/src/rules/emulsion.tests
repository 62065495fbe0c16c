import ./enlarger { Filter, Seconds }

const center = Patch { x: 450, y: 300 }

fn tone_at_f8(filter: Filter, seconds: Seconds, clearness: Clearness) -> Tone {
  tone([Exposure { aperture: :f8, filter, seconds }], center, clearness, fully_developed)
}

test "an ordinary midtone prints middle gray at every grade" {
  expect 495 <= tone_at_f8(Filter.all[each(0..6)], 16, 1024) <= 505
}

test "each harder grade has paler highlights and deeper shadows" {
  grade = each(0..5)
  (softer, harder) = (Filter.all[grade], Filter.all[grade + 1])
  expect tone_at_f8(harder, 16, 400) < tone_at_f8(softer, 16, 400)
  expect tone_at_f8(harder, 16, 2600) > tone_at_f8(softer, 16, 2600)
}

test "paper stays white without light, and goes black with plenty" {
  expect tone([], center, 65535, fully_developed) == 0
  expect tone_at_f8(:grade_2, 60, 30000) == black
}

test "a short bath leaves the blacks gray, and a long one fogs the whites" {
  expect develop(grains_per_patch, 33) == 750
  expect develop(0, 120) == 0
  expect develop(0, 180) == 120
}

test "a print never fades in the developer" (struck: Grains) {
  for seconds in 0..longest_bath {
    expect develop(struck, seconds) <= develop(struck, seconds + 1)
  }
}
