import ./negative

fn tones(assignment: Assignment, print: Print) -> List<Int> {
  spots = assignment.spots()
  [spots.highlight, spots.midtone, spots.shadow].map(place => {
    Int(print.tone_at(place.patch, negative.clearness_at(assignment, place.patch)))
  })
}

test "each target has detail in its highlight and its shadow" {
  assignment = Assignment { scene: Scene.all[each(0..4)], frame: Frame.all[each(0..3)] }
  found = tones(assignment, assignment.target())
  expect 30 < found[0] < 200 and 400 < found[1] < 600 and 800 < found[2] < 970
}

test "the time for one frame doesn't suit the next" {
  assignment = Assignment { scene: Scene.all[each(0..4)], frame: Frame.all[each(0..3)] }
  next = Assignment { ..assignment, frame: assignment.frame.next() }
  expect next.judge(assignment.target()).blames(:exposure)
}

test "a straight print that matches looks like the target, and one that's blamed doesn't" {
  assignment = Assignment { scene: Scene.all[each(0..4)], frame: :first }
  filter = Filter.all[each(0..6)]
  wanted = tones(assignment, assignment.target())
  for seconds in 1..=60 {
    exposure = Exposure { ..assignment.base(), filter, seconds }
    print = Print { paper: Paper { cut: :sheet, exposures: [exposure] }, bath: 60 }
    found = tones(assignment, print)
    gaps = List.filled_by(3, i => (found[i] - wanted[i]).abs())
    if assignment.judge(print).is_match() {
      expect gaps.all(gap => gap <= 90)
    } else {
      expect gaps.any(gap => gap >= 20)
    }
  }
}
