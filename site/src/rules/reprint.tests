import ../sheets { circle }

fn times(adjustment: Adjustment, seconds: Seconds) -> List<Int> {
  given = Exposure { aperture: :f8, filter: :grade_2, seconds }
  adjustment.applied_to([given]).map(exposure => Int(exposure.seconds))
}

test "the seven choices round to the nearest second, halves up" {
  expect Adjustment.all.flat_map(adjustment => times(adjustment, 9)) == [5, 6, 7, 9, 11, 14, 18]
  expect Adjustment.all.flat_map(adjustment => times(adjustment, 1)) == [1, 1, 1, 1, 1, 2, 2]
}

test "every time is what floating point makes it, in as few runs of the timer as will do" {
  for step, adjustment in Adjustment.all {
    for seconds in 1..=60 {
      total = (F64(seconds) * (F64(step - 3) / 3.0).exp2() + 0.5).floor().to_int_clamped()
      expected: List<Int> = if total > 60 { [60, total - 60] } else { [total] }
      expect times(adjustment, seconds) == expected
    }
  }
}

test "a time over 60 s becomes two exposures in a row, and each keeps its lens, filter and tool" {
  burn = Exposure {
    aperture: :f16,
    filter: :grade_0,
    seconds: 48,
    tool: :hole(circle(:small, 75, 30)),
  }

  whole = Exposure { aperture: :f11, filter: :grade_4, seconds: 30 }
  cases: List<(Adjustment, List<Seconds>, Seconds)> = [
    (:third_more, [60], 38),
    (:two_thirds_more, [60, 16], 48),
    (:stop_more, [60, 36], 60),
  ]

  for (adjustment, burns, last) in cases {
    expect adjustment.applied_to([burn, whole])
      == burns.map(seconds => Exposure { ..burn, seconds }) + [Exposure { ..whole, seconds: last }]
  }
}
