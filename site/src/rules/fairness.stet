// What a student can rely on in a verdict, whatever they did to the paper.
part of critique

pub proof fn the_target_is_a_match(job: Assignment) { claim judge(job, job.target()).is_match() }

// This is about the tones in the debrief's table, which a bath that's a little off moves further.
pub proof fn a_match_looks_like_the_target(job: Assignment, print: Print) {
  spec points = if 60 <= print.bath <= 120 { 9 } else { 13 }
  claim if judge(job, print).is_match() {
    every reading in readings.measure(job, print) { reading.points_off() <= points }
  }

  // Fully developed, each spot is within 9 points, and the bath moves it by at most 4.
  if judge(job, print).is_match() {
    spots = job.spots()
    developed = exact_readings(job, Print { ..print, bath: 60 })
    prove developed[0].points_off() <= 9
      and developed[1].points_off() <= 9
      and developed[2].points_off() <= 9
    readings.a_fair_bath_changes_little(job, print, spots.highlight)
    readings.a_fair_bath_changes_little(job, print, spots.midtone)
    readings.a_fair_bath_changes_little(job, print, spots.shadow)
  }
}

// Nor can a fault hide between the three spots.
pub proof fn a_match_is_close_in_every_part(job: Assignment, print: Print, part: Part) {
  spec given = readings.exact_percent(job, Print { ..print, bath: 60 }, part.middle())
  spec wanted = readings.exact_percent(job, job.target(), part.middle())
  claim if judge(job, print).is_match() { -9 <= given - wanted <= 9 }

  readings.every_part_is_read(job, Print { ..print, bath: 60 }, part)
}

// A part that's labeled too pale had less light than the target's, and one that's too dark had
// more.
pub proof fn a_label_agrees_with_the_light(
  job: Assignment,
  print: Print,
  fault: Fault,
  part: Part,
) {
  spec found = judge(job, print)
  spec given = exact_light(print.paper.exposures, part.middle(), :middle)
  spec wanted = exact_light(job.target().paper.exposures, part.middle(), :middle)
  claim if fault.parts_in(found).has(part) and fault.label(found) == "Too pale" { given < wanted }
  claim if fault.parts_in(found).has(part) and fault.label(found) == "Too dark" { given > wanted }

  assignment.the_target_is_lit_all_over(job, part.middle())
  a_right_time_keeps_shading_true(print, job.target(), job.spots().midtone.patch, part)
}

// The owl or the moon is named just when its part is outlined, and never on another negative. One
// that's said to have had too little light really had less than its share, and otherwise more.
pub proof fn a_subject_is_named_fairly(job: Assignment, print: Print, subject: Subject) {
  spec found = judge(job, print)
  spec part = if subject == :owl {
    Part { column: 6, row: 11 }
  } else {
    Part { column: 15, row: 6 }
  }

  spec is_too_little = any fault in found.subjects {
    fault.subject == subject and fault.percent < 100
  }

  spec is_too_much = any fault in found.subjects {
    fault.subject == subject and fault.percent >= 100
  }

  claim is_too_little == (job.scene == :owl and found.compared.too_pale().has(part))
  claim is_too_much == (job.scene == :owl and found.compared.too_dark().has(part))

  spec target = job.target().paper.exposures
  spec midtone = job.spots().midtone.patch
  spec given = exact_light(print.paper.exposures, part.middle(), :middle)
    * exact_light(target, midtone, :middle)
  spec due = exact_light(print.paper.exposures, midtone, :middle)
    * exact_light(target, part.middle(), :middle)
  claim if is_too_little { given < due }
  claim if is_too_much { given > due }

  assignment.the_target_is_lit_all_over(job, midtone)
  assignment.the_target_is_lit_all_over(job, part.middle())
  advice_is_never_backward(print, job.target(), midtone, part)
}

// A student whose times would have given the midtone the target's light, but for a round tool's
// place or size, is never told that other parts were wrong compared with a midtone that it spoiled.
pub proof fn nothing_is_measured_by_a_spoiled_midtone(job: Assignment, print: Print) {
  spec midtone = job.spots().midtone.patch

  require enlarger.exact_light_away(print.paper.exposures, midtone)
    == exact_light(job.target().paper.exposures, midtone, :middle)

  spec found = judge(job, print)
  claim if found.compared.light() != :right {
    found.compared.wrong_shares.is_empty() and found.subjects.is_empty()
  }

  assignment.the_target_is_lit_all_over(job, midtone)
}

// A student whose time, lens and shading were right is never sent to change them, whichever filters
// they used. Those all act alike on the middle layer.
pub proof fn filters_are_never_blamed_on_exposure(job: Assignment, print: Print) {
  require every patch: Patch {
    exact_light(print.paper.exposures, patch, :middle)
      == exact_light(job.target().paper.exposures, patch, :middle)
  }

  claim not judge(job, print).blames(:exposure)

  midtone = job.spots().midtone.patch
  the_same_amount_is_the_right_exposure(print, job.target(), midtone)
  if judge(job, print).far_spot is some(far) {
    readings.only_what_differs_is_at_fault(job, print, far.reading)
  }
}

// Nor is one who used only the target's filter ever sent to change that.
pub proof fn exposure_is_never_blamed_on_the_filter(job: Assignment, print: Print) {
  require every exposure in print.paper.exposures { exposure.filter == job.base().filter }
  claim not judge(job, print).blames(:contrast)

  (midtone, filter) = (job.spots().midtone.patch, job.base().filter)
  the_same_filter_is_the_right_grade(print, job.target(), midtone, filter)
  if judge(job, print).far_spot is some(far) {
    readings.only_what_differs_is_at_fault(job, print, far.reading)
  }
}

// Nothing that's said of exposure or contrast depends on the order, or on the time in the
// developer.
pub proof fn verdict_ignores_order(job: Assignment, one: Print, other: Print) {
  require is_permutation(one.paper.exposures, other.paper.exposures)

  spec found = judge(job, other)
  spec bath = comparison.judge_bath(one.bath)
  claim judge(job, one) == Critique { ..found, compared: Comparison { ..found.compared, bath } }

  readings.equal_light_reads_alike(job, Print { ..one, bath: 60 }, Print { ..other, bath: 60 })
  (target, midtone) = (job.target(), job.spots().midtone.patch)
  equal_light_is_judged_alike(one, other, target, midtone)

  // Each finding agrees by itself, which is quicker to prove than the whole.
  prove compare(one, target, midtone).is_midtone_under_tool
    == compare(other, target, midtone).is_midtone_under_tool
  prove far_spot_of(job, one) == far_spot_of(job, other)
  prove one.has_round_tools() == other.has_round_tools()
}

// What's said of exposure and contrast depends only on the light that the paper had, and on whether
// a round tool spoiled the midtone.
pub proof fn equal_light_is_judged_alike(one: Print, other: Print, target: Print, midtone: Patch) {
  require are_lit_alike(one, other)

  spec (first, second) = (compare(one, target, midtone), compare(other, target, midtone))
  claim first.light_percent == second.light_percent and first.grades == second.grades
  claim if first.is_midtone_under_tool == second.is_midtone_under_tool {
    first == Comparison { ..second, bath: comparison.judge_bath(one.bath) }
  }

  prove every patch: Patch {
    exact_ratio(one, target, patch) == exact_ratio(other, target, patch)
  }

  overall = exact_ratio(one, target, midtone)
  if overall > 0 {
    filter_same(
      parts.all,
      part => not (78 <= exact_share(one, target, overall, part) <= 128),
      part => not (78 <= exact_share(other, target, overall, part) <= 128),
    )
  }

  prove every part: Part {
    is_lit(one, target, part) == is_lit(other, target, part)
      and grade_error(one, target, part) == grade_error(other, target, part)
  }
}

// The claims below speak of the light itself, with none of the debrief's ratios or rounding.
spec fn light_on(print: Print, patch: Patch) -> Int {
  exact_light(print.paper.exposures, patch, :middle)
}

// A part that's called too pale really had less than its share, and one that's too dark had more.
pub proof fn advice_is_never_backward(print: Print, target: Print, midtone: Patch, part: Part) {
  require light_on(target, midtone) > 0 and light_on(target, part.middle()) > 0

  spec given = light_on(print, part.middle()) * light_on(target, midtone)
  spec due = light_on(print, midtone) * light_on(target, part.middle())
  claim if compare(print, target, midtone).too_pale().has(part) { given < due }
  claim if compare(print, target, midtone).too_dark().has(part) { given > due }

  rounding_keeps_order(print, target, part.middle(), midtone)
  rounding_keeps_order(print, target, midtone, part.middle())
  percent_is_within(exact_ratio(print, target, part.middle()), exact_ratio(print, target, midtone))
}

// If the midtone's light is about right, that's less or more than the target's light too.
pub proof fn a_right_time_keeps_shading_true(
  print: Print,
  target: Print,
  midtone: Patch,
  part: Part,
) {
  require light_on(target, part.middle()) > 0

  spec found = compare(print, target, midtone)
  spec given = light_on(print, part.middle())
  spec wanted = light_on(target, part.middle())
  claim if found.light() == :right and found.too_pale().has(part) { given < wanted }
  claim if found.light() == :right and found.too_dark().has(part) { given > wanted }

  ratio = exact_ratio(print, target, part.middle())
  percent_is_within(ratio, exact_ratio(print, target, midtone))
}

// Unless exposure is blamed, each part had from two thirds of the target's light to half as much
// again.
pub proof fn no_part_of_a_match_is_far_out(
  print: Print,
  target: Print,
  midtone: Patch,
  part: Part,
) {
  require light_on(target, part.middle()) > 0

  spec given = light_on(print, part.middle())
  spec wanted = light_on(target, part.middle())
  claim if not compare(print, target, midtone).blames(:exposure) {
    2 * wanted < 3 * given and 2 * given < 3 * wanted
  }

  ratio = exact_ratio(print, target, part.middle())

  // The limits on the midtone's light and on a part's share multiply.
  percent_is_within(ratio, exact_ratio(print, target, midtone))
  prove if not compare(print, target, midtone).blames(:exposure) { 6700 <= ratio < 15_000 }

  // Neither limit is lost in the rounding.
  prove if 6700 <= ratio { 6700 * wanted <= 10_000 * given }
  prove if ratio < 15_000 { 10_000 * given < 15_000 * wanted }
}

proof fn rounding_keeps_order(print: Print, target: Print, one: Patch, other: Patch) {
  require light_on(target, one) > 0 and light_on(target, other) > 0
  claim if exact_ratio(print, target, one) < exact_ratio(print, target, other) {
    light_on(print, one) * light_on(target, other) < light_on(print, other) * light_on(target, one)
  }

  cross_multiply(
    10_000 * light_on(print, one),
    light_on(target, one),
    10_000 * light_on(print, other),
    light_on(target, other),
  )
}

proof fn cross_multiply(a: Int, b: Int, c: Int, d: Int) {
  require a >= 0 and b > 0 and c >= 0 and d > 0
  claim if a / b < c / d { a * d < c * b }

  if a / b < c / d { prove a * d < c / d * b * d }
}

proof fn percent_is_within(amount: Int, whole: Int) {
  require amount >= 0
  claim if whole > 0 { (100 * amount / whole < 78) == (100 * amount < 78 * whole) }
  claim if whole > 0 {
    (100 * amount / whole > 128) == (100 * amount >= 129 * whole)
  }
}

proof fn one_filter_has_its_own_grade(exposures: [Exposure], filter: Filter, patch: Patch) {
  require every exposure in exposures { exposure.filter == filter }
  claim if exact_grade(exposures, patch) is some(grade) { grade == filter.grade }

  enlarger.one_filter_keeps_its_balance(exposures, filter, patch)
}

pub proof fn the_same_filter_is_the_right_grade(
  print: Print,
  target: Print,
  midtone: Patch,
  filter: Filter,
) {
  require every exposure in print.paper.exposures { exposure.filter == filter }
  require every exposure in target.paper.exposures { exposure.filter == filter }
  claim not compare(print, target, midtone).blames(:contrast)

  prove every part: Part { grade_error(print, target, part) == 0 } by {
    one_filter_has_its_own_grade(print.paper.exposures, filter, part.middle())
    one_filter_has_its_own_grade(target.paper.exposures, filter, part.middle())
  }
}

pub proof fn the_same_amount_is_the_right_exposure(print: Print, target: Print, midtone: Patch) {
  require every patch: Patch { light_on(print, patch) == light_on(target, patch) }
  claim not compare(print, target, midtone).blames(:exposure)

  prove every patch: Patch { exact_ratio(print, target, patch) == 10_000 }

  // So no part's share differs from the midtone's.
  found = compare(print, target, midtone)
  prove every part: Part {
    not found.too_pale().has(part) and not found.too_dark().has(part)
  }
}
