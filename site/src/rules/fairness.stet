// What a student can rely on in a verdict, whatever they did to the paper.
part of critique

// What's said of exposure and contrast depends only on the light that the paper had.
pub proof fn equal_light_is_judged_alike(one: Print, other: Print, target: Print, midtone: Patch) {
  require are_lit_alike(one, other)
  claim compare(one, target, midtone)
    == Critique { ..compare(other, target, midtone), bath: judge_bath(one.bath) }

  prove every patch: Patch {
    exact_ratio(one, target, patch) == exact_ratio(other, target, patch)
  }

  overall = exact_ratio(one, target, midtone)
  if overall > 0 {
    prove every miss: Miss {
      parts.all.filter(part => shading_of(one, target, overall, part) == miss)
        == parts.all.filter(part => shading_of(other, target, overall, part) == miss)
    } by {
      filter_same(
        parts.all,
        part => shading_of(one, target, overall, part) == miss,
        part => shading_of(other, target, overall, part) == miss,
      )
    }
  }

  prove every part: Part {
    is_lit(one, target, part) == is_lit(other, target, part)
      and grade_error(one, target, part) == grade_error(other, target, part)
  }
}

// The claims below speak of the light itself, with none of the debrief's ratios or rounding.
spec fn light_on(print: Print, patch: Patch) -> Int {
  exact_light(print.paper.exposures, patch, :middle)
}

// A part that's called too pale really had less than its share, and one that's too dark had more.
pub proof fn advice_is_never_backward(print: Print, target: Print, midtone: Patch, part: Part) {
  require light_on(target, midtone) > 0 and light_on(target, part.middle()) > 0

  spec given = light_on(print, part.middle()) * light_on(target, midtone)
  spec due = light_on(print, midtone) * light_on(target, part.middle())
  claim if compare(print, target, midtone).too_pale.has(part) { given < due }
  claim if compare(print, target, midtone).too_dark.has(part) { given > due }

  rounding_keeps_order(print, target, part.middle(), midtone)
  rounding_keeps_order(print, target, midtone, part.middle())
  percent_is_within(exact_ratio(print, target, part.middle()), exact_ratio(print, target, midtone))
}

// If the midtone's light is about right, that's less or more than the target's light too.
pub proof fn a_right_time_keeps_shading_true(
  print: Print,
  target: Print,
  midtone: Patch,
  part: Part,
) {
  require light_on(target, part.middle()) > 0

  spec found = compare(print, target, midtone)
  spec given = light_on(print, part.middle())
  spec wanted = light_on(target, part.middle())
  claim if found.light() == :right and found.too_pale.has(part) { given < wanted }
  claim if found.light() == :right and found.too_dark.has(part) { given > wanted }

  ratio = exact_ratio(print, target, part.middle())
  percent_is_within(ratio, exact_ratio(print, target, midtone))
}

// Each part of a match had between two thirds of the target's light and half as much again.
pub proof fn no_part_of_a_match_is_far_out(
  print: Print,
  target: Print,
  midtone: Patch,
  part: Part,
) {
  require light_on(target, part.middle()) > 0

  spec given = light_on(print, part.middle())
  spec wanted = light_on(target, part.middle())
  claim if compare(print, target, midtone).is_match() {
    2 * wanted < 3 * given and 2 * given < 3 * wanted
  }

  ratio = exact_ratio(print, target, part.middle())
  percent_is_within(ratio, exact_ratio(print, target, midtone))
  prove if compare(print, target, midtone).is_match() { 6700 <= ratio < 15_000 }

  // Neither limit is lost in the rounding.
  prove if 6700 <= ratio { 6700 * wanted <= 10_000 * given }
  prove if ratio < 15_000 { 10_000 * given < 15_000 * wanted }
}

proof fn rounding_keeps_order(print: Print, target: Print, one: Patch, other: Patch) {
  require light_on(target, one) > 0 and light_on(target, other) > 0
  claim if exact_ratio(print, target, one) < exact_ratio(print, target, other) {
    light_on(print, one) * light_on(target, other) < light_on(print, other) * light_on(target, one)
  }

  cross_multiply(
    10_000 * light_on(print, one),
    light_on(target, one),
    10_000 * light_on(print, other),
    light_on(target, other),
  )
}

proof fn cross_multiply(a: Int, b: Int, c: Int, d: Int) {
  require a >= 0 and b > 0 and c >= 0 and d > 0
  claim if a / b < c / d { a * d < c * b }

  if a / b < c / d { prove a * d < c / d * b * d }
}

proof fn percent_is_within(amount: Int, whole: Int) {
  require amount >= 0
  claim if whole > 0 { (100 * amount / whole < 78) == (100 * amount < 78 * whole) }
  claim if whole > 0 {
    (100 * amount / whole > 128) == (100 * amount >= 129 * whole)
  }
}

proof fn one_filter_has_its_own_grade(exposures: [Exposure], filter: Filter, patch: Patch) {
  require every exposure in exposures { exposure.filter == filter }
  claim if exact_grade(exposures, patch) is some(grade) { grade == filter.grade }

  enlarger.one_filter_keeps_its_balance(exposures, filter, patch)
}

pub proof fn the_same_filter_is_the_right_grade(
  print: Print,
  target: Print,
  midtone: Patch,
  filter: Filter,
) {
  require every exposure in print.paper.exposures { exposure.filter == filter }
  require every exposure in target.paper.exposures { exposure.filter == filter }
  claim not compare(print, target, midtone).blames(:contrast)

  prove every part: Part { grade_error(print, target, part) == 0 } by {
    one_filter_has_its_own_grade(print.paper.exposures, filter, part.middle())
    one_filter_has_its_own_grade(target.paper.exposures, filter, part.middle())
  }
}

pub proof fn the_same_amount_is_the_right_exposure(print: Print, target: Print, midtone: Patch) {
  require every patch: Patch { light_on(print, patch) == light_on(target, patch) }
  claim not compare(print, target, midtone).blames(:exposure)

  prove every patch: Patch { exact_ratio(print, target, patch) == 10_000 }

  // So no part's share differs from the midtone's.
  found = compare(print, target, midtone)
  prove every part: Part {
    not found.too_pale.has(part) and not found.too_dark.has(part)
  }
}
