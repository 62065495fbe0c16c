// How what was done to a print compares with what was done to its target.
//
// Two faults can hide each other, as when an overexposed sheet is snatched from the developer. So
// each cause is judged by what was done to the paper, and not guessed from the tones.
import ./easel { Patch }
import ./emulsion { BathTime }
import ./enlarger { Exposure, Filter, Layer, exact_light, total_light }
import ./paper { Print }
import ./parts { Part }

pub table Cause | label: Str {
  exposure      | "Exposure"
  contrast      | "Contrast"
  development   | "Development"
}

pub type Miss = too_little | right | too_much

// This allows about a fifth of a stop each way.
table judge_light(percent: Int) -> Miss {
  0..=86   => :too_little
  87..=115 => :right
  else     => :too_much
}

// Shading is done by hand, so it's allowed a good third of a stop.
table judge_shading(percent: Int) -> Miss {
  0..=77   => :too_little
  78..=128 => :right
  else     => :too_much
}

// Within these times, no tone is much more than three points from a fully developed print's.
pub table judge_bath(seconds: BathTime) -> Miss {
  0..=49   => :too_little
  50..=135 => :right
  else     => :too_much
}

// A part's light as a percentage of its share, which is what the midtone's light would call for.
pub data PartShare { part: Part, percent: Int }

// How many grades too hard the softest and the hardest lit parts are. Too soft is negative.
pub data GradeErrors { softest: Int, hardest: Int }

pub data Comparison {
  // The light that the midtone had, as a percentage of the target's.
  light_percent: Int,
  // Whether that's wrong only because a wand or a hole lay over it.
  is_midtone_under_tool: Bool,
  // Where the tools left too little or too much light, a row at a time.
  wrong_shares: List<PartShare>,
  grades: GradeErrors,
  bath: Miss,
}

pub fn Comparison.light(self) -> Miss { judge_light(@light_percent) }

pub fn Comparison.too_pale(self) -> List<Part> {
  claim every part: Part {
    result.has(part) == any share in @wrong_shares { share.part == part and share.percent < 100 }
  }

  @wrong_shares.filter(share => share.percent < 100).map(share => share.part)
}

pub fn Comparison.too_dark(self) -> List<Part> {
  claim every part: Part {
    result.has(part) == any share in @wrong_shares { share.part == part and share.percent >= 100 }
  }

  @wrong_shares.filter(share => share.percent >= 100).map(share => share.part)
}

pub fn Comparison.blames(self, cause: Cause) -> Bool {
  match cause {
    :exposure => @light() != :right or not @wrong_shares.is_empty()
    :contrast => @grades.softest != 0 or @grades.hardest != 0
    :development => @bath != :right
  }
}

// Whether every patch of the two had the same light, by whatever exposures, and in whatever order.
pub spec fn are_lit_alike(one: Print, other: Print) -> Bool {
  every patch: Patch {
    every layer: Layer {
      exact_light(one.paper.exposures, patch, layer)
        == exact_light(other.paper.exposures, patch, layer)
    }
  }
}

// The overall exposure is measured at `midtone`.
pub fn compare(print: Print, target: Print, midtone: Patch) -> Comparison {
  // A student who gave the paper the target's light is never sent to change it.
  claim if are_lit_alike(print, target) {
    not result.blames(:exposure) and not result.blames(:contrast)
  }

  claim result.blames(:contrast) == any part: Part { grade_error(print, target, part) != 0 }
  claim result.blames(:development) == (print.bath < 50 or print.bath > 135)
  claim result.grades.are_those_of(print, target)

  // The time is wrong just when the midtone's light is out by more than about a fifth of a stop.
  spec at_midtone = exact_ratio(print, target, midtone)
  claim result.light_percent == at_midtone / 100
  claim (result.light() == :too_little) == (at_midtone < 8700)
  claim (result.light() == :too_much) == (at_midtone >= 11_600)

  // It's put down to a round tool just when it wouldn't be wrong if it were clear of them.
  spec away = enlarger.exact_light_away(print.paper.exposures, midtone)
  spec due = max(exact_light(target.paper.exposures, midtone, :middle), 1)
  claim result.is_midtone_under_tool
    == (result.light() != :right and 87 * due <= 100 * away < 116 * due)
  claim if result.is_midtone_under_tool { result.blames(:exposure) }

  // Every part that's reported has the fault that it's reported for, and none is left out. If the
  // midtone had no light, or a round tool spoiled it, there's nothing to compare them with.
  claim if at_midtone == 0 or result.is_midtone_under_tool {
    result.wrong_shares.is_empty()
  } else {
    every part: Part {
      percent = 100 * exact_ratio(print, target, part.middle()) / at_midtone
      result.too_pale().has(part) == (percent < 78)
        and result.too_dark().has(part) == (percent > 128)
    }
  }

  claim every share in result.wrong_shares {
    share.percent == 100 * exact_ratio(print, target, share.part.middle()) / at_midtone
  }

  proof parts.none_is_left_out()
  overall = light_ratio(print, target, midtone)
  is_midtone_under_tool =
    judge_light(overall / 100) != :right and light_away_from_tools(print, target, midtone) == :right
  can_judge_parts = overall > 0 and not is_midtone_under_tool
  Comparison {
    light_percent: overall / 100,
    is_midtone_under_tool,
    wrong_shares: if can_judge_parts { wrong_shares(print, target, overall) } else { [] },
    grades: grade_errors(print, target),
    bath: judge_bath(print.bath),
  }
}

// A patch's light in ten-thousandths of the target's, rounded down. Every filter acts alike on the
// middle layer, so that's where it's measured.
internal spec fn exact_ratio(print: Print, target: Print, patch: Patch) -> Int {
  claim result >= 0

  given = exact_light(print.paper.exposures, patch, :middle)
  wanted = exact_light(target.paper.exposures, patch, :middle)
  if wanted > 0 { 10_000 * given / wanted } else { 10_000 * max(given, 1) }
}

// This is 10,000 where the print had as much light as the target.
fn light_ratio(print: Print, target: Print, patch: Patch) -> Int {
  claim result == exact_ratio(print, target, patch)
  claim if are_lit_alike(print, target) { result == 10_000 }

  given = total_light(print.paper.exposures, patch, :middle)
  wanted = total_light(target.paper.exposures, patch, :middle)
  if given == wanted { 10_000 } else { 10_000 * given / max(wanted, 1) }
}

// How the midtone's light would be judged if it were clear of the round tools.
fn light_away_from_tools(print: Print, target: Print, midtone: Patch) -> Miss {
  given = enlarger.total_light_away(print.paper.exposures, midtone)
  wanted = total_light(target.paper.exposures, midtone, :middle)
  judge_light(100 * given / max(wanted, 1))
}

internal spec fn exact_share(print: Print, target: Print, overall: Int, part: Part) -> Int {
  require overall > 0

  100 * exact_ratio(print, target, part.middle()) / overall
}

// `overall` is the midtone's ratio.
fn wrong_shares(print: Print, target: Print, overall: Int) -> List<PartShare> {
  require overall > 0

  // These are just the parts that are beyond the limits, in order, and each has its true share.
  claim result.map(share => share.part)
    == parts.all.filter(part => not (78 <= exact_share(print, target, overall, part) <= 128))
  claim every share in result {
    share.percent == exact_share(print, target, overall, share.part)
  }

  // The rest follows from that, in the forms that `compare` needs.
  claim every part in parts.all {
    78 <= exact_share(print, target, overall, part) <= 128
      or any share in result { share.part == part }
  }

  claim every share in result { share.percent < 78 or share.percent > 128 }
  claim if are_lit_alike(print, target) and overall == 10_000 { result.is_empty() }

  var found = List<PartShare>()
  for part in parts.all {
    percent = 100 * light_ratio(print, target, part.middle()) / overall
    if judge_shading(percent) != :right { found.push(PartShare { part, percent }) }
  }

  found
}

// How many grades too hard a part is. One that had no light has no grade to get wrong.
internal spec fn grade_error(print: Print, target: Print, part: Part) -> Int {
  given = exact_grade(print.paper.exposures, part.middle()) else return 0
  wanted = exact_grade(target.paper.exposures, part.middle()) else return 0
  given - wanted
}

internal spec fn exact_grade(exposures: [Exposure], patch: Patch) -> Int? {
  slow = exact_light(exposures, patch, :slow)
  if slow == 0 { return none }

  // A stagger is the fast layer's light as a percentage of the slow one's. These limits lie halfway
  // between those of neighboring filters.
  stagger = 100 * exact_light(exposures, patch, :fast) / slow
  [1489, 824, 486, 301, 165].count(limit => stagger < limit)
}

internal spec fn is_lit(print: Print, target: Print, part: Part) -> Bool {
  exact_grade(print.paper.exposures, part.middle()) is not none
    and exact_grade(target.paper.exposures, part.middle()) is not none
}

// Each is some lit part's error, and every lit part's lies between them. With no light, both are 0.
spec fn GradeErrors.are_those_of(self, print: Print, target: Print) -> Bool {
  if every part: Part { not is_lit(print, target, part) } { return @softest == 0 and @hardest == 0 }

  (any part: Part {
    is_lit(print, target, part) and grade_error(print, target, part) == @softest
  })
    and (any part: Part {
      is_lit(print, target, part) and grade_error(print, target, part) == @hardest
    })
    and every part: Part {
      not is_lit(print, target, part) or @softest <= grade_error(print, target, part) <= @hardest
    }
}

fn grade_errors(print: Print, target: Print) -> GradeErrors {
  claim result.are_those_of(print, target)
  claim if are_lit_alike(print, target) { result.softest == 0 and result.hardest == 0 }

  proof parts.none_is_left_out()
  errors = parts.all.filter_map(part => grades_too_hard(print, target, part))
  GradeErrors { softest: errors.min() else 0, hardest: errors.max() else 0 }
}

fn grades_too_hard(print: Print, target: Print, part: Part) -> Int? {
  claim (result is not none) == is_lit(print, target, part)
  claim (result else 0) == grade_error(print, target, part)

  given = try grade_at(print.paper.exposures, part.middle())
  wanted = try grade_at(target.paper.exposures, part.middle())
  given - wanted
}

// The one grade that's most like the mixture of filters that a patch had, if it had any light.
fn grade_at(exposures: [Exposure], patch: Patch) -> Int? {
  claim result == exact_grade(exposures, patch)

  fast = total_light(exposures, patch, :fast)
  slow = total_light(exposures, patch, :slow)
  if slow == 0 { return none }
  stagger = 100 * fast / slow
  Filter.all.min_by(filter => (100 * filter.on_fast / filter.on_slow - stagger).abs())?.grade
}
