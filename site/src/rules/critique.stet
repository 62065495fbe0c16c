// What's to blame when a print differs from its target.
//
// Two faults can hide each other, as when an overexposed sheet is snatched from the developer. So
// each cause is judged by what was done to the paper, and not guessed from the tones.
import ./assignment { Assignment, Spot, Subject }
import ./card { Patch }
import ./emulsion { BathTime, fully_developed }
import ./enlarger { Exposure, Filter, Layer, exact_light, total_light }
import ./paper { Print }
import ./parts { Part }
import ./readings { Reading, exact_part_readings, exact_readings }

part fairness

pub table Cause | label: Str {
  exposure      | "Exposure"
  contrast      | "Contrast"
  development   | "Development"
}

pub type Miss = too_little | right | too_much

// This allows about a fifth of a stop each way.
table judge_light(percent: Int) -> Miss {
  0..=86   => :too_little
  87..=115 => :right
  else     => :too_much
}

// Shading is done by hand, so it's allowed a good third of a stop.
table judge_shading(percent: Int) -> Miss {
  0..=77   => :too_little
  78..=128 => :right
  else     => :too_much
}

// Within these times, no tone is much more than three points from a fully developed print's.
pub table judge_bath(seconds: BathTime) -> Miss {
  0..=49   => :too_little
  50..=135 => :right
  else     => :too_much
}

// A spot whose tone is far from the target's, though no one error is beyond its limit. The cause is
// whichever of exposure and contrast moved it further.
pub data FarSpot { reading: Reading, cause: Cause } where cause != :development

// A subject that's outlined, and its light as a percentage of its share.
pub data SubjectFault { subject: Subject, percent: Int }

// How many grades too hard the softest and the hardest lit parts are. Too soft is negative.
pub data GradeErrors { softest: Int, hardest: Int }

pub data Critique {
  // The light that the midtone had, as a percentage of the target's.
  light_percent: Int,
  // Where the tools left too little or too much light, once that percentage is allowed for.
  too_pale: List<Part>,
  too_dark: List<Part>,
  grades: GradeErrors,
  bath: Miss,
  // Finding these takes the negative, so that's left to `judge`.
  far_spot: FarSpot? = none,
  subjects: List<SubjectFault> = [],
  // Whether the print or its target was made with a wand or a hole.
  has_round_tools: Bool = false,
  // Whether the midtone's light is wrong only because one of those lay over it.
  is_midtone_under_tool: Bool = false,
}

pub fn Critique.light(self) -> Miss { judge_light(@light_percent) }

pub fn Critique.worst_spot(self) -> Spot? {
  far = try @far_spot
  if far.reading.kind == :worst { far.reading.spot } else { none }
}

pub fn Critique.blames(self, cause: Cause) -> Bool {
  if @far_spot?.cause == some(cause) { return true }
  match cause {
    :exposure => @light() != :right or not @too_pale.is_empty() or not @too_dark.is_empty()
    :contrast => @grades.softest != 0 or @grades.hardest != 0
    :development => @bath != :right
  }
}

pub fn Critique.is_match(self) -> Bool {
  claim if result {
    @too_pale.is_empty() and @too_dark.is_empty() and @worst_spot() is none
  }

  not (@blames(:exposure) or @blames(:contrast) or @blames(:development))
}

// The two kinds of outline.
pub type Fault = pale | dark

pub fn Fault.parts_in(self, found: Critique) -> [Part] {
  if self == :pale { found.too_pale } else { found.too_dark }
}

// Parts are compared with the midtone. With any other fault, one that had more than its share may
// still look paler than the target's, so its label says what to do and not how it looks.
pub fn Fault.label(self, found: Critique) -> Text {
  is_only_fault =
    found.light() == :right and not found.blames(:contrast) and not found.blames(:development)
  match self {
    :pale => if is_only_fault { "Too pale" } else { "Burn in" }
    :dark => if is_only_fault { "Too dark" } else { "Hold back" }
  }
}

pub fn judge(job: Assignment, print: Print) -> Critique {
  // All that's proved of `compare` holds here too, since none of its findings is changed. But no
  // part is judged against a midtone that only a round tool spoiled.
  spec compared = compare(print, job.target(), job.spots().midtone.patch)
  spec is_spoiled = is_under_tool(print, job.target(), job.spots().midtone.patch)
  claim result.is_midtone_under_tool == is_spoiled
  claim result.light_percent == compared.light_percent
    and result.grades == compared.grades
    and result.bath == compared.bath
  claim if is_spoiled {
    result.too_pale.is_empty() and result.too_dark.is_empty() and result.subjects.is_empty()
  } else {
    result.too_pale == compared.too_pale
      and result.too_dark == compared.too_dark
      and result.subjects == subject_faults(job, print)
  }

  // That lets nothing off the blame, since the midtone's light is wrong anyway.
  claim every cause: Cause { not compared.blames(cause) or result.blames(cause) }

  claim result.has_round_tools == (job.scene == :owl or print.has_round_tools())

  // The three spots come first, so there's a worst spot only when they're all close enough.
  spec full = Print { ..print, bath: 60 }
  claim if compared.blames(:exposure) or compared.blames(:contrast) {
    result.far_spot is none
  } else {
    result.far_spot?.reading
      == (readings.far_spot(exact_readings(job, full))
        else readings.far_spot(exact_part_readings(job, full)))
  }

  // A student who gave the paper the target's light is never sent to change it.
  claim if are_lit_alike(print, job.target()) {
    not result.blames(:exposure) and not result.blames(:contrast)
  }

  claim result.blames(:development) == (print.bath < 50 or print.bath > 135)

  found = Critique {
    ..compare(print, job.target(), job.spots().midtone.patch),
    subjects: subject_faults(job, print),
    has_round_tools: print.has_round_tools() or job.target().has_round_tools(),
  }

  if is_under_tool(print, job.target(), job.spots().midtone.patch) {
    return Critique {
      ..found,
      too_pale: [],
      too_dark: [],
      subjects: [],
      is_midtone_under_tool: true,
    }
  }

  if found.blames(:exposure) or found.blames(:contrast) { return found }

  // Small errors of time, shading and filter can add up. The tones are read as if the print were
  // fully developed, so that the developer's faults are never put down to exposure.
  developed = Print { ..print, bath: fully_developed }
  proof if are_lit_alike(print, job.target()) {
    readings.equal_light_reads_alike(job, developed, job.target())
  }

  furthest = readings.far_spot(readings.measure(job, developed))
    else readings.far_spot(readings.measure_parts(job, developed))
  reading = furthest else return found
  cause = if readings.is_due_to_filters(job, print, reading) { Cause.contrast } else { :exposure }
  Critique { ..found, far_spot: FarSpot { reading, cause } }
}

fn subject_faults(job: Assignment, print: Print) -> List<SubjectFault> {
  if job.scene != :owl { return [] }
  Subject.all.filter_map(subject => {
    percent = try wrong_share(print, job.target(), job.spots().midtone.patch, subject.part())
    SubjectFault { subject, percent }
  })
}

// Whether every patch of the two had the same light, by whatever exposures, and in whatever order.
pub spec fn are_lit_alike(one: Print, other: Print) -> Bool {
  every patch: Patch {
    every layer: Layer {
      exact_light(one.paper.exposures, patch, layer)
        == exact_light(other.paper.exposures, patch, layer)
    }
  }
}

// The overall exposure is measured at `midtone`.
pub fn compare(print: Print, target: Print, midtone: Patch) -> Critique {
  // A student who gave the paper the target's light is never sent to change it.
  claim if are_lit_alike(print, target) {
    not result.blames(:exposure) and not result.blames(:contrast)
  }

  claim result.blames(:contrast) == any part: Part { grade_error(print, target, part) != 0 }
  claim result.blames(:development) == (print.bath < 50 or print.bath > 135)
  claim result.grades.are_those_of(print, target)

  // The time is wrong just when the midtone's light is out by more than about a fifth of a stop.
  spec at_midtone = exact_ratio(print, target, midtone)
  claim result.light_percent == at_midtone / 100
  claim (result.light() == :too_little) == (at_midtone < 8700)
  claim (result.light() == :too_much) == (at_midtone >= 11_600)

  // Every part that's reported has the fault that it's reported for, and none is left out. If the
  // midtone had no light, there's nothing to compare them with.
  claim if at_midtone == 0 { result.too_pale.is_empty() and result.too_dark.is_empty() }
  claim if at_midtone != 0 {
    every part: Part {
      percent = 100 * exact_ratio(print, target, part.middle()) / at_midtone
      result.too_pale.has(part) == (percent < 78) and result.too_dark.has(part) == (percent > 128)
    }
  }

  proof parts.none_is_left_out()
  overall = light_ratio(print, target, midtone)
  Critique {
    light_percent: overall / 100,
    too_pale: badly_shaded(print, target, overall, :too_little),
    too_dark: badly_shaded(print, target, overall, :too_much),
    grades: grade_errors(print, target),
    bath: judge_bath(print.bath),
  }
}

// A patch's light in ten-thousandths of the target's, rounded down. Every filter acts alike on the
// middle layer, so that's where it's measured.
spec fn exact_ratio(print: Print, target: Print, patch: Patch) -> Int {
  claim result >= 0

  given = exact_light(print.paper.exposures, patch, :middle)
  wanted = exact_light(target.paper.exposures, patch, :middle)
  if wanted > 0 { 10_000 * given / wanted } else { 10_000 * max(given, 1) }
}

// This is 10,000 where the print had as much light as the target.
fn light_ratio(print: Print, target: Print, patch: Patch) -> Int {
  claim result == exact_ratio(print, target, patch)
  claim if are_lit_alike(print, target) { result == 10_000 }

  given = total_light(print.paper.exposures, patch, :middle)
  wanted = total_light(target.paper.exposures, patch, :middle)
  if given == wanted { 10_000 } else { 10_000 * given / max(wanted, 1) }
}

// Whether the midtone's light is wrong, but wouldn't be if it were clear of the round tools.
fn is_under_tool(print: Print, target: Print, midtone: Patch) -> Bool {
  spec away = enlarger.exact_light_away(print.paper.exposures, midtone)
  spec due = max(exact_light(target.paper.exposures, midtone, :middle), 1)
  claim result
    == (compare(print, target, midtone).light() != :right and 87 * due <= 100 * away < 116 * due)

  given = enlarger.total_light_away(print.paper.exposures, midtone)
  wanted = total_light(target.paper.exposures, midtone, :middle)
  judge_light(light_ratio(print, target, midtone) / 100) != :right
    and judge_light(100 * given / max(wanted, 1)) == :right
}

// A part's light as a percentage of its share, if that's far enough out for it to be outlined.
fn wrong_share(print: Print, target: Print, midtone: Patch, part: Part) -> Int? {
  spec found = compare(print, target, midtone)
  claim (result is some(percent) and percent < 100) == found.too_pale.has(part)
  claim (result is some(percent) and percent >= 100) == found.too_dark.has(part)
  claim if result is some(percent) {
    percent == 100 * exact_ratio(print, target, part.middle()) / exact_ratio(print, target, midtone)
  }

  overall = light_ratio(print, target, midtone)
  if overall == 0 { return none }
  percent = 100 * light_ratio(print, target, part.middle()) / overall
  if judge_shading(percent) == :right { none } else { percent }
}

spec fn shading_of(print: Print, target: Print, overall: Int, part: Part) -> Miss {
  require overall > 0

  percent = 100 * exact_ratio(print, target, part.middle()) / overall
  if percent < 78 { :too_little } else if percent > 128 { :too_much } else { :right }
}

fn badly_shaded(print: Print, target: Print, overall: Int, miss: Miss) -> List<Part> {
  claim if overall > 0 {
    result == parts.all.filter(part => shading_of(print, target, overall, part) == miss)
  }

  claim if are_lit_alike(print, target) and overall == 10_000 and miss != :right {
    result.is_empty()
  }

  if overall == 0 { return [] }
  parts.all.filter(part => {
    judge_shading(100 * light_ratio(print, target, part.middle()) / overall) == miss
  })
}

// How many grades too hard a part is. One that had no light has no grade to get wrong.
spec fn grade_error(print: Print, target: Print, part: Part) -> Int {
  given = exact_grade(print.paper.exposures, part.middle()) else return 0
  wanted = exact_grade(target.paper.exposures, part.middle()) else return 0
  given - wanted
}

spec fn exact_grade(exposures: [Exposure], patch: Patch) -> Int? {
  slow = exact_light(exposures, patch, :slow)
  if slow == 0 { return none }

  // A stagger is the fast layer's light as a percentage of the slow one's. These limits lie halfway
  // between those of neighboring filters.
  stagger = 100 * exact_light(exposures, patch, :fast) / slow
  [1489, 824, 486, 301, 165].count(limit => stagger < limit)
}

spec fn is_lit(print: Print, target: Print, part: Part) -> Bool {
  exact_grade(print.paper.exposures, part.middle()) is not none
    and exact_grade(target.paper.exposures, part.middle()) is not none
}

// Each is some lit part's error, and every lit part's lies between them. With no light, both are 0.
spec fn GradeErrors.are_those_of(self, print: Print, target: Print) -> Bool {
  if every part: Part { not is_lit(print, target, part) } { return @softest == 0 and @hardest == 0 }

  (any part: Part {
    is_lit(print, target, part) and grade_error(print, target, part) == @softest
  })
    and (any part: Part {
      is_lit(print, target, part) and grade_error(print, target, part) == @hardest
    })
    and every part: Part {
      not is_lit(print, target, part) or @softest <= grade_error(print, target, part) <= @hardest
    }
}

fn grade_errors(print: Print, target: Print) -> GradeErrors {
  claim result.are_those_of(print, target)
  claim if are_lit_alike(print, target) { result.softest == 0 and result.hardest == 0 }

  proof parts.none_is_left_out()
  errors = parts.all.filter_map(part => grades_too_hard(print, target, part))
  GradeErrors { softest: errors.min() else 0, hardest: errors.max() else 0 }
}

fn grades_too_hard(print: Print, target: Print, part: Part) -> Int? {
  claim (result is not none) == is_lit(print, target, part)
  claim (result else 0) == grade_error(print, target, part)

  given = try grade_at(print.paper.exposures, part.middle())
  wanted = try grade_at(target.paper.exposures, part.middle())
  given - wanted
}

// The one grade that's most like the mixture of filters that a patch had, if it had any light.
fn grade_at(exposures: [Exposure], patch: Patch) -> Int? {
  claim result == exact_grade(exposures, patch)

  fast = total_light(exposures, patch, :fast)
  slow = total_light(exposures, patch, :slow)
  if slow == 0 { return none }
  stagger = 100 * fast / slow
  Filter.all.min_by(filter => (100 * filter.on_fast / filter.on_slow - stagger).abs())?.grade
}
