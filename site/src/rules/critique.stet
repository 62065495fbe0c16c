// What's to blame when a print differs from its target.
//
// Two faults can hide each other, as when an overexposed sheet is snatched from the developer. So
// each cause is judged by what was done to the paper, and not guessed from the tones.
import ./card { Patch }
import ./emulsion { BathTime }
import ./enlarger { Exposure, Filter, total_light }
import ./paper { Print }
import ./parts { Part }

pub table Cause | label: Str {
  exposure      | "Exposure"
  contrast      | "Contrast"
  development   | "Development"
}

pub type Miss = too_little | right | too_much

// This allows about a fifth of a stop each way.
table judge_light(percent: Int) -> Miss {
  0..=86   => :too_little
  87..=115 => :right
  else     => :too_much
}

// Shading is done by hand, so it's allowed a good third of a stop.
table judge_shading(percent: Int) -> Miss {
  0..=77   => :too_little
  78..=128 => :right
  else     => :too_much
}

// Within these times, no tone is much more than three points from a fully developed print's.
pub table judge_bath(seconds: BathTime) -> Miss {
  0..=49   => :too_little
  50..=135 => :right
  else     => :too_much
}

pub data Critique {
  // The light that the midtone had, as a percentage of the target's.
  light_percent: Int,
  // Where the card left too little or too much light, once that percentage is allowed for.
  too_pale: List<Part>,
  too_dark: List<Part>,
  // This is negative if the print is softer than the target.
  grades_harder: Int,
  bath: Miss,
}

pub fn Critique.light(self) -> Miss { judge_light(@light_percent) }

pub fn Critique.blames(self, cause: Cause) -> Bool {
  match cause {
    :exposure => @light() != :right or not @too_pale.is_empty() or not @too_dark.is_empty()
    :contrast => @grades_harder != 0
    :development => @bath != :right
  }
}

pub fn Critique.is_match(self) -> Bool {
  claim if result { @too_pale.is_empty() and @too_dark.is_empty() }

  not (@blames(:exposure) or @blames(:contrast) or @blames(:development))
}

// The overall exposure is measured at `midtone`.
pub fn compare(print: Print, target: Print, midtone: Patch) -> Critique {
  // A student is never sent to change something that they did just as the target's maker did.
  claim if print.paper.exposures == target.paper.exposures {
    not result.blames(:exposure) and not result.blames(:contrast)
  }

  claim result.blames(:development) == (print.bath < 50 or print.bath > 135)

  // Every part that's reported has the fault that it's reported for, and none is left out. If the
  // midtone had no light, there's nothing to compare them with.
  spec at_midtone = light_ratio(print, target, midtone)
  claim if at_midtone == 0 { result.too_pale.is_empty() and result.too_dark.is_empty() }
  claim if at_midtone != 0 {
    every part: Part {
      percent = 100 * light_ratio(print, target, part.middle()) / at_midtone
      result.too_pale.has(part) == (percent < 78) and result.too_dark.has(part) == (percent > 128)
    }
  }

  proof parts.none_is_left_out()
  overall = light_ratio(print, target, midtone)
  Critique {
    light_percent: overall / 100,
    too_pale: badly_shaded(print, target, overall, :too_little),
    too_dark: badly_shaded(print, target, overall, :too_much),
    grades_harder: worst_grade_error(print, target),
    bath: judge_bath(print.bath),
  }
}

// This is 10,000 where the print had as much light as the target.
fn light_ratio(print: Print, target: Print, patch: Patch) -> Int {
  claim if print.paper.exposures == target.paper.exposures { result == 10_000 }

  given = total_light(print.paper.exposures, patch, :middle)
  wanted = total_light(target.paper.exposures, patch, :middle)
  if given == wanted { 10_000 } else { 10_000 * given / max(wanted, 1) }
}

fn badly_shaded(print: Print, target: Print, overall: Int, miss: Miss) -> List<Part> {
  claim if print.paper.exposures == target.paper.exposures
      and overall == 10_000
      and miss != :right {
    result.is_empty()
  }

  if overall == 0 { return [] }
  parts.all.filter(part => {
    judge_shading(100 * light_ratio(print, target, part.middle()) / overall) == miss
  })
}

fn worst_grade_error(print: Print, target: Print) -> Int {
  claim if print.paper.exposures == target.paper.exposures { result == 0 }

  var worst = 0
  for part in parts.all {
    patch = part.middle()
    given = grade_at(print.paper.exposures, patch) else continue
    wanted = grade_at(target.paper.exposures, patch) else continue
    if (given - wanted).abs() > worst.abs() { worst = given - wanted }
  }

  worst
}

// The one grade that's most like the mixture of filters that a patch had, if it had any light.
fn grade_at(exposures: [Exposure], patch: Patch) -> Int? {
  fast = total_light(exposures, patch, :fast)
  slow = total_light(exposures, patch, :slow)
  if slow == 0 { return none }
  stagger = 100 * fast / slow
  Filter.all.min_by(filter => (100 * filter.on_fast / filter.on_slow - stagger).abs())?.grade
}
