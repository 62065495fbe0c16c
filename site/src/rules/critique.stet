// What's to blame when a print differs from its target.
//
// Two faults can hide each other, as when an overexposed sheet is snatched from the developer. So
// each cause is judged by what was done to the paper, and not guessed from the tones.
import ./card { Patch, Side, height, notch_height, notch_width, notches, width }
import ./emulsion { BathTime }
import ./enlarger { Exposure, Filter, total_light }
import ./paper { Print }

pub table Cause | label: Str {
  exposure      | "Exposure"
  contrast      | "Contrast"
  development   | "Development"
}

pub type Miss = too_little | right | too_much

// This allows about a fifth of a stop each way.
table judge_light(percent: Int) -> Miss {
  0..=86   => :too_little
  87..=115 => :right
  else     => :too_much
}

// Shading is done by hand, so it's allowed a good third of a stop.
table judge_shading(percent: Int) -> Miss {
  0..=77   => :too_little
  78..=128 => :right
  else     => :too_much
}

// Within these times, no tone is much more than three points from a fully developed print's.
pub table judge_bath(seconds: BathTime) -> Miss {
  0..=49   => :too_little
  50..=135 => :right
  else     => :too_much
}

pub data Critique {
  // The light that the midtone had, as a percentage of the target's.
  light_percent: Int,
  // Where the card left too little or too much light, once that percentage is allowed for.
  starved_side: Side?,
  burned_side: Side?,
  // This is negative if the print is softer than the target.
  grades_harder: Int,
  bath: Miss,
}

pub fn Critique.light(self) -> Miss { judge_light(@light_percent) }

pub fn Critique.blames(self, cause: Cause) -> Bool {
  match cause {
    :exposure => @light() != :right or @starved_side is not none or @burned_side is not none
    :contrast => @grades_harder != 0
    :development => @bath != :right
  }
}

pub fn Critique.is_match(self) -> Bool {
  not (@blames(:exposure) or @blames(:contrast) or @blames(:development))
}

// There's one of these between every four notches, so no band that the card can make is missed.
const samples: List<Patch> = List.filled_by(notches * notches, i => Patch {
  x: i % notches * notch_width + notch_width / 2,
  y: i / notches * notch_height + notch_height / 2,
})

// The overall exposure is measured at `midtone`.
pub fn compare(print: Print, target: Print, midtone: Patch) -> Critique {
  // A student is never sent to change something that they did just as the target's maker did.
  claim if print.paper.exposures == target.paper.exposures {
    not result.blames(:exposure) and not result.blames(:contrast)
  }

  claim result.blames(:development) == (print.bath < 50 or print.bath > 135)

  overall = light_ratio(print, target, midtone)
  Critique {
    light_percent: overall / 100,
    starved_side: side_of(badly_shaded(print, target, overall, :too_little)),
    burned_side: side_of(badly_shaded(print, target, overall, :too_much)),
    grades_harder: worst_grade_error(print, target),
    bath: judge_bath(print.bath),
  }
}

// This is 10,000 where the print had as much light as the target.
fn light_ratio(print: Print, target: Print, patch: Patch) -> Int {
  claim if print.paper.exposures == target.paper.exposures { result == 10_000 }

  given = total_light(print.paper.exposures, patch, :middle)
  wanted = total_light(target.paper.exposures, patch, :middle)
  if given == wanted { 10_000 } else { 10_000 * given / max(wanted, 1) }
}

fn badly_shaded(print: Print, target: Print, overall: Int, miss: Miss) -> List<Patch> {
  claim if print.paper.exposures == target.paper.exposures
      and overall == 10_000
      and miss != :right {
    result.is_empty()
  }

  if overall == 0 { return [] }
  samples.filter(patch => judge_shading(100 * light_ratio(print, target, patch) / overall) == miss)
}

// The side of the sheet that these patches lean toward.
fn side_of(patches: [Patch]) -> Side? {
  if patches.is_empty() { return none }
  rightward = patches.sum(patch => patch.x - width / 2)
  downward = patches.sum(patch => patch.y - height / 2)
  if rightward.abs() > downward.abs() {
    if rightward > 0 { Side.right } else { Side.left }
  } else {
    if downward > 0 { Side.bottom } else { Side.top }
  }
}

fn worst_grade_error(print: Print, target: Print) -> Int {
  claim if print.paper.exposures == target.paper.exposures { result == 0 }

  var worst = 0
  for patch in samples {
    given = grade_at(print.paper.exposures, patch) else continue
    wanted = grade_at(target.paper.exposures, patch) else continue
    if (given - wanted).abs() > worst.abs() { worst = given - wanted }
  }

  worst
}

// The one grade that's most like the mixture of filters that a patch had, if it had any light.
fn grade_at(exposures: [Exposure], patch: Patch) -> Int? {
  fast = total_light(exposures, patch, :fast)
  slow = total_light(exposures, patch, :slow)
  if slow == 0 { return none }
  stagger = 100 * fast / slow
  Filter.all.min_by(filter => (100 * filter.on_fast / filter.on_slow - stagger).abs())?.grade
}
