// A print's exposures, made again with more light or less.
import ./easel { Patch }
import ./emulsion { BathTime, Clearness, tone }
import ./enlarger { Exposure, Layer, Seconds, exact_light, longest_time }

const million = 1_000_000

// `millionths` is 2 to the power of the stops. Four places wouldn't do, since ⅔ of a stop less than
// 50 s is 31.498 s.
pub table Adjustment | label: Str    | thirds: Int | millionths: Int {
  stop_less          | "1 stop less" | -3          | 500_000
  two_thirds_less    | "⅔ stop less" | -2          | 629_961
  third_less         | "⅓ stop less" | -1          | 793_701
  same               | "Same light"  | 0           | 1_000_000
  third_more         | "⅓ stop more" | 1           | 1_259_921
  two_thirds_more    | "⅔ stop more" | 2           | 1_587_401
  stop_more          | "1 stop more" | 3           | 2_000_000
}

// Whether an amount has stayed as it was, or moved the way that was asked for.
spec fn Adjustment.allows(self, before: Int, after: Int) -> Bool {
  (@thirds < 0 or after >= before) and (@thirds > 0 or after <= before)
}

// The new time, to the nearest second, halves up. It may be too long for the timer.
fn Adjustment.time_for(self, seconds: Seconds) -> Int {
  // The exact time is within half a second. Doubled and cubed, both sides are whole numbers.
  spec exact = cube(seconds) * [1, 2, 4, 8, 16, 32, 64][@thirds + 3]
  claim cube(2 * result - 1) <= exact < cube(2 * result + 1)

  // No exposure is lost, or moves the wrong way.
  claim 1 <= result <= 2 * longest_time
  claim @allows(seconds, result)

  (seconds * @millionths + million / 2) / million
}

spec fn cube(n: Int) -> Int { n * n * n }

// One run of the timer, or two if the new time is too long for it.
fn Adjustment.runs_for(self, exposure: Exposure) -> List<Exposure> {
  spec time = @time_for(exposure.seconds)
  claim result.sum(run => Int(run.seconds)) == time
  claim if time <= 60 { result.size == 1 } else { result.size == 2 and result[0].seconds == 60 }
  claim every run in result { run == Exposure { ..exposure, seconds: run.seconds } }

  seconds = @time_for(exposure.seconds)
  if seconds <= longest_time { return [Exposure { ..exposure, seconds }] }
  [
    Exposure { ..exposure, seconds: longest_time },
    Exposure { ..exposure, seconds: seconds - longest_time },
  ]
}

pub fn Adjustment.applied_to(self, exposures: [Exposure]) -> List<Exposure> {
  claim if self is :same { result == exposures }

  exposures.flat_map(exposure => @runs_for(exposure))
}

// Developed alike, a sheet with more light is nowhere paler, and one with less is nowhere darker.
// So one with the same light has the very same tones.
pub proof fn a_reprint_moves_the_right_way(
  first: [Exposure],
  again: [Exposure],
  adjustment: Adjustment,
  patch: Patch,
  clearness: Clearness,
  seconds: BathTime,
) {
  require again == adjustment.applied_to(first)

  spec before = tone(first, patch, clearness, seconds)
  spec after = tone(again, patch, clearness, seconds)
  claim if adjustment is :same { after == before }
  claim if adjustment is :third_more | :two_thirds_more | :stop_more { after >= before }
  claim if adjustment is :third_less | :two_thirds_less | :stop_less { after <= before }

  light_moves_the_right_way(first, again, adjustment, patch, :fast)
  light_moves_the_right_way(first, again, adjustment, patch, :middle)
  light_moves_the_right_way(first, again, adjustment, patch, :slow)
  if adjustment.thirds >= 0 {
    emulsion.more_light_is_never_paler(first, again, patch, clearness, clearness, seconds)
  }

  if adjustment.thirds <= 0 {
    emulsion.more_light_is_never_paler(again, first, patch, clearness, clearness, seconds)
  }
}

proof fn light_moves_the_right_way(
  first: [Exposure],
  again: [Exposure],
  adjustment: Adjustment,
  patch: Patch,
  layer: Layer,
) {
  require every exposure in first { adjustment.runs_for(exposure) returns _ }
  require again == first.flat_map(exposure => adjustment.runs_for(exposure))
  claim adjustment.allows(exact_light(first, patch, layer), exact_light(again, patch, layer))

  if first.size > 0 {
    runs = adjustment.runs_for(first[0])
    rest = first[1..].flat_map(exposure => adjustment.runs_for(exposure))
    prove again == runs + rest
    prove exact_light(again, patch, layer)
      == exact_light(runs, patch, layer) + exact_light(rest, patch, layer)
    prove exact_light(first, patch, layer)
      == first[0].light_at(patch, layer) + exact_light(first[1..], patch, layer)
    light_moves_the_right_way(first[1..], rest, adjustment, patch, layer)
    runs_move_the_right_way(first[0], runs, adjustment, patch, layer)
  }
}

proof fn runs_move_the_right_way(
  exposure: Exposure,
  runs: [Exposure],
  adjustment: Adjustment,
  patch: Patch,
  layer: Layer,
) {
  require 1 <= runs.size <= 2
  require every run in runs { run == Exposure { ..exposure, seconds: run.seconds } }
  require adjustment.allows(exposure.seconds, runs.sum(run => Int(run.seconds)))
  claim adjustment.allows(exposure.light_at(patch, layer), exact_light(runs, patch, layer))

  each_second = Exposure { ..exposure, seconds: 1 }.light_at(patch, layer)
  prove exposure.light_at(patch, layer) == each_second * exposure.seconds
  prove every run in runs { run.light_at(patch, layer) == each_second * run.seconds }
  if runs.size == 1 {
    prove exact_light(runs, patch, layer) == each_second * runs[0].seconds
  } else {
    prove exact_light(runs, patch, layer)
      == each_second * runs[0].seconds + each_second * runs[1].seconds
  }
}
