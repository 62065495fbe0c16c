// A print's exposures, made again with more light or less.
import ./enlarger { Exposure, Seconds, longest_time }

const million = 1_000_000

// `millionths` is 2 to the power of the stops. Four places wouldn't do, since ⅔ of a stop less than
// 50 s is 31.498 s.
pub table Adjustment | label: Str    | thirds: Int | millionths: Int {
  stop_less          | "1 stop less" | -3          | 500_000
  two_thirds_less    | "⅔ stop less" | -2          | 629_961
  third_less         | "⅓ stop less" | -1          | 793_701
  same               | "Same light"  | 0           | 1_000_000
  third_more         | "⅓ stop more" | 1           | 1_259_921
  two_thirds_more    | "⅔ stop more" | 2           | 1_587_401
  stop_more          | "1 stop more" | 3           | 2_000_000
}

// The new time, to the nearest second, halves up. It may be too long for the timer.
fn Adjustment.time_for(self, seconds: Seconds) -> Int {
  (seconds * @millionths + million / 2) / million
}

// One run of the timer, or two if the new time is too long for it.
fn Adjustment.runs_for(self, exposure: Exposure) -> List<Exposure> {
  seconds = @time_for(exposure.seconds)
  if seconds <= longest_time { return [Exposure { ..exposure, seconds }] }
  [
    Exposure { ..exposure, seconds: longest_time },
    Exposure { ..exposure, seconds: seconds - longest_time },
  ]
}

pub fn Adjustment.applied_to(self, exposures: [Exposure]) -> List<Exposure> {
  exposures.flat_map(exposure => @runs_for(exposure))
}
