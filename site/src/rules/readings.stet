// The tones of a print and its target, measured at the same spots.
import ./assignment { Assignment, Spot }
import ./comparison
import ./easel { Patch }
import ./emulsion { Tone, develop, exact_grains, exact_through, fully_developed, struck_through }
import ./enlarger { exact_light, total_light }
import ./negative
import ./paper { Print }
import ./parts { Part }

pub type Percent = Int where 0 <= it <= 100

// The middle of each part is read too, but only the worst of those is ever named.
pub table Kind | label: Str {
  highlight    | "Highlight"
  midtone      | "Midtone"
  shadow       | "Shadow"
  worst        | "Worst spot"
}

// Both tones are percentages of the paper's deepest black.
pub data Reading { kind: Kind, spot: Spot, given: Percent, wanted: Percent }

pub fn Reading.points_off(self) -> Int {
  claim result == max(@given - @wanted, @wanted - @given)

  (@given - @wanted).abs()
}

pub spec fn exact_percent(job: Assignment, print: Print, patch: Patch) -> Percent {
  clearness = negative.clearness_at(job, patch)
  (develop(exact_grains(print.paper.exposures, patch, clearness), print.bath) + 5) / 10
}

spec fn exact_reading(job: Assignment, print: Print, kind: Kind, spot: Spot) -> Reading {
  wanted = exact_percent(job, job.target(), spot.patch)
  Reading { kind, spot, given: exact_percent(job, print, spot.patch), wanted }
}

pub spec fn exact_readings(job: Assignment, print: Print) -> [Reading] {
  [
    exact_reading(job, print, :highlight, job.spots().highlight),
    exact_reading(job, print, :midtone, job.spots().midtone),
    exact_reading(job, print, :shadow, job.spots().shadow),
  ]
}

pub fn measure(job: Assignment, print: Print) -> List<Reading> {
  claim result == exact_readings(job, print)

  spots = job.spots()
  [
    read_at(job, print, :highlight, spots.highlight),
    read_at(job, print, :midtone, spots.midtone),
    read_at(job, print, :shadow, spots.shadow),
  ]
}

// The rows of the table of tones, which show the print as it is, however long it was developed.
pub fn shown(job: Assignment, print: Print, worst_spot: Spot?) -> List<Reading> {
  claim result.size == if worst_spot is none { 3 } else { 4 }
  claim result[..3] == exact_readings(job, print)
  claim if worst_spot is some(spot) { result[3] == exact_reading(job, print, :worst, spot) }

  var rows = measure(job, print)
  if worst_spot is some(spot) { rows.push(read_at(job, print, :worst, spot)) }
  rows
}

fn middle_of(part: Part) -> Spot { Spot { subject: none, patch: part.middle() } }

pub spec fn exact_part_readings(job: Assignment, print: Print) -> [Reading] {
  parts.all.map(part => exact_reading(job, print, :worst, middle_of(part)))
}

// These go a row at a time, so a tie goes to the topmost, and then the leftmost.
pub fn measure_parts(job: Assignment, print: Print) -> List<Reading> {
  claim result == exact_part_readings(job, print)

  parts.all.map(part => read_at(job, print, :worst, middle_of(part)))
}

fn read_at(job: Assignment, print: Print, kind: Kind, spot: Spot) -> Reading {
  claim result == exact_reading(job, print, kind, spot)

  wanted = percent_black(job, job.target(), spot)
  Reading { kind, spot, given: percent_black(job, print, spot), wanted }
}

fn percent_black(job: Assignment, print: Print, spot: Spot) -> Percent {
  claim result == exact_percent(job, print, spot.patch)

  percent_of(print.tone_at(spot.patch, negative.clearness_at(job, spot.patch)))
}

fn percent_of(tone: Tone) -> Percent { (tone * 100 + emulsion.black / 2) / emulsion.black }

// What a spot would read, fully developed, if all its light had come through the target's filter.
fn percent_unmixed(job: Assignment, print: Print, spot: Spot) -> Percent {
  spec middle = exact_light(print.paper.exposures, spot.patch, :middle)
  spec grains = exact_through(job.base().filter, middle, negative.clearness_at(job, spot.patch))
  claim result == (develop(grains, 60) + 5) / 10

  light = total_light(print.paper.exposures, spot.patch, :middle)
  clearness = negative.clearness_at(job, spot.patch)
  percent_of(develop(struck_through(job.base().filter, light, clearness), fully_developed))
}

// Whether the filters did more than the amount of light to put a fully developed reading out.
pub fn is_due_to_filters(job: Assignment, print: Print, reading: Reading) -> Bool {
  unmixed = percent_unmixed(job, print, reading.spot)
  (reading.given - unmixed).abs() > (unmixed - reading.wanted).abs()
}

// A time at the very edge of its limit moves a tone by up to this many points.
const most_points_off = 9

// The first of the readings that are furthest from the target's, if that's too far for a match.
pub fn far_spot(readings: [Reading]) -> Reading? {
  claim (result is none) == every reading in readings { reading.points_off() <= 9 }
  claim if result is some(worst) {
    readings.has(worst) and every other in readings { other.points_off() <= worst.points_off() }
  }

  worst = try readings.max_by(reading => reading.points_off())
  if worst.points_off() > most_points_off { worst } else { none }
}

pub proof fn equal_light_reads_alike(job: Assignment, one: Print, other: Print) {
  require comparison.are_lit_alike(one, other) and one.bath == other.bath
  claim exact_readings(job, one) == exact_readings(job, other)
  claim exact_part_readings(job, one) == exact_part_readings(job, other)

  map_same(
    parts.all,
    part => exact_reading(job, one, :worst, middle_of(part)),
    part => exact_reading(job, other, :worst, middle_of(part)),
  )
}

pub proof fn every_part_is_read(job: Assignment, print: Print, part: Part) {
  spec gap =
    exact_percent(job, print, part.middle()) - exact_percent(job, job.target(), part.middle())
  claim if far_spot(exact_part_readings(job, print)) is some(worst) {
    -worst.points_off() <= gap <= worst.points_off()
  } else {
    -9 <= gap <= 9
  }

  at = part.row * 20 + part.column
  prove parts.all[at] == part
  prove exact_part_readings(job, print)[at] == exact_reading(job, print, :worst, middle_of(part))
}

pub proof fn a_fair_bath_changes_little(job: Assignment, print: Print, spot: Spot) {
  require 50 <= print.bath <= 135

  spec change = exact_percent(job, print, spot.patch)
    - exact_percent(job, Print { ..print, bath: 60 }, spot.patch)
  claim if 60 <= print.bath <= 120 { change == 0 } else { -4 <= change <= 4 }

  grains = exact_grains(print.paper.exposures, spot.patch, negative.clearness_at(job, spot.patch))
  emulsion.a_fair_bath_is_nearly_full(grains, print.bath)
}

// If only the filters differ from the target's, it's due to them. If only the light does, it isn't.
pub proof fn only_what_differs_is_at_fault(job: Assignment, print: Print, reading: Reading) {
  spec patch = reading.spot.patch

  require reading.given == exact_percent(job, Print { ..print, bath: 60 }, patch)
  require reading.wanted == exact_percent(job, job.target(), patch)
  require reading.given != reading.wanted

  claim if exact_light(print.paper.exposures, patch, :middle)
      == exact_light(job.target().paper.exposures, patch, :middle) {
    is_due_to_filters(job, print, reading)
  }

  spec is_unmixed = every exposure in print.paper.exposures { exposure.filter == job.base().filter }
  claim if is_unmixed { not is_due_to_filters(job, print, reading) }

  // The target has one filter, so its own light reads as `wanted` when it's unmixed.
  (filter, clearness) = (job.base().filter, negative.clearness_at(job, patch))
  emulsion.one_filter_strikes_alike(job.target().paper.exposures, filter, patch, clearness)
}
