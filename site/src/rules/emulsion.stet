// How light and developer turn paper dark.
//
// Each layer of a patch holds grains of differing sensitivity. A grain that has had enough light
// is struck. That can't be seen until the developer turns the struck grains into black silver.
import ./card { Card }
import ./easel { Patch, unshaded }
import ./enlarger { Amount, Aperture, Exposure, Filter, Layer, exact_light, total_light }
import ./tool { Circle }

const grains_per_layer = 255
pub const grains_per_patch = 3 * grains_per_layer

// Tones run from 0, which is bare paper, to the deepest black that the paper has.
pub const black = 1000

// These are seconds in the developer.
pub const first_trace = 6
pub const fully_developed = 60
pub const fog_begins = 120
pub const longest_bath = 240

// An ordinary negative's midtones are this clear, and print middle gray in 16 seconds at f/8.
const ordinary_clearness = 1024
const middle_gray_dose = Aperture.f8.brightness * 100 * 16 * unshaded * ordinary_clearness

// How much light a patch of the negative lets through.
pub type Clearness = u16
pub type Grains = Int where 0 <= it <= grains_per_patch
pub type Tone = Int where 0 <= it <= black
pub type BathTime = Int where 0 <= it <= longest_bath

// The dose of light that each grain of a layer needs, from the least to the most.
const thresholds: List<Int> = List.filled_by(grains_per_layer, threshold)

// Most grains need about the same dose, which gives the paper its S-shaped response.
fn threshold(grain: Int) -> Int {
  rank = (F64(grain) + 0.5) / F64(grains_per_layer)
  stops = 0.42 * (rank / (1.0 - rank)).ln()
  (F64(middle_gray_dose) * stops.exp2()).to_int_clamped()
}

pub fn clearness_for_middle_gray(exposure: Exposure) -> Int {
  middle_gray_dose / (exposure.aperture.brightness * 100 * exposure.seconds * unshaded)
}

// A grain is struck once it has had the dose that it needs. Unlike the code, these can't overflow.
spec fn exact_struck(dose: Int) -> Int { thresholds.count(needed => needed <= dose) }

pub spec fn exact_grains(exposures: [Exposure], patch: Patch, clearness: Clearness) -> Grains {
  exact_struck(exact_light(exposures, patch, :fast) * clearness)
    + exact_struck(exact_light(exposures, patch, :middle) * clearness)
    + exact_struck(exact_light(exposures, patch, :slow) * clearness)
}

pub spec fn exact_through(filter: Filter, middle_light: Int, clearness: Clearness) -> Grains {
  exact_struck(middle_light * filter.on_fast / 100 * clearness)
    + exact_struck(middle_light * clearness)
    + exact_struck(middle_light * filter.on_slow / 100 * clearness)
}

// How many of one layer's grains are struck by light that has come through the negative.
pub fn struck_in_layer(light: Int, clearness: Clearness) -> Int {
  claim 0 <= result <= grains_per_layer
  claim result == exact_struck(light * clearness)

  dose = light * clearness
  proof search_counts(thresholds, dose)
  thresholds.partition_point(needed => needed <= dose)
}

// The thresholds are in order, so a binary search counts them.
proof fn search_counts(doses: [Int], dose: Int) {
  require every i in 1..doses.size { doses[i - 1] <= doses[i] }
  claim doses.partition_point(needed => needed <= dose) == doses.count(needed => needed <= dose)
}

pub fn struck_grains(exposures: [Exposure], patch: Patch, clearness: Clearness) -> Grains {
  claim result == exact_grains(exposures, patch, clearness)

  struck_in_layer(total_light(exposures, patch, :fast), clearness)
    + struck_in_layer(total_light(exposures, patch, :middle), clearness)
    + struck_in_layer(total_light(exposures, patch, :slow), clearness)
}

// The grains that are struck if all of a patch's light comes through one filter.
pub fn struck_through(filter: Filter, middle_light: Amount, clearness: Clearness) -> Grains {
  claim result == exact_through(filter, middle_light, clearness)

  struck_in_layer(middle_light * filter.on_fast / 100, clearness)
    + struck_in_layer(middle_light, clearness)
    + struck_in_layer(middle_light * filter.on_slow / 100, clearness)
}

pub proof fn one_filter_strikes_alike(
  exposures: [Exposure],
  filter: Filter,
  patch: Patch,
  clearness: Clearness,
) {
  require every exposure in exposures { exposure.filter == filter }
  claim exact_grains(exposures, patch, clearness)
    == exact_through(filter, exact_light(exposures, patch, :middle), clearness)

  enlarger.one_filter_keeps_its_balance(exposures, filter, patch)
}

// The tone of a struck grain. It comes up quickly at first, and then slows to a stop.
fn silver(seconds: BathTime) -> Tone {
  span = fully_developed - first_trace
  remaining = (fully_developed - seconds).clamp(0, span)
  black - black * remaining * remaining / (span * span)
}

// The tone of a grain that wasn't struck. Given too long, the developer starts on those too.
fn fog(seconds: BathTime) -> Tone { max(seconds - fog_begins, 0) * 2 }

pub fn develop(struck: Grains, seconds: BathTime) -> Tone {
  // Nothing shows until the paper is developed, however much light it has had.
  claim if seconds <= first_trace { result == 0 }
  claim if fully_developed <= seconds <= fog_begins { result == struck * black / grains_per_patch }

  fog(seconds) + struck * (silver(seconds) - fog(seconds)) / grains_per_patch
}

// The tone that one patch of a print ends up with.
pub fn tone(exposures: [Exposure], patch: Patch, clearness: Clearness, seconds: BathTime) -> Tone {
  develop(struck_grains(exposures, patch, clearness), seconds)
}

pub proof fn tone_ignores_order(
  one: [Exposure],
  other: [Exposure],
  patch: Patch,
  clearness: Clearness,
  seconds: BathTime,
) {
  require is_permutation(one, other)
  claim tone(one, patch, clearness, seconds) == tone(other, patch, clearness, seconds)
}

// Wherever they come among a print's exposures, a wand and a hole in one place print just as one
// unshaded exposure does.
pub proof fn wand_and_hole_print_as_one(
  paired: [Exposure],
  whole: [Exposure],
  others: [Exposure],
  base: Exposure,
  disk: Circle,
  patch: Patch,
  clearness: Clearness,
  seconds: BathTime,
) {
  spec wand = Exposure { ..base, tool: :wand(disk) }
  spec hole = Exposure { ..base, tool: :hole(disk) }

  require is_permutation(paired, others + [wand, hole])
  require whole == others + [Exposure { ..base, tool: :card(Card {}) }]

  claim tone(paired, patch, clearness, seconds) == tone(whole, patch, clearness, seconds)

  prove every layer: Layer {
    exact_light(paired, patch, layer) == exact_light(whole, patch, layer)
  }
}

// This holds however the extra light came: by more time, a wider lens or a clearer negative.
pub proof fn more_light_is_never_paler(
  less: [Exposure],
  more: [Exposure],
  patch: Patch,
  dense: Clearness,
  clear: Clearness,
  seconds: BathTime,
) {
  require every layer: Layer {
    exact_light(less, patch, layer) <= exact_light(more, patch, layer)
  }

  require dense <= clear
  claim tone(less, patch, dense, seconds) <= tone(more, patch, clear, seconds)

  prove every layer: Layer {
    exact_struck(exact_light(less, patch, layer) * dense)
      <= exact_struck(exact_light(more, patch, layer) * clear)
  } by {
    more_light_strikes_more(
      exact_light(less, patch, layer),
      exact_light(more, patch, layer),
      dense,
      clear,
    )
  }

  more_grains_are_darker(
    struck_grains(less, patch, dense),
    struck_grains(more, patch, clear),
    seconds,
  )
}

proof fn more_light_strikes_more(less: Int, more: Int, dense: Clearness, clear: Clearness) {
  require 0 <= less <= more and dense <= clear
  claim exact_struck(less * dense) <= exact_struck(more * clear)
}

proof fn more_grains_are_darker(fewer: Grains, more: Grains, seconds: BathTime) {
  require fewer <= more
  claim develop(fewer, seconds) <= develop(more, seconds)
}

pub proof fn another_exposure_is_never_paler(
  earlier: [Exposure],
  extra: Exposure,
  all: [Exposure],
  patch: Patch,
  clearness: Clearness,
  seconds: BathTime,
) {
  require all == earlier + [extra]
  claim tone(earlier, patch, clearness, seconds) <= tone(all, patch, clearness, seconds)

  more_light_is_never_paler(earlier, all, patch, clearness, clearness, seconds)
}

// A longer time, a wider lens, less of the card, a smaller wand or a larger hole, in any one of a
// print's exposures.
pub proof fn a_stronger_exposure_is_never_paler(
  less: [Exposure],
  more: [Exposure],
  at: Int,
  stronger: Exposure,
  patch: Patch,
  clearness: Clearness,
  seconds: BathTime,
) {
  require 0 <= at < less.size and more == less.with_item_at(at, stronger)
  require stronger.is_at_least(less[at])
  claim tone(less, patch, clearness, seconds) <= tone(more, patch, clearness, seconds)

  prove every layer: Layer {
    exact_light(less, patch, layer) <= exact_light(more, patch, layer)
  } by {
    enlarger.stronger_settings_give_more_light(less[at], stronger, patch, layer)
  }

  more_light_is_never_paler(less, more, patch, clearness, clearness, seconds)
}

pub proof fn a_fair_bath_is_nearly_full(struck: Grains, seconds: BathTime) {
  require 50 <= seconds <= 135
  claim -35 <= develop(struck, seconds) - develop(struck, fully_developed) <= 35
}
