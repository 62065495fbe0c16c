// The enlarger's settings, and the light that they send to the paper.
import json { Json }
import ./card { Card }
import ./easel { Patch, Share }
import ./tool { Circle, Tool }

pub const longest_time = 60

pub type Seconds = Int where 1 <= it <= longest_time
pub type Amount = Int where it >= 0

// Each stop lets through half as much light as the one before.
pub table Aperture | number: Str | brightness: Amount {
  f2_8             | "2.8"       | 32
  f4               | "4"         | 16
  f5_6             | "5.6"       | 8
  f8               | "8"         | 4
  f11              | "11"        | 2
  f16              | "16"        | 1
}

// Variable-contrast paper has three layers of emulsion. A hard filter exposes them alike, so they
// darken all at once. A soft filter staggers them, so they darken one after another.
pub type Layer = fast | middle | slow

// The columns say how strongly each filter's light acts on a layer, in percent. All filters act
// alike on the middle layer, so changing the filter leaves a middle gray where it was.
pub table Filter | grade: Int | on_fast: Amount | on_slow: Amount {
  grade_0        | 0          | 444             | 23
  grade_1        | 1          | 325             | 31
  grade_2        | 2          | 246             | 41
  grade_3        | 3          | 193             | 52
  grade_4        | 4          | 152             | 66
  grade_5        | 5          | 100             | 100
}

fn Filter.effect_on(self, layer: Layer) -> Amount {
  match layer {
    :fast => @on_fast
    :middle => 100
    :slow => @on_slow
  }
}

// One run of the enlarger's timer.
pub data Exposure {
  aperture: Aperture,
  filter: Filter,
  seconds: Seconds,
  tool: Tool = :card(Card {}),
}

pub Exposure is Json {
  version = 2

  fn upgrade(take old: ExposureV1) -> Exposure {
    Exposure {
      aperture: old.aperture,
      filter: old.filter,
      seconds: old.seconds,
      tool: :card(old.card),
    }
  }
}

// This is how an exposure was saved while the card was the only tool.
data ExposureV1 { aperture: Aperture, filter: Filter, seconds: Seconds, card: Card = Card {} }
pub ExposureV1 is Json

pub fn Exposure.light_at(self, patch: Patch, layer: Layer) -> Amount {
  @light_past(@tool.share_at(patch), layer)
}

fn Exposure.light_past(self, share: Share, layer: Layer) -> Amount {
  @aperture.brightness * @filter.effect_on(layer) * @seconds * share
}

// Claims use this sum, which can't overflow.
pub spec fn exact_light(exposures: [Exposure], patch: Patch, layer: Layer) -> Int {
  claim result >= 0

  exposures.sum(exposure => exposure.light_at(patch, layer))
}

// A patch's light on the middle layer, if the wand's time counted in full and the hole's not at
// all.
pub spec fn exact_light_away(exposures: [Exposure], patch: Patch) -> Int {
  exposures.sum(exposure => match exposure.tool {
    :card(_) => exposure.light_at(patch, :middle)
    :wand(_) => Exposure { ..exposure, tool: :card(Card {}) }.light_at(patch, :middle)
    :hole(_) => 0
  })
}

// All the light that was sent toward one layer of a patch, before the negative dimmed it.
pub fn total_light(exposures: [Exposure], patch: Patch, layer: Layer) -> Amount {
  claim result == exact_light(exposures, patch, layer)

  exposures.sum(exposure => exposure.light_at(patch, layer))
}

// What the middle layer of a patch would have had, well away from the round tools' circles.
pub fn total_light_away(exposures: [Exposure], patch: Patch) -> Amount {
  claim result == exact_light_away(exposures, patch)

  exposures.sum(exposure => exposure.light_past(exposure.tool.share_away(patch), :middle))
}

pub proof fn exposures_add(
  first: [Exposure],
  second: [Exposure],
  both: [Exposure],
  patch: Patch,
  layer: Layer,
) {
  require both == first + second
  claim total_light(both, patch, layer)
    == total_light(first, patch, layer) + total_light(second, patch, layer)
}

pub proof fn light_ignores_order(one: [Exposure], other: [Exposure], patch: Patch, layer: Layer) {
  require is_permutation(one, other)
  claim total_light(one, patch, layer) == total_light(other, patch, layer)
}

pub proof fn one_filter_keeps_its_balance(exposures: [Exposure], filter: Filter, patch: Patch) {
  require every exposure in exposures { exposure.filter == filter }

  spec middle = exact_light(exposures, patch, :middle)
  claim 100 * exact_light(exposures, patch, :fast) == middle * filter.on_fast
  claim 100 * exact_light(exposures, patch, :slow) == middle * filter.on_slow
}

// An exposure counts wherever its tool lets any of it through, and nowhere else.
pub proof fn only_the_tool_stops_light(exposure: Exposure, patch: Patch, layer: Layer) {
  claim (exposure.light_at(patch, layer) == 0) == (exposure.tool.share_at(patch) == 0)
}

// The hole passes just what the wand would stop.
pub proof fn wand_and_hole_make_a_whole(base: Exposure, disk: Circle, patch: Patch, layer: Layer) {
  claim Exposure { ..base, tool: :wand(disk) }.light_at(patch, layer)
      + Exposure { ..base, tool: :hole(disk) }.light_at(patch, layer)
    == Exposure { ..base, tool: :card(Card {}) }.light_at(patch, layer)
}

// Whether it differs only by a longer time, a wider lens or a tool that's more open.
pub spec fn Exposure.is_at_least(self, other: Exposure) -> Bool {
  @filter == other.filter
    and @seconds >= other.seconds
    and Int(@aperture) <= Int(other.aperture)
    and @tool.is_as_open_as(other.tool)
}

pub proof fn stronger_settings_give_more_light(
  weaker: Exposure,
  stronger: Exposure,
  patch: Patch,
  layer: Layer,
) {
  require stronger.is_at_least(weaker)
  claim weaker.light_at(patch, layer) <= stronger.light_at(patch, layer)

  effect = weaker.filter.effect_on(layer)
  prove weaker.tool.share_at(patch) <= stronger.tool.share_at(patch)
  prove weaker.aperture.brightness <= stronger.aperture.brightness
  prove weaker.aperture.brightness * effect * weaker.seconds
    <= stronger.aperture.brightness * effect * stronger.seconds
}
