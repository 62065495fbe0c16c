// The invisible picture that light leaves on a whole piece of paper.
import ./easel { Column, Patch, Row, height, width }
import ./emulsion { Clearness, exact_grains, struck_in_layer }
import ./enlarger { Exposure, Layer, exact_light }
import ./paper { Paper }
import ./tool

data Light { fast: Int = 0, middle: Int = 0, slow: Int = 0 }

const darkness = Light {}

// A tool's shadow is worked out once for all three layers.
fn light_at(exposures: [Exposure], patch: Patch) -> Light {
  claim result.is_from(exposures, patch)

  var light = Light {}
  for exposure in exposures {
    amount = exposure.aperture.brightness * exposure.seconds * exposure.tool.share_at(patch)
    light.fast += amount * exposure.filter.on_fast
    light.middle += amount * 100
    light.slow += amount * exposure.filter.on_slow
  }

  light
}

spec fn Light.is_from(self, exposures: [Exposure], patch: Patch) -> Bool {
  @fast == exact_light(exposures, patch, :fast)
    and @middle == exact_light(exposures, patch, :middle)
    and @slow == exact_light(exposures, patch, :slow)
}

// Whether it gives the whole of a row the same light.
fn is_level(exposure: Exposure, y: Row) -> Bool {
  not exposure.tool.is_sideways() and not exposure.tool.crosses(y)
}

spec fn struck_at(piece: Paper, film: [Clearness], index: Int) -> Int {
  require film.size == width * height and 0 <= index < width * piece.cut.rows()

  patch = Patch { x: index % width, y: piece.cut.top() + index / width }
  exact_grains(piece.exposures, patch, film[patch.y * width + patch.x])
}

// The number of struck grains in each patch of the paper, a row at a time.
//
// A card's shadow varies either across the easel or down it, and never both ways. So the exposures
// are added up once for each column and each row, and not for each patch. That goes for a round
// tool too, except in the rows that it crosses.
pub fn image(piece: Paper, film: [Clearness]) -> List<u16> {
  require film.size == width * height

  // Every patch gets what the emulsion's own rule gives it, so what's proved there holds here.
  claim result.size == width * piece.cut.rows()
  claim every i, grains in result { grains == struck_at(piece, film, i) }

  sideways = piece.exposures.filter(exposure => exposure.tool.is_sideways())
  columns = List.filled_by(width, x => light_at(sideways, Patch { x, y: 0 }))
  var struck = List.filled(width * piece.cut.rows(), u16(0))
  for line in 0..piece.cut.rows() {
    invariant every i in 0..line * width { struck[i] == struck_at(piece, film, i) }

    y = piece.cut.top() + line
    round = piece.exposures.filter(exposure => exposure.tool.crosses(y))
    level = piece.exposures.filter(exposure => is_level(exposure, y))
    row = light_at(level, Patch { x: 0, y })
    for x, column in columns {
      invariant every i in 0..line * width + x { struck[i] == struck_at(piece, film, i) }

      clearness = film[y * width + x]
      spot = if round.is_empty() { darkness } else { light_at(round, Patch { x, y }) }
      fast = struck_in_layer(row.fast + column.fast + spot.fast, clearness)
      middle = struck_in_layer(row.middle + column.middle + spot.middle, clearness)
      slow = struck_in_layer(row.slow + column.slow + spot.slow, clearness)
      spec patch = Patch { x, y }

      proof lights_add_up(piece.exposures, patch, row, column, spot)
      prove (line * width + x) % width == x and (line * width + x) / width == line
      prove fast + middle + slow == exact_grains(piece.exposures, patch, clearness)
      prove fast + middle + slow == struck_at(piece, film, line * width + x)
      struck[line * width + x] = u16(fast + middle + slow)
    }
  }

  struck
}

proof fn lights_add_up(
  exposures: [Exposure],
  patch: Patch,
  row: Light,
  column: Light,
  spot: Light,
) {
  spec sideways = exposures.filter(exposure => exposure.tool.is_sideways())
  spec round = exposures.filter(exposure => exposure.tool.crosses(patch.y))
  spec level = exposures.filter(exposure => is_level(exposure, patch.y))

  require column.is_from(sideways, Patch { x: patch.x, y: 0 })
  require row.is_from(level, Patch { x: 0, y: patch.y })
  require spot.is_from(round, patch)

  claim row.fast + column.fast + spot.fast == exact_light(exposures, patch, :fast)
  claim row.middle + column.middle + spot.middle == exact_light(exposures, patch, :middle)
  claim row.slow + column.slow + spot.slow == exact_light(exposures, patch, :slow)

  row_and_column_add_up(exposures, patch.x, patch.y, :fast)
  row_and_column_add_up(exposures, patch.x, patch.y, :middle)
  row_and_column_add_up(exposures, patch.x, patch.y, :slow)
}

proof fn row_and_column_add_up(exposures: [Exposure], x: Column, y: Row, layer: Layer) {
  spec sideways = exposures.filter(exposure => exposure.tool.is_sideways())
  spec round = exposures.filter(exposure => exposure.tool.crosses(y))
  spec level = exposures.filter(exposure => is_level(exposure, y))
  claim exact_light(exposures, Patch { x, y }, layer)
    == exact_light(sideways, Patch { x, y: 0 }, layer)
      + exact_light(level, Patch { x: 0, y }, layer)
      + exact_light(round, Patch { x, y }, layer)

  prove every exposure in exposures {
    (not exposure.tool.is_sideways()
        or exposure.light_at(Patch { x, y }, layer) == exposure.light_at(Patch { x, y: 0 }, layer))
      and (not is_level(exposure, y)
        or exposure.light_at(Patch { x, y }, layer) == exposure.light_at(Patch { x: 0, y }, layer))
  } by {
    tool.where_a_shadow_is_even(exposure.tool, x, y)
  }
}
