// The invisible picture that light leaves on a whole piece of paper.
import ./card { Patch, height, width }
import ./emulsion { Clearness, exact_grains, struck_in_layer }
import ./enlarger { Exposure, Layer, exact_light, total_light }
import ./paper { Paper }

data Light { fast: Int, middle: Int, slow: Int }

fn light_at(exposures: [Exposure], patch: Patch) -> Light {
  Light {
    fast: total_light(exposures, patch, :fast),
    middle: total_light(exposures, patch, :middle),
    slow: total_light(exposures, patch, :slow),
  }
}

spec fn struck_at(piece: Paper, film: [Clearness], index: Int) -> Int {
  require film.size == width * height and 0 <= index < width * piece.cut.rows()

  patch = Patch { x: index % width, y: piece.cut.top() + index / width }
  exact_grains(piece.exposures, patch, film[patch.y * width + patch.x])
}

// The number of struck grains in each patch of the paper, a row at a time.
//
// A card's shadow varies either across the easel or down it, and never both ways. So the exposures
// are added up once for each column and each row, and not for each patch.
pub fn image(piece: Paper, film: [Clearness]) -> List<u16> {
  require film.size == width * height

  // Every patch gets what the emulsion's own rule gives it, so what's proved there holds here.
  claim result.size == width * piece.cut.rows()
  claim every i, grains in result { grains == struck_at(piece, film, i) }

  sideways = piece.exposures.filter(exposure => exposure.tool.is_sideways())
  upright = piece.exposures.filter(exposure => not exposure.tool.is_sideways())
  columns = List.filled_by(width, x => light_at(sideways, Patch { x, y: 0 }))
  var struck = List.filled(width * piece.cut.rows(), u16(0))
  for line in 0..piece.cut.rows() {
    invariant every i in 0..line * width { struck[i] == struck_at(piece, film, i) }

    y = piece.cut.top() + line
    row = light_at(upright, Patch { x: 0, y })
    for x, column in columns {
      invariant every i in 0..line * width + x { struck[i] == struck_at(piece, film, i) }

      proof row_and_column_add_up(piece.exposures, x, y, :fast)
      proof row_and_column_add_up(piece.exposures, x, y, :middle)
      proof row_and_column_add_up(piece.exposures, x, y, :slow)
      clearness = film[y * width + x]
      fast = struck_in_layer(row.fast + column.fast, clearness)
      middle = struck_in_layer(row.middle + column.middle, clearness)
      slow = struck_in_layer(row.slow + column.slow, clearness)
      spec patch = Patch { x, y }
      prove column == light_at(sideways, Patch { x, y: 0 })
      prove row.fast + column.fast == exact_light(piece.exposures, patch, :fast)
      prove row.middle + column.middle == exact_light(piece.exposures, patch, :middle)
      prove row.slow + column.slow == exact_light(piece.exposures, patch, :slow)
      prove (line * width + x) % width == x and (line * width + x) / width == line
      prove fast + middle + slow == exact_grains(piece.exposures, patch, clearness)
      prove fast + middle + slow == struck_at(piece, film, line * width + x)
      struck[line * width + x] = u16(fast + middle + slow)
    }
  }

  struck
}

proof fn row_and_column_add_up(exposures: [Exposure], x: card.Column, y: card.Row, layer: Layer) {
  spec sideways = exposures.filter(exposure => exposure.tool.is_sideways())
  spec upright = exposures.filter(exposure => not exposure.tool.is_sideways())
  claim exact_light(exposures, Patch { x, y }, layer)
    == exact_light(sideways, Patch { x, y: 0 }, layer)
      + exact_light(upright, Patch { x: 0, y }, layer)
}
