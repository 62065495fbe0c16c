// The invisible picture that light leaves on a whole piece of paper.
import ./card { Patch, height, width }
import ./emulsion { Clearness, struck_in_layer }
import ./enlarger { Exposure, total_light }
import ./paper { Paper }

data Light { fast: Int, middle: Int, slow: Int }

fn light_at(exposures: [Exposure], patch: Patch) -> Light {
  Light {
    fast: total_light(exposures, patch, :fast),
    middle: total_light(exposures, patch, :middle),
    slow: total_light(exposures, patch, :slow),
  }
}

// The number of struck grains in each patch of the paper, a row at a time.
//
// A card's shadow varies either across the easel or down it, and never both ways. So the exposures
// are added up once for each column and each row, and not for each patch.
pub fn image(piece: Paper, film: [Clearness]) -> List<u16> {
  require film.size == width * height

  sideways = piece.exposures.filter(exposure => exposure.card.side.is_sideways)
  upright = piece.exposures.filter(exposure => not exposure.card.side.is_sideways)
  columns = List.filled_by(width, x => light_at(sideways, Patch { x, y: 0 }))
  var struck = List.filled(width * piece.cut.rows(), u16(0))
  for line in 0..piece.cut.rows() {
    y = piece.cut.top() + line
    row = light_at(upright, Patch { x: 0, y })
    for x, column in columns {
      clearness = film[y * width + x]
      fast = struck_in_layer(row.fast + column.fast, clearness)
      middle = struck_in_layer(row.middle + column.middle, clearness)
      slow = struck_in_layer(row.slow + column.slow, clearness)
      struck[line * width + x] = u16(fast + middle + slow)
    }
  }

  struck
}
