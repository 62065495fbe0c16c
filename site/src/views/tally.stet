// Labels that say how much light each band of the paper has had.
import ../rules/bands { Band, Total }
import ../rules/card { notch_height }
import ../rules/paper { Paper }

// This lies over a box that has the paper's shape.
pub view Tally(piece: Paper) {
  live first_row = piece.cut.top() / notch_height

  <ol class="tally" aria-label="Light on each band" style.--rows={piece.cut.rows() / notch_height}>
    for i, band in bands.of(piece) key i {
      lines = label_of(band, piece)
      <li
        style.grid-column="{band.left + 1} / {band.right + 1}"
        style.grid-row="{band.top - @first_row + 1} / {band.bottom - @first_row + 1}"
      >
        <div
          class="label"
          style.--lines={lines.size}
          style.--letters={lines.map(line => line.size).max()}
        >
          for j, line in lines key j { <div>{line}</div> }
        </div>
      </li>
    }
  </ol>
}

fn label_of(band: Band, piece: Paper) -> List<Text> {
  if band.totals.is_empty() { return ["0 s"] }
  band.totals.map(total => describe(total, piece))
}

// Bands are narrow, so a setting is left out if it was the same throughout.
fn describe(total: Total, piece: Paper) -> Text {
  (seconds, tenths) = (total.tenths / 10, total.tenths % 10)
  var text = if tenths == 0 { "{seconds} s" } else { "{seconds}.{tenths} s" }
  if piece.exposures.any(other => other.aperture != total.aperture) {
    text += " f/{total.aperture.number}"
  }

  if piece.exposures.any(other => other.filter != total.filter) {
    text += " grade {total.filter.grade}"
  }

  text
}
