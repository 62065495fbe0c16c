// Labels that say how much light each band of the paper has had, and each round tool's center.
import ../layout/rectangle { Rectangle }
import ../layout/time_labels { Lettering }
import ../rules/bands { Total }
import ../rules/easel { notch_height }
import ../rules/paper { Paper }
import ./callout { Callout }
import ./words

// This lies over a box that has the paper's shape. `taken` is what other markings cover.
pub view Tally(piece: Paper, taken: [Rectangle] = []) {
  live first_row = piece.cut.top() / notch_height
  live centers = bands.centers(piece)
  live placed = bands.of(piece).map(band => {
    lines = label_of(band.totals, piece)
    (band, lines, time_labels.place_in_band(band, lettering(lines), @centers))
  })

  <ol class="tally" aria-label="Light on each band" style.--rows={piece.cut.rows() / notch_height}>
    for i, (band, lines, place) in @placed key i {
      <li
        class.at-top={place.is_at_top}
        style.grid-column="{band.left + 1} / {band.right + 1}"
        style.grid-row="{band.top - @first_row + 1} / {band.bottom - @first_row + 1}"
      >
        <div class="label" style.--lines={lines.size} style.--letters={lettering(lines).letters}>
          for j, line in lines key j { <div>{line}</div> }
        </div>
      </li>
    }
  </ol>
  <CenterLabels piece={piece} taken={taken + @placed.map(((_, _, place)) => place.room)}/>
}

view CenterLabels(piece: Paper, taken: [Rectangle]) {
  live labeled =
    bands.centers(piece).map(center => (center, label_of(bands.totals_at(piece, center), piece)))
  live sized = @labeled.map(((center, lines)) => (center, lettering(lines)))
  live rooms = time_labels.place_at_centers(@sized, piece.cut, taken)

  for i, (center, lines) in @labeled key i {
    <Callout
      class="center"
      role="note"
      aria-label="Light at {words.place_text(center)}"
      style.--type="{lettering(lines).type_size(piece.cut) * 100.0 / F64(easel.width)}cqw"
      x={center.x()}
      y={center.y()}
      room={@rooms[i]}
      cut={piece.cut}
    >
      for j, line in lines key j { <div>{line}</div> }
    </Callout>
  }
}

fn lettering(lines: [Text]) -> Lettering {
  Lettering { lines: lines.size, letters: lines.map(line => line.size).max() else 0 }
}

fn label_of(totals: [Total], piece: Paper) -> List<Text> {
  if totals.is_empty() { return ["0 s"] }
  totals.map(total => describe(total, piece))
}

// Bands are narrow, so a setting is left out if it was the same throughout.
fn describe(total: Total, piece: Paper) -> Text {
  (seconds, tenths) = (total.tenths / 10, total.tenths % 10)
  var text = if tenths == 0 { "{seconds} s" } else { "{seconds}.{tenths} s" }
  if piece.exposures.any(other => other.aperture != total.aperture) {
    text += " f/{total.aperture.number}"
  }

  if piece.exposures.any(other => other.filter != total.filter) {
    text += " grade {total.filter.grade}"
  }

  text
}
