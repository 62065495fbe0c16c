// What the student is told about a finished sheet.
import fields
import extra/data_table
import ../layout/ring_labels
import ../rules/comparison { Cause }
import ../rules/critique { Critique }
import ../rules/readings { Reading }
import ./advice
import ./callout { Callout }
import ./picture { gray_of }

pub view Causes(found: Critique) {
  <ul class="causes" aria-label="Causes">
    for cause in Cause.all {
      is_blamed = found.blames(cause)
      <li class.blamed={is_blamed}>
        <b>{cause.label}</b>
        <span class="badge" class.danger={is_blamed} class.success={not is_blamed}>
          if is_blamed { "To blame" } else { "Fine" }
        </span>
        <p>{advice.explain(found, cause)}</p>
      </li>
    }
  </ul>
}

data Row { place: Text, given: Int, wanted: Int, gap: Text }
Row is fields.Fields

fn row_of(reading: Reading) -> Row {
  (given, wanted) = (reading.given, reading.wanted)
  gap = if given > wanted {
    "{given - wanted} darker"
  } else if given < wanted {
    "{wanted - given} paler"
  } else {
    "The same"
  }

  subject = reading.spot.subject.map(name => ": {name}") else ""
  Row { place: reading.kind.label + subject, given, wanted, gap }
}

pub view Tones(measured: [Reading]) {
  live columns = [
    ("place", "Where"), ("given", "Yours"), ("wanted", "Target"), ("gap", "Difference"),
  ].map(((field, label)) => data_table.column(field, label, sortable: false))
  live rows = measured.map(row_of)
  live table = data_table.table(@rows, row => row.place, @columns)

  <data_table.Table table={@table} label="Tones" cards={false} class="tones">
    view cell(row, field) {
      match field {
        "given" => <Swatch percent={row.given}/>
        "wanted" => <Swatch percent={row.wanted}/>
        else => "{@table.cell_text(row, field)}"
      }
    }
  </data_table.Table>
}

view Swatch(percent: Int) {
  live gray = gray_of(percent * 10)

  <span class="swatch" style.background-color="rgb({@gray} {@gray} {@gray})"></span>
  <span class="percent">"{percent}%"</span>
}

// Rings round the places where the tones were measured. They lie over a whole sheet.
pub view Rings(measured: [Reading]) {
  live rooms = ring_labels.place_labels(measured.map(reading => reading.spot.patch))

  for i, reading in measured key reading.kind {
    patch = reading.spot.patch
    <Callout class="ring" aria-hidden="true" x={patch.x} y={patch.y} room={@rooms[i]}>
      {reading.kind.label}
    </Callout>
  }
}
