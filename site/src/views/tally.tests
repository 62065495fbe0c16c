import test_tabs { css, wait }
import ../helpers { enter }
import ../rules/card { Card, Patch }
import ../rules/enlarger { Aperture, Exposure, Filter, total_light }
import ../rules/session { Step }
import ../saves
import ../sheets { away_from_circles }

fn labels(piece: Paper) -> List<Text> {
  bands.of(piece).map(band => label_of(band, piece).join(", "))
}

test "a band in a raised card's soft shadow is labeled with the light that it really had" {
  base = Exposure { aperture: :f8, filter: :grade_3, seconds: 12 }
  burn = Exposure { ..base, tool: :card(Card { side: :top, reach: 9, is_raised: true }) }
  expect labels(Paper { cut: :strip(7), exposures: [base, burn] }) == ["16 s", "22 s"]

  edge = Exposure { ..base, tool: :card(Card { side: :left, reach: 1, is_raised: true }) }
  expect labels(Paper { cut: :strip(7), exposures: [edge] }) == ["4.5 s", "12 s"]
}

test "printing at a label's time gives the light at its band's middle, to a tenth of a second" (
  piece: Paper,
) {
  for band in bands.of(piece) {
    middle = Patch { x: (band.left + band.right) * 45 / 2, y: (band.top + band.bottom) * 15 }
    for exposure in piece.exposures {
      setting = (exposure.aperture, exposure.filter)
      alike = piece.exposures.filter(other => (other.aperture, other.filter) == setting)
      a_second = Exposure { ..exposure, seconds: 1, tool: :card(Card {}) }.light_at(middle, :middle)
      seconds = F64(total_light(away_from_circles(alike), middle, :middle)) / F64(a_second)
      lines = band.totals.filter(total => (total.aperture, total.filter) == setting)
      labeled =
        lines.sum(total => describe(total, piece).cut(' ').0.to_float() else panic("no time"))
      expect (labeled - seconds).abs() < 0.051
    }
  }
}

// A band hides whatever part of its label doesn't fit.
fn expect_whole_labels(piece: Paper) {
  tab = enter()
  steps = [Step.take_out(piece.cut)] + piece.exposures.map(exposure => Step.expose(exposure))
  tab.store(:local, "course", saves.after(steps))
  for width in [360, 1280] {
    tab.resize(width, 800)
    wait(100ms)
    cells = tab.bounding_boxes(css(".tally li"))
    for i, label in tab.bounding_boxes(css(".tally .label")) {
      expect label.width <= cells[i].width and label.height <= cells[i].height
    }
  }
}

test "on a phone, a strip with two lens openings and two filters shows its times" with test_tabs {
  set_time_limit(2m)
  first = Exposure { aperture: :f5_6, filter: :grade_2, seconds: 14 }
  second = Exposure { aperture: :f8, filter: :grade_3, seconds: 4, tool: :card(Card { reach: 4 }) }
  expect_whole_labels(Paper { cut: :strip(7), exposures: [first, second] })
}

test "every label fits its band, however small that is and however much it has had" with test_tabs {
  set_time_limit(2m)
  (across, down, settings) = (each(1, 2, 5), each(2, 20), each(1, 4))
  cards = List.filled_by(20 / across, i => Card { side: :left, reach: i * across })
    + List.filled_by(20 / down, i => Card { side: :top, reach: i * down, is_raised: true })
  exposures = List.filled_by(cards.size, i => Exposure {
    aperture: Aperture.all[i % settings],
    filter: Filter.all[i % settings],
    seconds: 14,
    tool: :card(cards[i]),
  })

  expect_whole_labels(Paper { cut: :sheet, exposures })
}
