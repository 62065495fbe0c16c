import ../rules/card { Card, Patch }
import ../rules/enlarger { Exposure, total_light }

fn labels(piece: Paper) -> List<Text> {
  bands.of(piece).map(band => band.totals.map(total => describe(total, piece)).join(", "))
}

test "a band in a raised card's soft shadow is labeled with the light that it really had" {
  base = Exposure { aperture: :f8, filter: :grade_3, seconds: 12 }
  burn = Exposure { ..base, card: Card { side: :top, reach: 9, is_raised: true } }
  expect labels(Paper { cut: :strip(7), exposures: [base, burn] }) == ["16 s", "22 s"]

  edge = Exposure { ..base, card: Card { side: :left, reach: 1, is_raised: true } }
  expect labels(Paper { cut: :strip(7), exposures: [edge] }) == ["4.5 s", "12 s"]
}

test "printing at a label's time gives the light at its band's middle, to a tenth of a second" (
  piece: Paper,
) {
  for band in bands.of(piece) {
    middle = Patch { x: (band.left + band.right) * 45 / 2, y: (band.top + band.bottom) * 15 }
    for exposure in piece.exposures {
      setting = (exposure.aperture, exposure.filter)
      alike = piece.exposures.filter(other => (other.aperture, other.filter) == setting)
      a_second = Exposure { ..exposure, seconds: 1, card: Card {} }.light_at(middle, :middle)
      seconds = F64(total_light(alike, middle, :middle)) / F64(a_second)
      lines = band.totals.filter(total => (total.aperture, total.filter) == setting)
      labeled =
        lines.sum(total => describe(total, piece).cut(' ').0.to_float() else panic("no time"))
      expect (labeled - seconds).abs() < 0.051
    }
  }
}
