import ../rules/card { Card }
import ../rules/enlarger { Exposure }

fn labels(piece: Paper) -> List<Text> {
  bands.of(piece).map(band => band.totals.map(total => describe(total, piece)).join(", "))
}

test "a band in a raised card's soft shadow is labeled with the light that it really had" {
  base = Exposure { aperture: :f8, filter: :grade_3, seconds: 12 }
  burn = Exposure { ..base, card: Card { side: :top, reach: 9, is_raised: true } }
  expect labels(Paper { cut: :strip(7), exposures: [base, burn] }) == ["16 s", "22 s"]

  edge = Exposure { ..base, card: Card { side: :left, reach: 1, is_raised: true } }
  expect labels(Paper { cut: :strip(7), exposures: [edge] }) == ["4.5 s", "12 s"]
}
