import ../model { away_from_circles }
import ../sheets { flash }
import ./easel { unshaded }
import ./parts

fn outline(piece: Paper) -> List<(Int, Int, Int, Int, Int)> {
  of(piece).map(
    band => (band.left, band.right, band.top, band.bottom, band.totals.sum(total => total.tenths))
  )
}

test "cards from two sides make a grid" {
  from_right = Exposure { ..flash, tool: :card(Card { side: :right, reach: 5 }) }
  from_top = Exposure {
    ..flash,
    seconds: 7,
    tool: :card(Card { side: :top, reach: 8, is_raised: true }),
  }

  expect outline(Paper { cut: :sheet, exposures: [from_right, from_top] })
    == [(0, 15, 0, 8, 40), (15, 20, 0, 8, 0), (0, 15, 8, 20, 110), (15, 20, 8, 20, 70)]
}

test "an edge that misses a strip doesn't divide it" {
  clear_of_it = Exposure { ..flash, tool: :card(Card { side: :top, reach: 3 }) }
  over_it = Exposure { ..flash, seconds: 9, tool: :card(Card { side: :bottom, reach: 15 }) }
  expect outline(Paper { cut: :strip(7), exposures: [clear_of_it, over_it] })
    == [(0, 20, 7, 13, 40)]
}

test "each part of the paper is in one band, whose label adds up to its light" (
  cut: paper.Cut,
  exposures: List<Exposure>,
) {
  // Under a flat card, a band has the same light all over. views/tally.tests has raised ones.
  sharp = exposures.map(exposure => match exposure.tool {
    :card(held) => Exposure { ..exposure, tool: :card(Card { ..held, is_raised: false }) }
    else => exposure
  })

  found = of(Paper { cut, exposures: sharp })

  // Raising the card moves no band's edge.
  expect of(Paper { cut, exposures }).map(band => Band { ..band, totals: [] })
    == found.map(band => Band { ..band, totals: [] })

  for part in parts.all {
    patch = part.middle()
    holders = found.filter(
      band => band.left <= part.column < band.right and band.top <= part.row < band.bottom
    )
    expect holders.size == Int(cut.top() <= patch.y < cut.top() + cut.rows())

    band = holders.first() else continue
    labeled =
      band.totals.sum(total => total.aperture.brightness * total.filter.on_fast * total.tenths)
    expect labeled * unshaded == 10 * enlarger.total_light(away_from_circles(sharp), patch, :fast)
  }
}
