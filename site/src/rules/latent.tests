import ./card { Card }
import ./paper { Cut }

test "every patch gets what the emulsion's own rule gives it" {
  base = Exposure { aperture: :f8, filter: :grade_2, seconds: 3 }
  piece = Paper {
    cut: each(Cut.sheet, Cut.strip(14)),
    exposures: [
      base,
      Exposure { ..base, filter: :grade_0, tool: :card(Card { side: :left, reach: 5 }) },
      Exposure {
        ..base,
        seconds: 7,
        tool: :card(Card { side: :right, reach: 8, is_raised: true }),
      },
      Exposure {
        ..base,
        filter: :grade_5,
        tool: :card(Card { side: :top, reach: 15, is_raised: true }),
      },
      Exposure { ..base, aperture: :f4, tool: :card(Card { side: :bottom, reach: 2 }) },
    ],
  }

  film = List.filled_by(width * height, i => u16(200 + i * 37 % 4001))
  struck = image(piece, film)
  expect struck.size == width * piece.cut.rows()
  for i in 0..struck.size by 7 {
    patch = Patch { x: i % width, y: piece.cut.top() + i / width }
    expect struck[i]
      == emulsion.struck_grains(piece.exposures, patch, film[patch.y * width + patch.x])
  }
}
