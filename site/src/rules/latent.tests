import ../sheets { circle, lighthouse_base }
import ./card { Card }
import ./paper { Cut }

fn speckled_film() -> List<Clearness> {
  List.filled_by(width * height, i => u16(200 + i * 37 % 4001))
}

test "every patch gets what the emulsion's own rule gives it" {
  base = Exposure { aperture: :f8, filter: :grade_2, seconds: 3 }
  piece = Paper {
    cut: each(Cut.sheet, Cut.strip(14)),
    exposures: [
      base,
      Exposure { ..base, filter: :grade_0, tool: :card(Card { side: :left, reach: 5 }) },
      Exposure {
        ..base,
        seconds: 7,
        tool: :card(Card { side: :right, reach: 8, is_raised: true }),
      },
      Exposure {
        ..base,
        filter: :grade_5,
        tool: :card(Card { side: :top, reach: 15, is_raised: true }),
      },
      Exposure { ..base, aperture: :f4, tool: :card(Card { side: :bottom, reach: 2 }) },
      Exposure { ..base, seconds: 5, tool: :wand(circle(:large, 30, 55)) },
      Exposure { ..base, filter: :grade_4, tool: :hole(circle(:small, 40, 70)) },
      Exposure { ..base, aperture: :f4, tool: :hole(circle(:medium, 100, 100)) },
    ],
  }

  film = speckled_film()
  struck = image(piece, film)
  expect struck.size == width * piece.cut.rows()
  for i in 0..struck.size by 7 {
    patch = Patch { x: i % width, y: piece.cut.top() + i / width }
    expect struck[i]
      == emulsion.struck_grains(piece.exposures, patch, film[patch.y * width + patch.x])
  }
}

test "a wand and a hole in one place print just as one unshaded exposure does" {
  disk = circle(:large, 50, 50)
  pair: List<Exposure> = [
    Exposure { ..lighthouse_base, tool: :wand(disk) },
    Exposure { ..lighthouse_base, tool: :hole(disk) },
  ]
  film = speckled_film()
  expect image(Paper { cut: :sheet, exposures: pair }, film)
    == image(Paper { cut: :sheet, exposures: [lighthouse_base] }, film)
}
