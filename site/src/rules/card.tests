import ./easel { Column, Row }

fn shares(card: Card, patches: [(Column, Row)]) -> List<Int> {
  patches.map(((x, y)) => Int(card.share_at(Patch { x, y })))
}

test "a flat card casts a sharp shadow from each side" {
  expect shares(Card { side: :left, reach: 5 }, [(224, 0), (225, 0)]) == [0, 180]
  expect shares(Card { side: :right, reach: 5 }, [(675, 0), (674, 0)]) == [0, 180]
  expect shares(Card { side: :top, reach: 5 }, [(0, 149), (0, 150)]) == [0, 180]
  expect shares(Card { side: :bottom, reach: 5 }, [(0, 450), (0, 449)]) == [0, 180]
}

test "a raised card's shadow fades out, and is half as deep at the card's edge" {
  card = Card { side: :top, reach: 10, is_raised: true }
  expect shares(card, [(0, 210), (0, 255), (0, 300), (0, 390)]) == [0, 45, 90, 180]
}
