import ../sheets { print_of }
import ./card { Card }
import ./easel { Side }
import ./enlarger { Aperture, Exposure, Seconds }

const midtone = Patch { x: 450, y: 500 }
const base = Exposure { aperture: :f8, filter: :grade_2, seconds: 16 }
const over_land = Card { side: :bottom, reach: 12, is_raised: true }
const sky_burn = Exposure { ..base, tool: :card(over_land) }

fn blamed(print: Print, target: [Exposure] = [base]) -> List<Cause> {
  compared = compare(print, print_of(target), midtone)
  Cause.all.filter(cause => compared.blames(cause))
}

test "each cause of a straight print is judged apart from the others" (
  aperture: Aperture,
  filter: Filter,
  seconds: Seconds,
  bath: BathTime,
) {
  seconds_at_f8 = F64(seconds) * 2.0.powi(3 - Int(aperture))
  found = blamed(print_of([Exposure { aperture, filter, seconds }], bath))
  expect found.has(:exposure) == not (14.0 <= seconds_at_f8 <= 18.5)
  expect found.has(:contrast) == (filter != :grade_2)
  expect found.has(:development) == not (50 <= bath <= 135)
}

test "other ways to the same light are a match" {
  expect blamed(print_of([Exposure { ..base, aperture: :f4, seconds: 4 }])).is_empty()

  soft = Exposure { ..base, filter: :grade_0, seconds: 10 }
  hard = Exposure { ..base, filter: :grade_5, seconds: 6 }
  expect blamed(print_of([soft, hard])).is_empty()
}

test "snatching an overexposed sheet from the developer is two faults" {
  expect blamed(print_of([base, base], bath: 25)) == [:exposure, :development]
}

test "a blank sheet is blamed on exposure alone" { expect blamed(print_of([])) == [:exposure] }

test "a soft half and a hard half don't average out" {
  soft = Exposure { ..base, filter: :grade_0, tool: :card(Card { side: :left, reach: 10 }) }
  hard = Exposure { ..base, filter: :grade_5, tool: :card(Card { side: :right, reach: 10 }) }
  expect blamed(print_of([soft, hard])) == [:contrast]
}

test "the narrowest band is found, on the side where it lies" (side: Side) {
  half = Exposure { ..base, seconds: 8 }
  print = print_of([half, Exposure { ..half, tool: :card(Card { side, reach: 1 }) }])
  compared = compare(print, print_of([base]), midtone)
  band = parts.all.filter(part => match side {
    :left => part.column == 0
    :right => part.column == 19
    :top => part.row == 0
    :bottom => part.row == 19
  })

  expect compared.too_pale() == band and compared.too_dark().is_empty()
}

test "a sky has to be burned in, with a soft edge near the right place" {
  target = [base, sky_burn]
  sky = parts.all.filter(part => part.row < 9)
  expect compare(print_of([base]), print_of(target), midtone).too_pale() == sky
  expect compare(print_of(target), print_of([base]), midtone).too_dark() == sky

  near = Exposure { ..base, tool: :card(Card { ..over_land, reach: each(11, 13) }) }
  expect blamed(print_of([near, base]), target).is_empty()

  sharp = Exposure { ..base, tool: :card(Card { ..over_land, is_raised: false }) }
  expect blamed(print_of([base, sharp]), target) == [:exposure]
}
