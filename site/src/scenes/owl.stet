// An owl on a bough at dusk, with a full moon over the hills.
import ./brush { box, length, mix, noise, oval, paint, pines, ramp }

const owl_x = 270.0
const owl_y = 330.0
const moon_x = 675.0
const moon_y = 180.0
const moon_radius = 62.0

// Each of the moon's seas is its x, its y and its radius.
const seas = [
  (-20.0, -26.0, 17.0), (-38.0, 0.0, 19.0), (-18.0, 22.0, 12.0), (11.0, -24.0, 12.0),
  (22.0, -5.0, 13.0), (44.0, -17.0, 7.0), (36.0, 13.0, 9.0), (21.0, 17.0, 7.0),
]

// The hills run from the farthest to the nearest.
data Ridge { crest: F64, swell: F64, tallest_pine: F64, shade: F64 }

const ridges = [
  Ridge { crest: 452.0, swell: 46.0, tallest_pine: 0.0, shade: 0.56 },
  Ridge { crest: 496.0, swell: 34.0, tallest_pine: 15.0, shade: 0.41 },
  Ridge { crest: 548.0, swell: 30.0, tallest_pine: 36.0, shade: 0.25 },
  Ridge { crest: 618.0, swell: 26.0, tallest_pine: 78.0, shade: 0.09 },
]

pub fn lightness(x: F64, y: F64) -> F64 {
  var shade = sky(x, y)
  for ridge in ridges { shade = hill(shade, ridge, x, y) }
  shade = leaves(shade, x, y, 18.0, mix(shade, 0.02, 0.6))
  shade = tail(shade, x - owl_x, y - owl_y)
  shade = tree(shade, x, y)
  shade = leaves(shade, x, y, 27.0, 0.07)
  owl(shade, x - owl_x, y - owl_y)
}

// How many stops too bright for the film it was. The moon glares, and the owl sits in deep shade.
pub fn glare(x: F64, y: F64) -> F64 {
  halo = ((135.0 - length(x - moon_x, y - moon_y)) / 90.0).clamp(0.0, 1.0)
  (1.0 + halo).log2() - ramp(168.0, 58.0, length(x - owl_x, y - owl_y))
}

// A number from 0 to 1 that's unlike its neighbors', for each pair of whole numbers.
fn quirk(one: F64, other: F64) -> F64 {
  ((one * 12.99 + other * 78.23).sin() * 437.59).floor_mod(1.0)
}

fn sky(x: F64, y: F64) -> F64 {
  from_moon = length(x - moon_x, y - moon_y)
  glow = ramp(340.0, 0.0, from_moon) * 0.1 + ramp(130.0, 30.0, from_moon) * 0.12
  var shade = mix(0.22, 0.8, ramp(-60.0, 520.0, y)) + glow
  (column, row) = ((x / 46.0).floor(), (y / 46.0).floor())
  star = length(
    x - (column + 0.1 + quirk(column, row) * 0.8) * 46.0,
    y - (row + 0.1 + quirk(row, column) * 0.8) * 46.0,
  )

  shade += ramp(2.0, 0.3, star) * ramp(0.42, 0.26, shade) * quirk(column + 7.0, row) * 0.6
  shade = moon(shade, x - moon_x, y - moon_y)

  // The clouds are long and thin, with the moon's light on their upper edges.
  (across, down) = (x / 380.0 + 3.1, (y + x * 0.05) / 62.0)
  bulk = noise(across, down, octaves: 5)
  lining = (noise(across, down + 0.14, octaves: 3) - bulk) * 0.2
  cover = ramp(-0.1, 0.45, bulk) * ramp(110.0, 300.0, y) * ramp(66.0, 120.0, from_moon)
  shade + (lining - 0.12) * cover
}

fn moon(under: F64, x: F64, y: F64) -> F64 {
  outline = length(x, y) - moon_radius
  if outline > 1.0 { return under }
  var shore = 99.0
  for (sea_x, sea_y, radius) in seas { shore = min(shore, length(x - sea_x, y - sea_y) - radius) }
  mottle = noise(x / 13.0, y / 13.0, octaves: 4)
  surface = mix(0.92, 0.78, ramp(6.0, -4.0, shore + mottle * 7.0)) + mottle * 0.03
  crater = ramp(13.0, 0.0, length(x + 6.0, y - 43.0)) * 0.07
  paint(under, outline, surface + crater + noise(x / 3.5, y / 3.5) * 0.02)
}

fn hill(under: F64, ridge: Ridge, x: F64, y: F64) -> F64 {
  if y < ridge.crest - ridge.swell - ridge.tallest_pine { return under }
  rise = ridge.crest + noise(x / 260.0, ridge.crest / 7.3, octaves: 3) * ridge.swell - y
  outline = min(rise, pines(x, rise, 3.0 + ridge.tallest_pine * 0.27, ridge.tallest_pine))
  mist = ramp(-6.0, 64.0, -rise + noise(x / 120.0, y / 16.0, octaves: 3) * 18.0)
  paint(under, outline, ridge.shade + mist * 0.2)
}

// The middle of the bough that the owl sits on.
fn bough(x: F64) -> F64 {
  478.0 - x * 0.075 - (x / 75.0 - 3.0).sin() * 7.0 - ramp(380.0, 640.0, x) * 44.0
}

fn tree(under: F64, x: F64, y: F64) -> F64 {
  if x > 560.0 { return under }
  across = x - 30.0 - (y / 120.0).sin() * 10.0
  radius = 54.0 + y * 0.03
  below = y - bough(x)
  girth = 21.0 * (1.0 - x / 570.0) + 22.0 * ramp(170.0, 60.0, x)
  grain = noise(x / 34.0, below / 4.5, octaves: 3)
  moonlit = ramp(0.1, -1.0, below / max(girth, 1.0))
  shade = paint(
    under,
    below.abs() - girth + grain * 1.6,
    0.09 + grain * 0.07 + moonlit * (0.22 + grain * 0.2),
  )
  if across > radius + 6.0 { return shade }
  bark = noise(across / 8.0, y / 48.0, octaves: 4)
  rim = ramp(0.1, 1.05, across / radius) * ramp(0.6, 1.4, below.abs() / girth)
  paint(shade, across.abs() - radius + bark * 3.0, 0.11 + bark * 0.09 + rim * (0.15 + bark * 0.2))
}

// The share of places that have a leaf. They hang over the owl, and at the bough's tip.
fn canopy(x: F64, y: F64) -> F64 {
  crown = ramp(1.15, 0.55, length((x - 60.0) / 440.0, (y + 10.0) / 170.0))
  side = ramp(1.2, 0.4, length((x - 100.0) / 65.0, (y - 150.0) / 160.0)) * 0.8
  sprig = ramp(1.2, 0.7, length((x - 515.0) / 55.0, (y - 415.0 + (x - 515.0) * 0.3) / 17.0))
  max(max(crown, side), sprig)
}

// Each square of this size may have one leaf, which reaches into its neighbors.
fn leaves(under: F64, x: F64, y: F64, size: F64, tone: F64) -> F64 {
  if x > 620.0 or y > 490.0 { return under }
  var shade = under
  for neighbor in 0..9 {
    column = (x / size).floor() + F64(neighbor % 3 - 1)
    row = (y / size).floor() + F64(neighbor / 3 - 1)
    thickness = canopy((column + 0.5) * size, (row + 0.5) * size)
    if thickness == 0.0 or quirk(column, row) > thickness { continue }
    across = x / size - column - quirk(row, column)
    down = y / size - row - quirk(column + 3.0, row)
    turn = 0.2 + quirk(column, row + 5.0) * 2.0
    along = across * turn.cos() + down * turn.sin()
    aside = down * turn.cos() - across * turn.sin()
    sheen = quirk(row + 2.0, column) * 0.1 + aside.sign() * 0.02
    shade = paint(shade, (aside.abs() - 0.3 + along * along * 0.6) * size, tone + sheen)
  }

  shade
}

// The owl's parts are all measured from its breast.
fn tail(under: F64, x: F64, y: F64) -> F64 {
  bars = (y / 2.6 + (x / 3.0).sin()).sin() * 0.06
  paint(under, oval(x + 10.0 + (y - 130.0) * 0.15, y - 130.0, 27.0, 54.0), 0.22 + bars)
}

fn owl(under: F64, x: F64, y: F64) -> F64 {
  if box(x, y + 5.0, 85.0, 145.0) > 0.0 { return under }
  fluff = noise(x / 3.0, y / 8.0, octaves: 2)
  moonlight = mix(0.78, 1.1, ramp(-60.0, 70.0, x))
  var shade = paint(under, oval(x, y - 36.0, 64.0, 86.0) + fluff * 2.0, breast(x, y) * moonlight)
  for side in [-1.0, 1.0] {
    out = x * side - 55.0 + (y - 20.0) * (y - 20.0) * 0.0019
    outline = oval(out, y - 42.0, 19.0, 76.0)
    shade *= mix(0.55, 1.0, max(ramp(0.0, 8.0, outline), ramp(0.0, 4.0, out)))
    shade = paint(shade, outline + fluff, wing(out, y) * moonlight)
  }

  toes = oval((x.abs() - 9.0).floor_mod(8.0) - 4.0, y - 121.0, 3.4, 10.0)
  shade =
    paint(shade, max(toes, (x.abs() - 21.0).abs() - 12.0), mix(0.5, 0.1, ramp(116.0, 130.0, y)))
  head(shade, x.abs(), y + 56.0, moonlight, fluff)
}

// Feathers lie in rows, like tiles, each about 1 across and 1 down. This gives how far a point is
// from its feather's shaft, how far it is from the tip, and that feather's quirk.
fn feather(x: F64, y: F64) -> (F64, F64, F64) {
  var row = y.floor() - 1.0
  loop {
    shifted = x + row * 0.5 + quirk(row, 1.0) * 0.3
    aside = shifted.floor_mod(1.0) - 0.5
    own = quirk(shifted.floor(), row)
    to_tip = row + 1.65 + own * 0.3 - aside * aside * 2.6 - y
    if to_tip >= 0.0 { return (aside.abs(), to_tip, own) }
    row += 1.0
  }
}

fn breast(x: F64, y: F64) -> F64 {
  (aside, to_tip, own) = feather(x * (1.0 + x * x / 14000.0) / 15.0, (y + x * x / 260.0) / 15.0)
  streak = ramp(0.2, 0.04, aside) * ramp(0.1, 0.4, to_tip) * mix(0.35, 1.0, own)
  bars = (to_tip * 19.0).sin() * 0.035
  plumage = mix(0.38, 0.25, ramp(0.0, 1.2, to_tip)) + bars + noise(x / 1.8, y / 7.0) * 0.03
  mix(plumage, 0.12, streak) * mix(1.0, 0.7, ramp(70.0, 125.0, y))
}

// Its feathers grow longer toward the tip.
fn wing(x: F64, y: F64) -> F64 {
  (aside, to_tip, own) = feather(x / 10.0, max(y + 60.0, 1.0).sqrt() * 1.05)
  edging = ramp(0.3, 0.0, to_tip) * (0.07 + own * 0.11)
  0.19 - to_tip * 0.05 + edging + aside * 0.1 + (y / 1.7).sin() * 0.03
}

// The head and the face are measured from between the eyes, and `x` is the same on both sides.
fn head(under: F64, x: F64, y: F64, moonlight: F64, fluff: F64) -> F64 {
  skull = oval(x, y + 2.0, 63.0, 50.0)
  lean = x - 40.0 + (y + 40.0) * 0.5
  tuft = max(lean.abs() - (y + 82.0) * 0.3, y + 25.0)
  crown = 0.22 + fluff * 0.16 + ramp(-4.0, 8.0, lean) * ramp(-35.0, -50.0, y) * 0.06
  chin_shadow = ramp(12.0, 0.0, skull) * ramp(56.0, 46.0, x) * ramp(0.0, 10.0, y)
  shade =
    paint(under * (1.0 - 0.4 * chin_shadow), min(skull, tuft) + fluff * 2.0, crown * moonlight)
  face(shade, x, y, moonlight)
}

fn face(under: F64, x: F64, y: F64, moonlight: F64) -> F64 {
  (across, from_eye) = (x - 25.0, length(x - 25.0, y))
  brow = -y - 4.0 - x * 0.52
  rays = noise(y.atan2(across) * 9.0, from_eye / 22.0, octaves: 2)
  disk = max(oval(across, y - 4.0, 31.0, 33.0), brow - 5.0) + rays * 1.5
  cheek = mix(0.2, 0.39, ramp(11.0, 25.0, from_eye)) + rays * 0.09
  eyebrow = ramp(5.5, 1.0, brow.abs()) * ramp(46.0, 24.0, x)
  whiskers = ramp(6.0, -3.0, oval(x, y - 18.0, 11.0, 17.0))
  var shade = paint(under, disk - 3.5, 0.08)
  shade = paint(shade, disk, mix(cheek, 0.47 + rays * 0.08, max(eyebrow, whiskers)) * moonlight)

  shade = paint(shade, max(from_eye - 14.5, brow + 4.5), 0.03)
  shade = paint(shade, max(from_eye - 12.0, brow + 7.0), mix(0.45, 0.72, ramp(-10.0, 8.0, y)))
  shade = paint(shade, from_eye - 7.0, 0.02)
  shade = paint(shade, length(across - 2.0, y + 3.0) - 1.7, 0.95)
  beak = max(oval(x, y - 17.0, 5.5, 12.0), x * 2.0 + y - 31.0)
  paint(shade, beak, 0.07 + ramp(3.0, 0.0, x) * 0.14)
}
