// What the scenes are painted with. A scene is a function from a point of the picture, in pixels,
// to a lightness, where 0 is black and 1 is white.
//
// A shape is its distance from the point, which is negative inside it.
import extra/perlin { Octaves }

pub fn mix(from: F64, to: F64, amount: F64) -> F64 { from + (to - from) * amount }

// Eases from 0 to 1 as `value` goes from `from` to `to`, which may be the smaller of the two.
pub fn ramp(from: F64, to: F64, value: F64) -> F64 {
  along = ((value - from) / (to - from)).clamp(0.0, 1.0)
  along * along * (3.0 - 2.0 * along)
}

// Lays a shape of one lightness over another, with a smooth edge.
pub fn paint(under: F64, shape: F64, lightness: F64) -> F64 {
  mix(under, lightness, ramp(0.9, -0.9, shape))
}

pub fn length(x: F64, y: F64) -> F64 { (x * x + y * y).sqrt() }

// This shape and the next are centered where x and y are 0.
pub fn box(x: F64, y: F64, half_width: F64, half_height: F64) -> F64 {
  max(x.abs() - half_width, y.abs() - half_height)
}

pub fn oval(x: F64, y: F64, half_width: F64, half_height: F64) -> F64 {
  (length(x / half_width, y / half_height) - 1.0) * min(half_width, half_height)
}

// Smooth noise from -1 to 1, whose largest bumps are about 1 apart.
pub fn noise(x: F64, y: F64, octaves: Octaves = 1) -> F64 {
  perlin.Noise { grid_spacing: 1.0, octaves }.sample(x, y)
}

// Noise from 0 to 1 that has sharp crests, like rock.
pub fn crags(x: F64, y: F64) -> F64 {
  var total = 0.0, scale = 1.0, weight = 0.64
  for _ in 0..5 {
    total += (1.0 - noise(x * scale + scale, y * scale).abs()) * weight
    scale *= 2.1
    weight *= 0.36
  }

  total
}

// How brightly light from the upper left catches `crags`, from -1 to 1.
pub fn crag_light(x: F64, y: F64) -> F64 {
  ((crags(x + 0.012, y + 0.006) - crags(x, y)) * 27.0).clamp(-1.0, 1.0)
}

// Paints sunlit clouds over `sky`. They shrink toward the horizon, which is `altitude` below.
pub fn clouds(sky: F64, x: F64, altitude: F64) -> F64 {
  distance = 420.0 / (altitude + 150.0)
  (across, away) = (x * distance / 400.0, distance * 2.4)
  bulk = noise(across, away, octaves: 6)
  if bulk < -0.04 { return sky }
  sunward = bulk - noise(across - 0.04, away - 0.07, octaves: 3)
  mix(sky, (0.8 + sunward * 0.8 - bulk * 0.2).clamp(0.45, 0.97), ramp(-0.04, 0.26, bulk))
}

// A row of pines, where `rise` is the height above their feet.
pub fn pines(x: F64, rise: F64, spacing: F64, tallest: F64) -> F64 {
  var nearest = rise - tallest * 0.15
  for neighbor in -1..=1 {
    plot = (x / spacing).floor() + F64(neighbor)
    trunk = (plot + 0.5 + (plot * 9.1).sin() * 0.3) * spacing
    below_tip = tallest * (0.8 + (plot * plot * 3.7).sin() * 0.2) - rise
    tiers = 0.17 + 0.07 * (below_tip / 7.0 + plot * 0.37).floor_mod(1.0)
    nearest = min(nearest, (x - trunk).abs() - below_tip * tiers)
  }

  nearest
}
