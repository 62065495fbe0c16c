// Mountains and pines, mirrored in a lake under a tall sky.
import ./brush { box, clouds, crag_light, crags, mix, noise, oval, paint, pines, ramp }

const shore = 432.0

// Each summit is its x and its y.
const summits = [(120.0, 272.0), (370.0, 196.0), (505.0, 238.0), (720.0, 262.0)]

pub fn lightness(x: F64, y: F64) -> F64 {
  var shade = if y < shore { above_water(x, y) } else { water(x, y) }
  shade = paint(shade, canoe(x - 600.0, y - 528.0), 0.08)
  mirrored = canoe(x - 600.0 + (y * 1.1).sin() * 1.3, 530.0 - y)
  paint(shade, mirrored, shade * 0.45)
}

fn above_water(x: F64, y: F64) -> F64 {
  peaks = skyline(x) - y
  var shade = if peaks > -1.0 { sky(x, y) } else { 0.0 }
  if peaks < 1.0 { shade = paint(shade, peaks, mountain(x, y)) }
  if y < 290.0 { return shade }
  shade = paint(shade, pines(x, shore - 8.0 - y, 7.0, 22.0), 0.36)
  tallest = 14.0 + 105.0 * ramp(110.0, 470.0, (x - 480.0).abs())
  needles = 0.1 + noise(x / 6.0, y / 4.0, octaves: 2) * 0.07
  shade = paint(shade, pines(x + 9.0, shore - y, 17.0, tallest * 0.8), needles + 0.09)
  paint(shade, pines(x, shore - y, 27.0, tallest), needles)
}

fn sky(x: F64, y: F64) -> F64 { clouds(mix(0.2, 0.6, y / 300.0), x - 1180.0, 400.0 - y) }

fn skyline(x: F64) -> F64 {
  var highest = shore
  for (peak_x, peak_y) in summits { highest = min(highest, peak_y + (x - peak_x).abs() * 0.56) }
  highest + noise(x / 70.0, 3.7, octaves: 5) * 17.0
}

fn mountain(x: F64, y: F64) -> F64 {
  (across, down) = (x / 150.0, y / 190.0)
  light = ramp(-0.8, 0.8, crag_light(across, down))
  patches = noise(x / 16.0, y / 14.0, octaves: 3)
  snow = ramp(14.0, -14.0, y - 425.0 + crags(across, down) * 170.0 + patches * 36.0)
  surface = mix(mix(0.14, 0.42, light) + patches * 0.07, mix(0.42, 0.94, light), snow)
  mix(surface, 0.68, ramp(335.0, shore - 8.0, y))
}

fn water(x: F64, y: F64) -> F64 {
  out = y - shore
  ripple = noise(x / 70.0, 900.0 / (out + 60.0) * 5.0, octaves: 2)
  mirrored = above_water(x + ripple * out * 0.06, shore - out * (1.5 + ripple * 0.07))
  glint = ramp(5.0, 0.0, out) * 0.3
  mix(mirrored * 0.78 + 0.04, 0.25, ramp(40.0, 330.0, out)) + ripple * 0.025 + glint
}

// A canoe and its paddler, measured from the middle of the waterline.
fn canoe(x: F64, y: F64) -> F64 {
  if box(x, y + 18.0, 50.0, 22.0) > 0.0 { return 9.0 }
  hull = max(max(oval(x, y + 12.0, 46.0, 19.0), y - 1.0), -6.0 - x * x * 0.003 - y)
  paddler = min(oval(x - 12.0, y + 14.0, 5.5, 12.0), oval(x - 11.0, y + 29.0, 3.6, 4.0))
  paddle = box(x + 9.0 + y * 0.6, y + 12.0, 0.9, 13.0)
  min(hull, min(paddler, paddle))
}
