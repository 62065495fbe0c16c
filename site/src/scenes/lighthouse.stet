// A lighthouse on a headland, in afternoon sun.
import ./brush { box, clouds, crag_light, length, mix, noise, oval, paint, ramp }

const horizon = 372.0

pub fn lightness(x: F64, y: F64) -> F64 {
  land = headland(x, y)
  var shade = if y < horizon { sky(x, y) } else { sea(x, y, land) }
  shade = gull(shade, x - 300.0, y - 150.0, 17.0)
  shade = gull(shade, x - 362.0, y - 192.0, 11.0)
  shade = cottage(shade, x - 712.0, y - 352.0)
  shade = tower(shade, x - 600.0, y - 142.0)
  shade = lantern(shade, x - 600.0, y - 142.0)
  if land < 1.0 { paint(shade, land, rock(x, y, -land)) } else { shade }
}

fn sky(x: F64, y: F64) -> F64 {
  cloudy = clouds(mix(0.3, 0.7, y / horizon), x - 450.0, horizon - y)
  mix(cloudy, 0.76, ramp(270.0, horizon + 10.0, y))
}

fn sea(x: F64, y: F64, from_land: F64) -> F64 {
  distance = 260.0 / (y - horizon + 26.0)
  swell = noise((x - 300.0) * distance / 90.0, distance * 11.0, octaves: 4)
  glitter = ramp(230.0, 0.0, (x - 130.0).abs()) * ramp(-0.1, 0.5, swell)
  water = 0.3 + distance * 0.014 + swell * 0.2 + glitter * 0.4
  surf = ramp(105.0, 0.0, from_land) * ramp(400.0, 470.0, y)
  mix(water, 0.88 + swell * 0.2, ramp(0.3, 1.0, surf + swell * surf * 1.4))
}

fn headland(x: F64, y: F64) -> F64 {
  if y < 320.0 { return 100.0 }
  crest = 650.0 - 130.0 * ramp(120.0, 400.0, x) - 160.0 * ramp(370.0, 545.0, x)
  roughness = mix(30.0, 4.0, ramp(470.0, 560.0, x))
  crest - y + roughness * noise(x / 70.0, y / 60.0, octaves: 4)
}

fn rock(x: F64, y: F64, depth: F64) -> F64 {
  light = crag_light((x + y * 0.35) / 170.0, y / 210.0)
  stone = 0.07 + ramp(-0.6, 1.0, light) * mix(0.52, 0.13, ramp(10.0, 230.0, depth))
  tufts = noise(x / 26.0, y / 9.0, octaves: 4)
  turf = ramp(490.0, 560.0, x) * ramp(40.0, 26.0, depth + tufts * 22.0 + light * 8.0)
  mix(stone, 0.4 + tufts * 0.14, turf)
}

// The tower and the lantern are both measured from the gallery between them.
fn tower(under: F64, x: F64, y: F64) -> F64 {
  radius = 25.0 + y * 0.075
  outline = box(x, y - 115.0, radius, 115.0)
  if outline > 1.0 { return under }
  turn = x / radius
  level = y - 4.0 * turn * turn
  sun = mix(0.93, 0.5, ramp(-0.45, 0.85, turn)) * mix(0.55, 1.0, ramp(4.0, 20.0, level))
  var wall = paint(1.0, (level - 112.0).abs() - 26.0, 0.24)
  wall = paint(wall, box(x + 4.0, y - 50.0, 3.5, 8.0), 0.12)
  wall = paint(wall, box(x + 5.0, y - 168.0, 4.0, 8.0), 0.12)
  paint(under, outline, wall * sun + noise(x / 5.0, y / 30.0, octaves: 3) * 0.035)
}

fn lantern(under: F64, x: F64, y: F64) -> F64 {
  if box(x, y + 35.0, 40.0, 45.0) > 0.0 { return under }
  iron = 0.16 - x * 0.004
  glass = mix(1.0, 0.45, ramp(3.0, 17.0, length(x, y + 27.0)))
  bars = (x.floor_mod(11.0) - 5.5).abs() - 0.7
  var shade = paint(under, min(oval(x, y + 42.0, 20.0, 17.0), box(x, y + 64.0, 1.0, 10.0)), iron)
  shade = paint(shade, box(x, y + 20.0, 17.5, 20.0), paint(glass, bars, iron))
  railing = max(box(x, y + 8.0, 30.0, 9.0), min(bars, (y + 16.0).abs() - 0.7))
  floor = min(box(x, y - 1.0, 33.0, 3.5), box(x, y + 6.0, 18.0, 6.0))
  paint(shade, min(railing, floor), iron)
}

fn cottage(under: F64, x: F64, y: F64) -> F64 {
  if box(x, y + 25.0, 90.0, 50.0) > 0.0 { return under }
  sun = mix(0.52, 0.86, ramp(-52.0, -44.0, x) * ramp(-21.0, -17.0, y))
  windows = box((x + 18.0).floor_mod(38.0) - 19.0, y + 7.0, 5.5, 7.5)
  slate = 0.22 + noise(x / 7.0, y / 2.5) * 0.04
  var shade = paint(under, box(x, y, 76.0, 26.0), paint(sun, max(windows, x - 60.0), 0.12))
  shade = paint(shade, box(x - 34.0, y + 56.0, 6.0, 11.0), mix(0.8, 0.4, ramp(34.0, 37.0, x)))
  paint(shade, box(x, y + 38.0, 99.0 + y * 0.7, 13.0), slate)
}

fn gull(under: F64, x: F64, y: F64, span: F64) -> F64 {
  out = x.abs() / span
  if out > 1.0 { return under }
  wing = -(out * 2.5).sin() * span * 0.3 + x * 0.2
  paint(under, (y - wing).abs() - (1.0 - out) * span * 0.13, 0.12)
}
