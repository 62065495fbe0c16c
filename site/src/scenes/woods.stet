// Someone walking a dog through a wood, with the sun behind the mist.
import ./brush { box, length, mix, noise, oval, paint, ramp }

const horizon = 385.0

// The trees stand in rows, from the farthest to the nearest.
data Stand { foot: F64, spacing: F64, girth: F64, clarity: F64 }

const stands = [
  Stand { foot: 392.0, spacing: 31.0, girth: 2.2, clarity: 0.1 },
  Stand { foot: 408.0, spacing: 58.0, girth: 4.0, clarity: 0.24 },
  Stand { foot: 438.0, spacing: 104.0, girth: 7.5, clarity: 0.45 },
  Stand { foot: 492.0, spacing: 176.0, girth: 14.0, clarity: 0.72 },
  Stand { foot: 590.0, spacing: 238.0, girth: 30.0, clarity: 0.98 },
]

pub fn lightness(x: F64, y: F64) -> F64 {
  (sun_x, sun_y) = (x - 560.0, y - 70.0)
  mist = mix(0.95, 0.5, ramp(-60.0, 620.0, length(sun_x, (y - 190.0) * 0.9)))
  var shade = if y > horizon { ground(mist, x, y) } else { mist }
  for stand in stands { shade = trees(shade, mist, stand, x, y) }
  shade = leaves(shade, x, y)
  shade = paint(shade, min(walker(x - 490.0, y - 478.0), dog(x - 528.0, y - 479.0)), 0.2)
  beams = ramp(-0.25, 0.6, noise(sun_x.atan2(sun_y + 120.0) * 6.0, 0.5, octaves: 2))
  mix(shade, 1.0, beams * 0.36 * ramp(560.0, 60.0, length(sun_x, sun_y)))
}

fn path_center(y: F64) -> F64 { 525.0 - (y - horizon) * 0.42 + (y / 34.0).sin() * 14.0 }

fn path_half_width(y: F64) -> F64 { 8.0 + (y - horizon) * 0.62 }

fn ground(mist: F64, x: F64, y: F64) -> F64 {
  distance = 220.0 / (y - horizon + 40.0)
  litter = noise((x - 450.0) * distance / 30.0, distance * 16.0, octaves: 4)
  on_path = ramp(1.15, 0.7, (x - path_center(y)).abs() / path_half_width(y) + litter * 0.35)
  shadows = ramp(-0.3, 0.3, noise((x - 560.0) / (y - 300.0) * 2.6, 7.3, octaves: 2))
  near = mix(0.14, 0.46, on_path) * mix(0.7, 1.35, shadows) + litter * 0.14
  mix(mist, near, ramp(horizon - 10.0, horizon + 110.0, y))
}

fn trees(under: F64, mist: F64, stand: Stand, x: F64, y: F64) -> F64 {
  if y > stand.foot + stand.girth { return under }
  plot = (x / stand.spacing).floor()
  quirk = (plot * 12.9 + stand.foot).sin()
  root = (plot + 0.5 + quirk * 0.17) * stand.spacing
  if (root - path_center(stand.foot)).abs() < path_half_width(stand.foot) * 1.6 { return under }
  rise = stand.foot - y
  lean = (plot * 7.7).sin() * rise * stand.spacing / 3600.0
  bend = (rise / 70.0 + plot * 2.0).sin() * stand.girth * 0.15
  flare = 0.5 * (-max(rise, 0.0) / stand.girth).exp()
  radius = stand.girth * (1.0 + 0.25 * (plot * 5.3).sin() + flare - rise / 1700.0)
  across = x - root - lean - bend
  if across.abs() > radius + 3.0 { return under }
  bark = noise(across / 6.0 + plot, y / 34.0, octaves: 3)
  rim = ramp(0.3, 1.1, across / radius * (560.0 - root).sign())
  trunk = mix(mist, 0.09 + bark * 0.08 + rim * (0.2 + bark * 0.25), stand.clarity)
  standing = paint(under, across.abs() - radius + bark * stand.girth * 0.05, trunk)
  mix(under, standing, ramp(-0.4, 0.5, rise / stand.girth + bark * 0.6))
}

fn leaves(under: F64, x: F64, y: F64) -> F64 {
  if y > 270.0 { return under }
  boughs = noise(x / 150.0, y / 70.0, octaves: 2) * 0.7 + (x - 540.0).abs() / 1100.0 - y / 150.0
  far = mix(under, under * 0.72, ramp(0.0, 0.3, boughs + 0.25 + noise(x / 8.0, y / 6.0) * 0.4))
  near = ramp(0.1, 0.22, boughs + noise((x + y) / 17.0, y / 10.0, octaves: 2) * 0.6)
  mix(far, min(far, 0.17), near)
}

// Both figures are measured from their feet.
fn walker(x: F64, y: F64) -> F64 {
  if box(x, y + 40.0, 20.0, 45.0) > 0.0 { return 9.0 }
  coat = min(box(x, y + 37.0, 13.5 + y * 0.09, 15.0), oval(x, y + 50.0, 10.5, 10.0))
  legs = min(box(x + 4.0, y + 11.0, 2.6, 12.0), box(x - 3.5, y + 13.0, 2.6, 10.0))
  head = min(oval(x, y + 65.0, 4.6, 6.5), oval(x, y + 66.5, 8.5, 1.6))
  min(coat, min(legs, head))
}

fn dog(x: F64, y: F64) -> F64 {
  if box(x, y + 14.0, 24.0, 18.0) > 0.0 { return 9.0 }
  legs = box((x.abs() - 7.5).abs() - 2.6 - y * 0.2, y + 6.0, 1.1, 6.0)
  head = min(oval(x - 11.0, y + 19.0, 3.8, 5.0), oval(x - 15.0, y + 19.5, 4.5, 2.0))
  tail = box(x + 3.0 - y * 0.5, y + 19.0, 1.1, 5.0)
  min(min(oval(x, y + 13.5, 12.0, 4.6), legs), min(head, tail))
}
