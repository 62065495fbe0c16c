// Three pears on a table, in the light from a window.
import ./brush { box, length, mix, noise, paint, ramp }

const table_back = 395.0
const table_front = 548.0

// `x` and `y` are where the pear touches the table, and `size` is the radius of its belly.
data Pear { x: F64, y: F64, size: F64, lean: F64, skin: F64 }

const pears = [
  Pear { x: 452.0, y: 462.0, size: 92.0, lean: 0.05, skin: 0.66 },
  Pear { x: 256.0, y: 500.0, size: 96.0, lean: -0.045, skin: 0.95 },
  Pear { x: 660.0, y: 506.0, size: 80.0, lean: 0.09, skin: 0.9 },
]

pub fn lightness(x: F64, y: F64) -> F64 {
  var shade = if y < table_back { wall(x, y) } else { table_top(x, y) }
  for pear in pears { shade = fruit(shade, pear, x, y) }
  shade
}

fn wall(x: F64, y: F64) -> F64 {
  (across, down) = (x - 640.0 - y * 0.12, y - 150.0 - (x - 640.0) * 0.3)
  panes = box(across.abs() - 92.0, down.abs() - 88.0, 82.0, 78.0)
  sun = ramp(11.0, -11.0, panes) * mix(0.55, 0.36, x / 900.0)
  glow = 0.07 + 0.15 * ramp(640.0, 0.0, length(across, down))
  plaster = noise(x / 60.0, y / 60.0, octaves: 3) * 0.08 + noise(x / 4.0, y / 4.0) * 0.025
  (glow + sun) * (1.0 + plaster) * mix(1.0, 0.6, ramp(table_back - 50.0, table_back, y))
}

fn table_top(x: F64, y: F64) -> F64 {
  warp = noise(x / 330.0, y / 60.0) * 7.0
  grain = noise(x / 420.0, (y + warp) / 9.0, octaves: 4)
  var top = (0.62 + grain * 0.16) * mix(0.5, 1.1, ramp(table_back - 40.0, 500.0, y))
  for pear in pears {
    (across, down) = ((x - pear.x) / pear.size, (y - pear.y) / pear.size)
    cast = length((across - 0.95) / 1.6, (down + 0.1 + across * 0.13) / 0.3)
    contact = length(across / 0.85, (down + 0.06) / 0.2)
    top *= mix(0.32, 1.0, ramp(0.7, 1.15, cast)) * mix(0.1, 1.0, ramp(0.4, 1.2, contact))
  }

  mix(top, 0.13 + grain * 0.09, ramp(table_front - 2.0, table_front + 4.0, y + grain * 2.0))
}

// A round belly and a narrow neck, melted together. Both are measured in belly radii.
fn body(across: F64, up: F64, toward: F64) -> F64 {
  from_core = length(across, toward)
  belly = length(from_core, (up - 0.9) * 1.08) - 0.98
  neck = length(from_core, up - 2.14) - 0.36
  overlap = max(0.8 - (belly - neck).abs(), 0.0)
  min(belly, neck) - overlap * overlap / 3.2
}

fn fruit(under: F64, pear: Pear, x: F64, y: F64) -> F64 {
  up = (pear.y - y) / pear.size
  straight = (x - pear.x) / pear.size - pear.lean * up * up
  if box(straight, up - 1.5, 1.15, 1.6) > 0.0 { return under }
  across = straight + noise(x / 130.0, y / 110.0) * 0.03
  bow = across - (up - 2.45) * (up - 2.45) * pear.lean * 9.0
  stalk = box(bow, up - 2.72, 0.03 + (up - 2.6) * 0.04, 0.28)
  behind = paint(under, stalk * pear.size, 0.24 - bow * 5.0)
  outline = body(across, up, 0.0) * pear.size
  if outline > 1.0 { return behind }
  russet = noise(x / 50.0, y / 60.0, octaves: 5) * 0.11
  freckles = ramp(0.6, 0.9, noise(x / 4.5, y / 4.5)) * 0.17
  paint(behind, outline, light_on_fruit(across, up) * pear.skin * (1.0 + russet - freckles))
}

fn light_on_fruit(across: F64, up: F64) -> F64 {
  // This steps in from the front until it meets the skin, and then sees which way that faces.
  var toward = 1.05
  for _ in 0..14 { toward = max(toward - body(across, up, toward), 0.0) }
  here = body(across, up, toward)
  right = body(across + 0.01, up, toward) - here
  above = body(across, up + 0.01, toward) - here
  front = body(across, up, toward + 0.01) - here
  facing = (-0.7 * right + 0.46 * above + 0.55 * front) / length(length(right, above), front)
  bounce = ramp(0.1, -0.9, facing) * 0.17
  shine = ramp(0.95, 1.0, facing) * 0.1
  (0.1 + ramp(-0.25, 1.15, facing) * 0.86 + bounce + shine) * mix(0.35, 1.0, ramp(0.0, 0.35, up))
}
