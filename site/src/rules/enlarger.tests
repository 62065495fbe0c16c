const center = Patch { x: 450, y: 300 }

test "closing the lens one stop takes twice the time" (filter: Filter, layer: Layer) {
  stop = each(0..5)
  wide = Exposure { aperture: Aperture.all[stop], filter, seconds: 7 }
  narrow = Exposure { aperture: Aperture.all[stop + 1], filter, seconds: 14 }
  expect wide.light_at(center, layer) == narrow.light_at(center, layer)
}

test "three seconds and then five are the same as eight" (
  base: Exposure,
  patch: Patch,
  layer: Layer,
) {
  parts = [Exposure { ..base, seconds: 3 }, Exposure { ..base, seconds: 5 }]
  expect total_light(parts, patch, layer) == Exposure { ..base, seconds: 8 }.light_at(patch, layer)
}
