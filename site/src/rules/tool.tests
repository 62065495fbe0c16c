const small = Circle { center: Center { across: 10, down: 10 }, radius: :small }

test "a small wand passes none, half and all, and a small hole the opposite" {
  // These are percentages across and down.
  for (across, down, share) in [
    (45, 50, 0),
    (50, 50, 0),
    (55, 50, 0),
    (40, 50, 90),
    (60, 50, 90),
    (50, 65, 90),
    (0, 50, 180),
    (35, 50, 180),
    (65, 50, 180),
    (95, 50, 180),
  ] {
    patch = Patch { x: across * 9, y: down * 6 }
    expect Tool.wand(small).share_at(patch) == share
    expect Tool.hole(small).share_at(patch) == 180 - share
  }
}

test "a wand's edge changes evenly in every direction, at every size" (center: Center) {
  for (radius, rim) in [(Radius.small, 90.0), (:medium, 120.0), (:large, 150.0)] {
    for i in 0..900 * 600 by 997 {
      patch = Patch { x: i % 900, y: i / 900 }
      distance = F64(patch.x - 45 * center.across).hypot(F64(patch.y - 30 * center.down))
      passed = (0.5 + (distance - rim) / 90.0).clamp(0.0, 1.0)
      expect (F64(Tool.wand(Circle { center, radius }).share_at(patch)) - 180.0 * passed).abs()
        < 1.0
    }
  }
}
