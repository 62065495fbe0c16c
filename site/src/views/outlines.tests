import test_tabs { BrowserTab, css, wait }
import ../helpers { download_print, look_at, places }
import ../model { block, parts_too }
import ../rules/card { Card }
import ../sheets { Sheet, burned_lake, shaded }

with test_tabs

// Each label has to be inside an outline of its own kind, and clear of the other markings.
fn expect_labels(tab: BrowserTab, names: Str) {
  expect tab.texts(css(".name")).join(", ") == names
  for fault in ["pale", "dark"] {
    outlined = places(tab, css(".part.too-{fault}"))
    expect places(tab, css(".name", text: "Too {fault}")).all(place => outlined.has(place))
  }

  if names.is_empty() { return }
  others = tab.bounding_boxes(css(".label, .callout, .callout span"))
  for label in tab.bounding_boxes(css(".name")) {
    expect not others.any(other => other.overlaps(label))
  }
}

fn rows(from_percent: Int, to_percent: Int) -> List<(Int, Int)> {
  block(0, 20, from_percent / 5, to_percent / 5)
}

test "the parts that are too pale or too dark are outlined and labeled, and no others" {
  set_time_limit(3m)
  nothing = List<(Int, Int)>()
  (sheet, pale, dark, names) = each(
    (burned_lake(45), nothing, rows(40, 60), "Too dark"),
    (burned_lake(50), nothing, rows(50, 55), "Too dark"),
    (burned_lake(70), rows(40, 45), nothing, "Too pale"),
    (sheets.straight_lake(), rows(0, 45), nothing, "Too pale"),
    (burned_lake(55), nothing, nothing, ""),
    (burned_lake(60), nothing, nothing, ""),
    (burned_lake(65), nothing, nothing, ""),
    (sheets.pears_with_a_dark_middle(), nothing, block(8, 12, 0, 20), "Too dark"),
    (
      sheets.lighthouse_with_dark_ends(),
      nothing,
      rows(0, 15) + rows(85, 100),
      "Too dark, Too dark",
    ),
    (burned_lake(30, burn: 5), rows(0, 25), rows(50, 65), "Too pale, Too dark"),
  )

  tab = look_at([sheet])
  expect places(tab, css(".part.too-pale")) == pale
  expect places(tab, css(".part.too-dark")) == dark
  expect tab.is_visible(css(".key.too-pale", text: "Too pale")) == not pale.is_empty()
  expect tab.is_visible(css(".key.too-dark", text: "Too dark")) == not dark.is_empty()
  for width in [1280, 390, 320] {
    tab.resize(width, 800)
    wait(100ms)
    expect_labels(tab, names)
    expect not tab.overflows_horizontally(css("html"))
  }
}

test "a band's outline runs from edge to edge, and goes with the markings" {
  set_time_limit(2m)
  tab = look_at([burned_lake(45)])
  expect places(tab, css(".part.top")) == rows(40, 45)
  expect places(tab, css(".part.bottom")) == rows(55, 60)
  expect places(tab, css(".part.left")) == block(0, 1, 8, 12)
  expect places(tab, css(".part.right")) == block(19, 20, 8, 12)

  tab.click("Markings")
  expect tab.count(css(".part")) == 0 and not tab.is_visible("Too dark")
  tab.click("Markings")
  expect tab.count(css(".part")) == 80 and tab.is_visible("Too dark")
}

test "an outline follows a corner" {
  set_time_limit(2m)
  cards = [Card {}, Card { side: :right, reach: 17 }, Card { side: :top, reach: 15 }]
  tab = look_at([shaded(:lighthouse, cards)])
  expect places(tab, css(".part.left")) == block(0, 1, 0, 20)
  expect places(tab, css(".part.right")) == block(2, 3, 0, 15) + block(19, 20, 15, 20)
  expect places(tab, css(".part.top")) == block(0, 3, 0, 1) + block(3, 20, 15, 16)
  expect places(tab, css(".part.bottom")) == block(0, 20, 19, 20)
}

test "a label moves aside when a smaller print brings another into its place" {
  set_time_limit(2m)
  tab = look_at([
    shaded(:woods, [Card { side: :top, reach: 9 }, Card { side: :bottom, reach: 10 }]),
  ])
  expect places(tab, css(".name")) == [(1, 9)]
  tab.resize(320, 800)
  wait(100ms)
  expect places(tab, css(".name")) != [(1, 9)]
  expect_labels(tab, "Too dark")
}

test "a strip gets no outlines" {
  set_time_limit(2m)
  tab = look_at([burned_lake(45)], cut: :strip(7))
  expect tab.texts(css(".tally li")) == ["18.3 s", "13.3 s"]
  expect tab.count(css(".part, .key")) == 0
}

test "the saved picture gets no outlines" {
  set_time_limit(2m)
  tab = look_at([burned_lake(45), burned_lake(60)])
  expect tab.count(css(".part")) == 80
  marked = download_print(tab)
  tab.click("Markings")
  expect download_print(tab) == marked
}

test "an outline says what to do, where another fault hides how its parts look" {
  set_time_limit(3m)
  (sheet, fault, label) = each(
    (burned_lake(60, base: 5), "dark", "Hold back"),
    (Sheet(:lake, burned_lake(60, base: 20).exposures[..1]), "pale", "Burn in"),
    (burned_lake(60, burn: 20), "dark", "Too dark"),
    (Sheet { ..burned_lake(60, burn: 20), bath: 20 }, "dark", "Hold back"),
    (burned_lake(60, burn: 20, filter: :grade_5, burn_filter: :grade_5), "dark", "Hold back"),
  )

  tab = look_at([sheet])
  expect places(tab, css(".part.too-{fault}")) == rows(0, 45)
  expect tab.texts(css(".name")) == [label] and tab.texts(css(".key")) == [label]
  tab.resize(320, 800)
  wait(100ms)
  expect not tab.overflows_horizontally(css(".name"))
}

test "a sheet that's still white is neither too pale nor too dark, and its key fits a phone" {
  set_time_limit(2m)
  tab = look_at([Sheet { ..burned_lake(30, burn: 5), bath: 6 }])
  tab.resize(320, 800)
  wait(100ms)
  expect tab.texts(css(".name")) == ["Burn in", "Hold back"]
  expect tab.texts(css(".key")) == ["Burn in", "Hold back"]
  expect not tab.overflows_horizontally(css("html"))
}

test "printed straight, the owl is outlined as too dark and the moon as too pale" {
  set_time_limit(2m)
  sheet = sheets.timed_owl(16, 0, 0)
  tab = look_at([sheet])
  (pale, dark) = (places(tab, css(".part.too-pale")), places(tab, css(".part.too-dark")))
  expect pale == parts_too(sheet, "pale") and pale.has((15, 6))
  expect dark == parts_too(sheet, "dark") and dark.has((6, 11))
  expect tab.texts(css(".blamed p")) == [
    "The midtone had about the right amount of light. Compared with the midtone, the owl had about 1 stop too much light, so hold it back more. Compared with the midtone, the moon had about 1 stop too little light, so burn it in more.",
  ]

  for width in [1280, 390, 320] {
    tab.resize(width, 800)
    wait(100ms)
    expect tab.texts(css(".name")) == ["Too pale", "Too dark"]
  }
}

test "an owl with the wand left where it starts has its rings and its table, but no outlines" {
  set_time_limit(2m)
  tab = look_at([sheets.owl_with(wand: sheets.circle(:medium, 50, 50))])
  expect tab.count(css(".part, .name, .key")) == 0 and tab.count(css(".ring")) == 6
  expect tab.texts(css("td:nth-child(2) .percent")) == ["10%", "45%", "91%"]
  expect tab.texts(css(".blamed p")) == [
    "The midtone had too little light only because a round tool lay over it. Check each tool's place and size before you change a time.",
  ]
}
