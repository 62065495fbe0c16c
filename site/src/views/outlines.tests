import test_tabs { BrowserTab, css, role, wait }
import ../helpers { choose, download_print, enter }
import ../rules/card { Card }
import ../rules/paper { Cut }
import ../rules/session { Step }
import ../saves
import ../sheets { Sheet, block, burned_lake, shaded }
import ./brief

with test_tabs

// Hangs these on the line, as saved work, and looks at the first. They're all of one scene.
fn look_at(made: [Sheet], cut: Cut = :sheet) -> BrowserTab {
  subject = made[0].job.scene
  var steps = List<Step>()
  for sheet in made {
    steps.push(:take_out(cut))
    for exposure in sheet.exposures { steps.push(:expose(exposure)) }
    steps.extend([Step.dip, :soak_until(60), :lift])
  }

  tab = enter()
  choose(tab, brief.title(subject))
  tab.store(:local, "course", saves.after(steps, subject))
  tab.click(if cut is :sheet { "Look at Sheet 1" } else { "Look at Strip 1" })
  wait(1s)
  tab
}

// The column and the row of the print's twentieth in which each of these has its middle.
fn places(tab: BrowserTab, target: Str) -> List<(Int, Int)> {
  if tab.count(target) == 0 { return [] }
  picture = tab.bounding_box(role(:img, "Your print"))
  tab.bounding_boxes(target).map(box => {
    column = (box.x + box.width / 2.0 - picture.x) * 20.0 / picture.width
    row = (box.y + box.height / 2.0 - picture.y) * 20.0 / picture.height
    (column.floor().to_int_clamped(), row.floor().to_int_clamped())
  })
}

// Each label has to be inside an outline of its own kind, and clear of the other markings.
fn expect_labels(tab: BrowserTab, names: Str) {
  expect tab.texts(css(".name")).join(", ") == names
  for fault in ["pale", "dark"] {
    outlined = places(tab, css(".part.too-{fault}"))
    expect places(tab, css(".name", text: "Too {fault}")).all(place => outlined.has(place))
  }

  if names.is_empty() { return }
  others = tab.bounding_boxes(css(".label, .ring, .ring span"))
  for label in tab.bounding_boxes(css(".name")) {
    expect not others.any(other => other.overlaps(label))
  }
}

fn rows(from_percent: Int, to_percent: Int) -> List<(Int, Int)> {
  block(0, 20, from_percent / 5, to_percent / 5)
}

test "the parts that are too pale or too dark are outlined and labeled, and no others" {
  set_time_limit(3m)
  nothing = List<(Int, Int)>()
  (sheet, pale, dark, names) = each(
    (burned_lake(45), nothing, rows(40, 60), "Too dark"),
    (burned_lake(50), nothing, rows(50, 55), "Too dark"),
    (burned_lake(70), rows(40, 45), nothing, "Too pale"),
    (sheets.straight_lake(), rows(0, 45), nothing, "Too pale"),
    (burned_lake(55), nothing, nothing, ""),
    (burned_lake(60), nothing, nothing, ""),
    (burned_lake(65), nothing, nothing, ""),
    (sheets.pears_with_a_dark_middle(), nothing, block(8, 12, 0, 20), "Too dark"),
    (
      sheets.lighthouse_with_dark_ends(),
      nothing,
      rows(0, 15) + rows(85, 100),
      "Too dark, Too dark",
    ),
    (burned_lake(30, seconds: 5), rows(0, 25), rows(50, 65), "Too pale, Too dark"),
  )

  tab = look_at([sheet])
  expect places(tab, css(".part.too-pale")) == pale
  expect places(tab, css(".part.too-dark")) == dark
  expect tab.is_visible(css(".key.too-pale", text: "Too pale")) == not pale.is_empty()
  expect tab.is_visible(css(".key.too-dark", text: "Too dark")) == not dark.is_empty()
  for width in [1280, 390, 320] {
    tab.resize(width, 800)
    wait(100ms)
    expect_labels(tab, names)
    expect not tab.overflows_horizontally(css("html"))
  }
}

test "a band's outline runs from edge to edge, and goes with the markings" {
  set_time_limit(2m)
  tab = look_at([burned_lake(45)])
  expect places(tab, css(".part.top")) == rows(40, 45)
  expect places(tab, css(".part.bottom")) == rows(55, 60)
  expect places(tab, css(".part.left")) == block(0, 1, 8, 12)
  expect places(tab, css(".part.right")) == block(19, 20, 8, 12)

  tab.click("Markings")
  expect tab.count(css(".part")) == 0 and not tab.is_visible("Too dark")
  tab.click("Markings")
  expect tab.count(css(".part")) == 80 and tab.is_visible("Too dark")
}

test "an outline follows a corner" {
  set_time_limit(2m)
  cards = [Card {}, Card { side: :right, reach: 17 }, Card { side: :top, reach: 15 }]
  tab = look_at([shaded(:lighthouse, cards)])
  expect places(tab, css(".part.left")) == block(0, 1, 0, 20)
  expect places(tab, css(".part.right")) == block(2, 3, 0, 15) + block(19, 20, 15, 20)
  expect places(tab, css(".part.top")) == block(0, 3, 0, 1) + block(3, 20, 15, 16)
  expect places(tab, css(".part.bottom")) == block(0, 20, 19, 20)
}

test "a label moves aside when a smaller print brings another into its place" {
  set_time_limit(2m)
  tab = look_at([
    shaded(:woods, [Card { side: :top, reach: 9 }, Card { side: :bottom, reach: 10 }]),
  ])
  expect places(tab, css(".name")) == [(1, 9)]
  tab.resize(320, 800)
  wait(100ms)
  expect places(tab, css(".name")) != [(1, 9)]
  expect_labels(tab, "Too dark")
}

test "a strip gets no outlines" {
  set_time_limit(2m)
  tab = look_at([burned_lake(45)], cut: :strip(7))
  expect tab.texts(css(".tally li")) == ["18.3 s", "13.3 s"]
  expect tab.count(css(".part, .key")) == 0
}

test "the saved picture gets no outlines" {
  set_time_limit(2m)
  tab = look_at([burned_lake(45), burned_lake(60)])
  expect tab.count(css(".part")) == 80
  marked = download_print(tab)
  tab.click("Markings")
  expect download_print(tab) == marked
}
