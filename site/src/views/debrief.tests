import json
import test_tabs { BrowserTab, css, role, wait }
import ../helpers {
  choose, develop, enter, expose, gray_at, hold, look_at, places, print_sheet, store_work, verdict,
}
import ../rules/assignment { Assignment, Frame }
import ../rules/card { Card }
import ../rules/course { Course }
import ../rules/easel { Patch }
import ../rules/enlarger { Exposure, Filter, Seconds }
import ../rules/negative
import ../saves
import ../scenes/scene { Scene }
import ../sheets { Sheet, burned_lake, slightly_heavy }

with test_tabs

fn complaints(tab: BrowserTab) -> List<Text> { tab.texts(css(".blamed p")) }

fn burn_in_the_sky(tab: BrowserTab, seconds: Int, reach: Int) {
  tab.click("Bottom")
  tab.click("Raise it for a soft edge")
  tab.type("Slide the card", "{reach}")
  expose(tab, seconds)
}

test "each target can be made with the page's own controls, and is drawn by the emulsion's rule" {
  set_time_limit(5m)
  (subject, title, lens, grade, times) = each(
    (Scene.lighthouse, "Lighthouse", "f/8", 2, [14, 22, 9]),
    (Scene.woods, "Misty wood", "f/11", 4, [12, 18, 8]),
    (Scene.pears, "Three pears", "f/5.6", 0, [18, 11, 26]),
    (Scene.lake, "Mountain lake", "f/8", 3, [10, 21, 15]),
    (Scene.owl, "Owl and moon", "f/8", 1, [8, 12, 5]),
  )

  restarts = each(0..3)
  var work = Course()
  for _ in 0..restarts { saves.start_again(edit work, subject) }

  // The first frame is loaded to begin with, so the page has to swap it for a later one.
  tab = enter()
  choose(tab, title)
  store_work(tab, json.encode(work))
  wait(100ms)
  for control in ["Take a sheet", lens, "Grade {grade}"] { tab.click(control) }
  expose(tab, times[restarts])
  if subject == :lake { burn_in_the_sky(tab, times[restarts], 12) }
  if subject == :owl {
    hold(tab, "Wand", "Medium", 30, 55)
    expose(tab, times[restarts])
    hold(tab, "Hole", "Small", 75, 30)
    expose(tab, [16, 24, 10][restarts])
  }

  develop(tab)
  expect verdict(tab) == "That's a match. Frame it."
  expect tab.count(css("td", text: "The same")) == 3

  job = Assignment { scene: subject, frame: Frame.all[restarts] }
  for (x, y) in [(400, 40), (400, 240), (400, 560), (0, 599), (899, 0), (270, 330), (765, 180)] {
    patch = Patch { x, y }
    gray = 250 - job.target().tone_at(patch, negative.clearness_at(job, patch)) * 242 / 1000
    expect gray_at(tab, "Your print", F64(x), F64(y)) == gray
    expect gray_at(tab, "The target print", F64(x), F64(y)) == gray
  }
}

test "a lake whose cloud is twice as dark as the target's is no match" {
  set_time_limit(2m)
  tab = enter()
  choose(tab, "Mountain lake")
  for control in ["Take a sheet", "Grade 3"] { tab.click(control) }
  expose(tab, 11)
  burn_in_the_sky(tab, 17, 14)
  develop(tab)
  expect tab.texts(css("tbody tr"))[0] == "Highlight: Cloud 26% 13% 13 darker"
  expect verdict(tab) == "Exposure was to blame."
  expect complaints(tab)[0].contains("the highlight is 13 points darker than the target's")
}

test "twice the time is blamed on exposure, and the tones are those inside the rings" {
  set_time_limit(2m)
  tab = enter()
  print_sheet(tab, 28)
  expect verdict(tab) == "Exposure was to blame."
  expect complaints(tab)
    == ["The midtone had about 1 stop too much light. Halving the time takes off a stop."]

  // These come from the three layers' logistic curves, at clearnesses of 386, 1094 and 3466.
  expect tab.texts(css("tbody tr")) == [
    "Highlight: Tower 35% 12% 23 darker",
    "Midtone: Sky 73% 47% 26 darker",
    "Shadow: Rocks 98% 88% 10 darker",
  ]

  picture = tab.bounding_box(role(:img, "Your print"))
  rings = tab.bounding_boxes(css(".ring"))
  for i, percent in [35, 73, 98] {
    (x, y) = (rings[i].x + 8.0 - picture.x, rings[i].y + 8.0 - picture.y)
    shown = (250 - tab.color_at(role(:img, "Your print"), x, y).r) * 100 / 242

    // The film's grain differs from one pixel to the next.
    expect (shown - percent).abs() <= 3
  }
}

test "a wrong filter is blamed on contrast" {
  set_time_limit(2m)
  (grade, complaint, highlight, shadow) = each(
    (0, "Too soft by 2 grades", "darker", "paler"),
    (3, "Too hard by 1 grade,", "paler", "darker"),
  )
  tab = enter()
  tab.click("Grade {grade}")
  print_sheet(tab, 14)
  expect verdict(tab) == "Contrast was to blame."
  expect complaints(tab)[0].starts_with(complaint)
  rows = tab.texts(css("tbody tr"))
  expect rows[0].ends_with(highlight) and rows[2].ends_with(shadow)
}

test "a short bath or a long one is blamed on development" {
  set_time_limit(2m)
  (time, complaint) = each(("0:25", "Lifted too soon"), ("2:20", "Left in so long"))
  tab = enter()
  print_sheet(tab, 14, time: time)
  expect verdict(tab) == "Development was to blame."
  expect complaints(tab)[0].starts_with(complaint)
}

test "a lake that's pale all over, and paler in the sky, is told both" {
  set_time_limit(2m)
  tab = enter()
  choose(tab, "Mountain lake")
  print_sheet(tab, 8)
  expect verdict(tab) == "Exposure and contrast were to blame."
  expect complaints(tab)[0].contains("⅓ of a stop too little light")
  expect complaints(tab)[0].contains("the band from 0% to 45% of the way down is too pale")
}

test "a worst spot gets a fourth row and a ring on both pictures, and the print gets no stars" {
  set_time_limit(2m)
  (sheet, row, place) = each(
    (sheets.lighthouse_with_a_seam(), "Worst spot 59% 45% 14 darker", (3, 0)),
    (sheets.lake_with_a_seam(), "Worst spot 64% 47% 17 darker", (1, 8)),
  )

  tab = look_at([sheet])
  expect verdict(tab) == "Exposure was to blame."
  expect tab.count(css(".rating")) == 0
  expect tab.texts(css("tbody tr"))[3..] == [row]
  for (figure, picture) in [("first", "Your print"), ("last", "The target print")] {
    rings = css("figure:{figure}-child .ring")
    expect tab.texts(rings) == ["Highlight", "Midtone", "Shadow", "Worst spot"]
    expect places(tab, rings, label: picture)[3] == place
  }

  tab.click("Markings")
  expect tab.count(css(".ring")) == 0 and tab.count(css("tbody tr")) == 4
}

test "a match, a print with a plainer fault and one that's out at a spot have no worst spot" {
  set_time_limit(2m)
  seam = sheets.lighthouse_with_a_seam()
  tab = look_at([
    each(
      Sheet(:lighthouse, seam.exposures[..1]),
      sheets.straight_lake(),
      burned_lake(70, base: 11, burn: 17),
    ),
  ])
  expect tab.count(css("tbody tr")) == 3 and tab.count(css(".ring")) == 6
  expect not tab.is_visible("Worst spot")
}

test "after a short bath, the worst spot's row has the tone that's on the paper" {
  set_time_limit(2m)
  tab = look_at([Sheet { ..sheets.lighthouse_with_a_seam(), bath: 33 }])
  expect verdict(tab) == "Exposure and development were to blame."
  expect complaints(tab)[0].contains("Fully developed, the worst spot is 14 points darker")

  // At 0:33, a tone has three quarters of its strength.
  expect tab.texts(css("tbody tr"))[3] == "Worst spot 44% 45% 1 paler"
}

test "the lake's Shadow label shows whole on a phone" {
  set_time_limit(2m)
  tab = look_at([burned_lake(60)])
  tab.resize(360, 800)
  wait(100ms)
  label = tab.bounding_box(css("figure:first-child .ring span", text: "Shadow"))
  expect label.x >= tab.bounding_box(role(:img, "Your print")).x
}

fn expect_clear_labels(tab: BrowserTab, figure: Str) {
  picture = tab.bounding_box(css("{figure} canvas"))
  labels = tab.bounding_boxes(css("{figure} .ring span"))
  rings = tab.bounding_boxes(css("{figure} .ring"))
  for label in labels {
    expect picture.x <= label.x and label.x + label.width <= picture.x + picture.width
    expect picture.y <= label.y and label.y + label.height <= picture.y + picture.height
    expect (labels + rings).count(other => other.overlaps(label)) == 1
  }
}

test "no ring's label is cut off, or covers a ring or another's label, at any width" {
  set_time_limit(3m)

  // These worst spots lie in corners, along edges and next to other rings.
  (sheet, rings) = each(
    (burned_lake(60), 3),
    (sheets.timed_owl(8, 8, 16), 3),
    (sheets.lighthouse_with_a_seam(), 4),
    (slightly_heavy(:lighthouse, Card { side: :left, reach: 18, is_raised: true }), 4),
    (slightly_heavy(:woods, Card { side: :right, reach: 18 }), 4),
    (slightly_heavy(:pears, Card { side: :top, reach: 8, is_raised: true }), 4),
    (slightly_heavy(:lake, Card { side: :right, reach: 19, is_raised: true }), 4),
    (slightly_heavy(:lake, Card { side: :left, reach: 19 }), 4),
  )

  tab = look_at([sheet])
  expect tab.count(css(".ring span")) == 2 * rings
  for window_width in [1280, 640, 500, 390, 320] {
    tab.resize(window_width, 800)
    wait(100ms)
    expect_clear_labels(tab, ".pair figure:first-child")
    expect_clear_labels(tab, ".pair figure:last-child")
  }
}

test "a sheet that had only the hole isn't told about the card" {
  set_time_limit(2m)
  tab = enter()
  choose(tab, "Owl and moon")
  tab.click("Take a sheet")
  hold(tab, "Hole", "Small", 75, 30)
  expose(tab, 16)
  expect tab.texts(css(".coach"))
    == ["Nothing shows yet. Develop it now, or shade part of it and give the rest more light."]

  develop(tab)
  expect complaints(tab)[0]
    .starts_with("Hardly any light reached the midtone. Check the tool and the lens.")
}

test "a mixture of filters is judged by its nearest grade, so the closer print can fail" {
  set_time_limit(2m)
  cases: List<(List<(Seconds, Filter)>, Text, List<Text>, List<Text>)> = [
    (
      [(7, :grade_2), (7, :grade_3)],
      "Contrast was to blame.",
      ["Too hard by 1 grade"],
      ["9%", "47%", "91%"],
    ),
    ([(8, :grade_0), (6, :grade_5)], "That's a match. Frame it.", [], ["17%", "50%", "94%"]),
  ]

  (mixture, blame, openings, tones) = cases[each(0..2)]
  exposures = mixture.map(((seconds, filter)) => Exposure { aperture: :f8, filter, seconds })
  tab = look_at([Sheet(:lighthouse, exposures)])
  expect verdict(tab) == blame
  expect complaints(tab).map(said => Text(said.cut(',').0)) == openings
  expect tab.texts(css("td:nth-child(2) .percent")) == tones
}
