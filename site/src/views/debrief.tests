import test_tabs { BrowserTab, css, role }
import ../helpers { choose, develop, enter, expose, gray_at, print_sheet, verdict }

with test_tabs

fn complaints(tab: BrowserTab) -> List<Text> { tab.texts(css(".blamed p")) }

test "each target can be made with the page's own controls" {
  set_time_limit(2m)
  (title, lens, grade, seconds) = each(
    ("Lighthouse", "f/8", 2, 14),
    ("Misty wood", "f/11", 4, 12),
    ("Three pears", "f/5.6", 0, 18),
    ("Mountain lake", "f/8", 3, 10),
  )

  tab = enter()
  choose(tab, title)
  for control in ["Take a sheet", lens, "Grade {grade}"] { tab.click(control) }
  expose(tab, seconds)
  if title == "Mountain lake" {
    tab.click("Bottom")
    tab.click("Raise it for a soft edge")
    tab.type("Slide the card", "12")
    expose(tab, seconds)
  }

  develop(tab)
  expect verdict(tab) == "That's a match. Frame it."
  expect tab.count(css("td", text: "The same")) == 3
  for y in [40.0, 240.0, 560.0] {
    expect gray_at(tab, "Your print", 400.0, y) == gray_at(tab, "The target print", 400.0, y)
  }
}

test "twice the time is blamed on exposure, and the tones are those inside the rings" {
  set_time_limit(2m)
  tab = enter()
  print_sheet(tab, 28)
  expect verdict(tab) == "Exposure was to blame."
  expect complaints(tab)
    == ["The midtone had about 1 stop too much light. Halving the time takes off a stop."]

  // These come from the three layers' logistic curves, at clearnesses of 386, 1094 and 3466.
  expect tab.texts(css("tbody tr")) == [
    "Highlight: Tower 35% 12% 23 darker",
    "Midtone: Sky 73% 47% 26 darker",
    "Shadow: Rocks 98% 88% 10 darker",
  ]

  picture = tab.bounding_box(role(:img, "Your print"))
  rings = tab.bounding_boxes(css(".ring"))
  for i, percent in [35, 73, 98] {
    (x, y) = (rings[i].x + 8.0 - picture.x, rings[i].y + 8.0 - picture.y)
    shown = (250 - tab.color_at(role(:img, "Your print"), x, y).r) * 100 / 242

    // The film's grain differs from one pixel to the next.
    expect (shown - percent).abs() <= 3
  }
}

test "a wrong filter is blamed on contrast" {
  set_time_limit(2m)
  (grade, complaint, highlight, shadow) = each(
    (0, "Too soft by 2 grades", "darker", "paler"),
    (3, "Too hard by 1 grade,", "paler", "darker"),
  )
  tab = enter()
  tab.click("Grade {grade}")
  print_sheet(tab, 14)
  expect verdict(tab) == "Contrast was to blame."
  expect complaints(tab)[0].starts_with(complaint)
  rows = tab.texts(css("tbody tr"))
  expect rows[0].ends_with(highlight) and rows[2].ends_with(shadow)
}

test "a short bath or a long one is blamed on development" {
  set_time_limit(2m)
  (time, complaint) = each(("0:25", "Lifted too soon"), ("2:20", "Left in so long"))
  tab = enter()
  print_sheet(tab, 14, time: time)
  expect verdict(tab) == "Development was to blame."
  expect complaints(tab)[0].starts_with(complaint)
}

test "a lake that's pale all over, and paler in the sky, is told both" {
  set_time_limit(2m)
  tab = enter()
  choose(tab, "Mountain lake")
  print_sheet(tab, 8)
  expect verdict(tab) == "Exposure and contrast were to blame."
  expect complaints(tab)[0].contains("⅓ of a stop too little light")
  expect complaints(tab)[0].contains("the band from 0% to 45% of the way down is too pale")
}
