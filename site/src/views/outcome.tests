import test_tabs { css, wait }
import ../helpers { develop, download_print, enter, expose, hold, open_on, print_sheet, stock }
import ../saves

with test_tabs

const recipe = "How the target was made"

test "three spoiled sheets end the attempt, and starting again brings another frame" {
  set_time_limit(2m)
  tab = enter()
  for number in 1..=3 {
    print_sheet(tab, 2, time: "0:06")
    expect tab.is_visible(recipe) == (number == 3)
    tab.click("Back to the enlarger")
  }

  expect tab.is_disabled("Take a sheet")
  tab.click("Start again")
  tab.click("Cancel")
  expect tab.texts(css(".hung")) == ["Sheet 1", "Sheet 2", "Sheet 3"]

  tab.click("Start again")
  tab.click("Load another frame")
  wait(100ms)
  expect tab.is_visible("Target print, frame 2")
  expect stock(tab) == "4 of 4 strips, 3 of 3 sheets"
  expect tab.count(css(".hung")) == 0
}

test "a match on the second sheet earns two stars, and can be saved" {
  set_time_limit(2m)
  tab = enter()
  print_sheet(tab, 2, time: "0:06")
  tab.click("Back to the enlarger")
  tab.click("f/5.6")
  print_sheet(tab, 7)
  expect tab.is_visible("You matched the target on sheet 2.")
  expect tab.texts(css(".rating")) == ["★★☆", "★★☆"]
  expect tab.texts(css(".recipe li:first-child"))
    == ["7 s at f/5.6, grade 2", "14 s at f/8, grade 2"]

  file = download_print(tab)
  expect file.name == "lighthouse.png"
  expect file.body[1..].starts_with("PNG")

  tab.click("Next negative")
  wait(100ms)
  expect tab.is_visible("Wake a flat negative")
}

test "a tab leaves the board for good when another starts again" {
  set_time_limit(2m)
  (tab, other) = (enter(), enter())
  print_sheet(tab, 2, time: "0:06")
  other.click("Start again")
  other.click("Load another frame")
  wait(100ms)
  print_sheet(other, 2, time: "0:06")
  expect other.is_visible("Back to the enlarger") and not tab.is_visible("Back to the enlarger")
}

test "someone who had matched four negatives is led to the owl, and is praised only after it" {
  set_time_limit(3m)
  tab = open_on(saves.before_round_tools)
  tab.click("Look at Sheet 1")
  expect tab.texts(css(".outcome p")) == ["You matched the target on sheet 1."]
  tab.click("Next negative")
  wait(100ms)
  expect tab.is_visible("Dodge and burn") and stock(tab) == "4 of 4 strips, 3 of 3 sheets"

  for control in ["Take a sheet", "Grade 1"] { tab.click(control) }
  hold(tab, "Hole", "Small", 75, 30)
  expose(tab, 16)
  tab.click("Card")
  expose(tab, 8)
  hold(tab, "Wand", "Medium", 30, 55)
  expose(tab, 8)
  develop(tab)
  expect tab.texts(css(".outcome p")) == [
    "You matched the target on sheet 1. That's all five negatives. You're ready for real paper.",
  ]
  expect tab.texts(css(".outcome .rating")) == ["★★★"] and not tab.is_visible("Next negative")
  expect tab.texts(css(".tally li, .center")) == ["16 s", "32 s", "8 s"]

  (plain, bath) = ("8 s at f/8, grade 1", "1:00 in the developer")
  wand = "8 s at f/8, grade 1, medium wand at 30% across and 55% down"
  hole = "16 s at f/8, grade 1, small hole at 75% across and 30% down"
  expect tab.texts(css(".recipe li")) == [hole, plain, wand, bath, plain, wand, hole, bath]
}
