import test_tabs { css, wait }
import ../helpers { download_print, enter, print_sheet, stock }

with test_tabs

const recipe = "How the target was made"

test "three spoiled sheets end the attempt, and starting again brings another frame" {
  set_time_limit(2m)
  tab = enter()
  for number in 1..=3 {
    print_sheet(tab, 2, time: "0:06")
    expect tab.is_visible(recipe) == (number == 3)
    tab.click("Back to the enlarger")
  }

  expect tab.is_disabled("Take a sheet")
  tab.click("Start again")
  tab.click("Cancel")
  expect tab.texts(css(".hung")) == ["Sheet 1", "Sheet 2", "Sheet 3"]

  tab.click("Start again")
  tab.click("Load another frame")
  wait(100ms)
  expect tab.is_visible("Target print, frame 2")
  expect stock(tab) == "4 of 4 strips, 3 of 3 sheets"
  expect tab.count(css(".hung")) == 0
}

test "a match on the second sheet earns two stars, and can be saved" {
  set_time_limit(2m)
  tab = enter()
  print_sheet(tab, 2, time: "0:06")
  tab.click("Back to the enlarger")
  tab.click("f/5.6")
  print_sheet(tab, 7)
  expect tab.is_visible("You matched the target on sheet 2.")
  expect tab.texts(css(".rating")) == ["★★☆", "★★☆"]
  expect tab.texts(css(".recipe li:first-child"))
    == ["7 s at f/5.6, grade 2", "14 s at f/8, grade 2"]

  file = download_print(tab)
  expect file.name == "lighthouse.png"
  expect file.body[1..].starts_with("PNG")

  tab.click("Next negative")
  wait(100ms)
  expect tab.is_visible("Wake a flat negative")
}

test "a tab leaves the board for good when another starts again" {
  set_time_limit(2m)
  (tab, other) = (enter(), enter())
  print_sheet(tab, 2, time: "0:06")
  other.click("Start again")
  other.click("Load another frame")
  wait(100ms)
  print_sheet(other, 2, time: "0:06")
  expect other.is_visible("Back to the enlarger") and not tab.is_visible("Back to the enlarger")
}
