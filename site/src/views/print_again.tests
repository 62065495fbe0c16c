import json
import test_tabs { BrowserTab, css, wait }
import ../helpers {
  develop, expose, gray_at, look_at, reload, stock, store_work, stored_work, verdict,
}
import ../rules/course { Course }
import ../rules/paper_box { Step }
import ../saves { exposed, hung, soaked }
import ../sheets { Sheet, straight_lighthouse }

with test_tabs

const light = "Light for the new sheet"
const matched = "That's a match. Frame it."

fn print_with(tab: BrowserTab, choice: Str) {
  tab.type(light, choice)
  tab.click("Print again")
}

fn what_you_did(tab: BrowserTab) -> List<Text> { tab.texts(css("[aria-label='What you did'] li")) }

fn easel_labels(tab: BrowserTab) -> List<Text> { tab.texts(css(".easel :is(.tally li, .center)")) }

// What's saved if these steps have been taken since a lighthouse of 9 s was hung.
fn work_after(steps: [Step]) -> Text { saves.after(straight_lighthouse(9).steps() + steps) }

test "an owl that had a stop too much is a match at a stop less" {
  set_time_limit(3m)
  tab = look_at([sheets.timed_owl(16, 16, 32)])
  expect tab.has_text(css(".blamed p"), "The midtone had about 1 stop too much light.")
  print_with(tab, "1 stop less")
  expect easel_labels(tab) == ["16 s", "8 s", "32 s"] and tab.count(css(".lit")) == 0
  expect stock(tab) == "4 of 4 strips, 1 of 3 sheets"

  develop(tab)
  expect tab.is_visible("Sheet 2, with the lights on") and verdict(tab) == matched
  expect tab.texts(css(".outcome .rating")) == ["★★☆"]
  expect what_you_did(tab) == [
    "8 s at f/8, grade 1",
    "8 s at f/8, grade 1, medium wand at 30% across and 55% down",
    "16 s at f/8, grade 1, small hole at 75% across and 30% down",
    "1:00 in the developer",
  ]
}

test "a sheet that was lifted too soon can be printed again, and itself stays as it was" {
  set_time_limit(3m)
  weak = Sheet { ..straight_lighthouse(14), bath: 30 }
  tab = look_at([weak])
  expect verdict(tab) == "Development was to blame."
  tab.click("Print again")
  develop(tab)
  expect verdict(tab) == matched
  for (x, y) in [(0.0, 599.0), (593.0, 208.0), (474.0, 188.0), (716.0, 556.0)] {
    expect gray_at(tab, "Your print", x, y) == gray_at(tab, "The target print", x, y)
  }

  // It's the very print that the target is drawn from, so every other pixel is the same too.
  work = json.decode<Course>(stored_work(tab) else panic("nothing was saved"))
  expect work.attempt(:lighthouse).box.prints == [weak.print(), weak.job.target()]

  tab.click("Look at Sheet 1")
  expect verdict(tab) == "Development was to blame."
  expect what_you_did(tab) == ["14 s at f/8, grade 2", "0:30 in the developer"]
}

test "the choice starts at the same light whenever a sheet is opened" {
  set_time_limit(3m)
  tab = look_at([straight_lighthouse(9)])
  expect tab.has_text(css(".blamed p"), "about ⅔ of a stop too little light")
  expect tab.texts(css(".again option")) == [
    "1 stop less", "⅔ stop less", "⅓ stop less", "Same light", "⅓ stop more", "⅔ stop more",
    "1 stop more",
  ]

  print_with(tab, "⅔ stop more")
  develop(tab)
  expect verdict(tab) == matched and tab.value(light) == "same"
  tab.type(light, "1 stop less")
  tab.click("Look at Sheet 1")
  expect tab.value(light) == "same"

  // It's the sheet on the board that's repeated, and not the latest.
  tab.click("Print again")
  expect easel_labels(tab) == ["9 s"]
}

test "the controls stay as they were, and the new sheet can be given more light" {
  set_time_limit(3m)
  tab = look_at([sheets.straight_lake()])
  for control in ["Back to the enlarger", "f/16", "Grade 0", "Wand"] { tab.click(control) }
  tab.type("Seconds", "3")
  for control in ["Look at Sheet 1", "Print again"] { tab.click(control) }
  for _ in 0..2 {
    expect tab.texts(css(".controls [aria-pressed=true]")) == ["16", "0", "Wand", "Medium"]
    expect tab.value("Seconds") == "3" and easel_labels(tab) == ["10 s"]
    reload(tab)
  }

  for control in ["f/8", "Grade 3", "Card", "Bottom", "Raise it for a soft edge"] {
    tab.click(control)
  }

  tab.type("Slide the card", "12")
  expose(tab, 10)
  develop(tab)
  expect verdict(tab) == matched and tab.texts(css(".outcome .rating")) == ["★★☆"]
}

test "a blank strip on the easel goes back in the box" {
  set_time_limit(2m)
  tab = look_at([straight_lighthouse(9)])
  for control in ["Back to the enlarger", "Take a strip", "Look at Sheet 1", "Print again"] {
    tab.click(control)
  }

  expect easel_labels(tab) == ["9 s"] and stock(tab) == "4 of 4 strips, 1 of 3 sheets"
}

test "the button is off, and says why, while it would cost work or there's no sheet for it" {
  set_time_limit(3m)
  cases: List<(List<Step>, Text)> = [
    (
      exposed(:strip(7)),
      "The paper on the easel has been exposed, so it can't go back in the box. Develop it first.",
    ),
    (soaked(:sheet, 10), "There's paper in the developer. Lift it out first."),
    (hung(:sheet) + hung(:sheet), "There are no sheets left in the box."),
  ]

  (steps, reason) = cases[each(0..3)]
  tab = look_at([straight_lighthouse(9)])
  store_work(tab, work_after(steps))
  expect tab.is_disabled("Print again") and tab.texts(css(".again p")) == [reason]
}

test "a tab that missed another's exposure only catches up, and spoils nothing" {
  set_time_limit(2m)
  tab = look_at([straight_lighthouse(9)])
  store_work(tab, work_after([:take_out(:strip(7))]))
  newest = work_after(exposed(:strip(7)))
  store_work(tab, newest, is_heard: false)
  tab.click("Print again")
  expect stored_work(tab) == some(newest) and tab.is_disabled("Print again")
}

test "two tabs that both print again use one sheet between them" {
  set_time_limit(2m)
  tab = look_at([straight_lighthouse(9)])
  first = work_after([:print_again(0, :stop_more)])
  store_work(tab, first, is_heard: false)
  print_with(tab, "1 stop less")
  tab.click("Back to the enlarger")
  expect easel_labels(tab) == ["18 s"] and stock(tab) == "4 of 4 strips, 1 of 3 sheets"
}

test "a strip can't be printed again" {
  set_time_limit(2m)
  tab = look_at([straight_lighthouse(9)])
  store_work(tab, work_after(hung(:strip(7))))
  expect tab.is_visible("Print again") and tab.is_visible(light)
  tab.click("Look at Strip 1")
  expect not tab.is_visible("Print again") and not tab.is_visible(light)
}

test "printing again works by keyboard on a phone, and brings the easel into view" {
  set_time_limit(2m)
  tab = look_at([straight_lighthouse(9)])
  tab.resize(390, 700)
  expect not tab.overflows_horizontally(css("html"))
  (choice, button) = (tab.bounding_box(light), tab.bounding_box("Print again"))
  expect 0.0 <= choice.x and choice.x + choice.width <= button.x <= 390.0 - button.width

  for _ in 0..10 {
    if not tab.is_focused(light) { tab.press("tab") }
  }

  for key in ["down", "down", "tab", "enter"] { tab.press(key) }
  wait(1s)
  easel = tab.bounding_box(css(".easel"))
  expect easel_labels(tab) == ["14 s"] and 0.0 <= easel.y <= 700.0 - easel.height
  expect tab.is_focused(css(".bench"))
  tab.press("d")
  expect tab.is_visible("Lift it out")
}

fn middle_of(tab: BrowserTab, target: Str) -> F64 {
  box = tab.bounding_box(target)
  box.y + box.height / 2.0
}

test "the second half of a double click does nothing to the new sheet or the controls" {
  set_time_limit(3m)
  beneath = each("Seconds", "Develop", css(".easel"))
  tab = look_at([straight_lighthouse(9)])
  tab.resize(390, 800)
  before = stored_work(tab)

  // A trial finds where that will be, so that the button can be scrolled to the same place.
  tab.press_in("Print again", "enter")
  wait(1s)
  place = middle_of(tab, beneath)
  store_work(tab, before)
  tab.click("Look at Sheet 1")
  tab.focus("Print again")
  wait(1s)
  tab.scroll_by("Print again", 0.0, middle_of(tab, "Print again") - place)
  wait(1s)
  tab.double_click("Print again")
  wait(1s)
  expect (middle_of(tab, beneath) - place).abs() < 5.0
  expect easel_labels(tab) == ["9 s"] and tab.stored(:session, "dials") is none

  // A later press counts.
  tab.click(css(".easel"))
  expect tab.value("Slide the card") == "10"
}
