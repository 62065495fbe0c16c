import test_tabs { css, wait }
import ../helpers { develop, enter, expose, gray_at, open_on, stock, strip_slider }
import ../saves

with test_tabs

test "a test strip's bands bracket the target, and are written down" {
  set_time_limit(2m)
  tab = enter()
  tab.click("Take a strip")
  tab.type(strip_slider, "2")
  for reach in [0, 7, 14] {
    tab.type("Slide the card", "{reach}")
    expose(tab, 7)
  }

  develop(tab, time: "1:05")
  expect tab.texts(css(".tally li")) == ["7 s", "14 s", "21 s"]
  expect gray_at(tab, "Your print", 150.0, 60.0)
    > gray_at(tab, "The target print", 150.0, 60.0) + 20
  expect gray_at(tab, "Your print", 474.0, 128.0) == gray_at(tab, "The target print", 474.0, 128.0)
  expect gray_at(tab, "Your print", 680.0, 20.0)
    < gray_at(tab, "The target print", 680.0, 20.0) - 20
  expect tab.texts(css(".recipe li")) == [
    "7 s at f/8, grade 2",
    "7 s at f/8, grade 2, card over the left 35%",
    "7 s at f/8, grade 2, card over the left 70%",
    "1:05 in the developer",
  ]

  tab.click("Markings")
  expect tab.count(css(".tally li")) == 0
  tab.click("Back to the enlarger")
  expect stock(tab) == "3 of 4 strips, 3 of 3 sheets"
  tab.click("Look at Strip 1")
  expect tab.is_visible("Strip 1, with the lights on")
}

test "the zoom buttons don't hide the target's shadow" {
  set_time_limit(2m)
  tab = open_on(saves.after(saves.hung(:sheet)))
  tab.click("Look at Sheet 1")
  shadow = tab.bounding_boxes(css("figure:last-child .ring"))[2]
  expect not tab.bounding_box("Zoom in").overlaps(shadow)
}

test "no button lies over either picture, at any width" {
  set_time_limit(2m)
  (cut, name) = each((paper.Cut.sheet, "Sheet 1"), (paper.Cut.strip(7), "Strip 1"))
  tab = open_on(saves.after(saves.hung(cut)))
  tab.click("Look at {name}")
  for width in [320, 390, 500, 640, 800, 1280, 1920] {
    tab.resize(width, 800)
    wait(100ms)
    buttons = tab.bounding_boxes(css("button"))
    for picture in tab.bounding_boxes(css(".pair canvas")) {
      expect not buttons.any(button => button.overlaps(picture))
    }
  }

  // They can still be reached, and zoom both pictures.
  before = tab.bounding_boxes(css(".pair canvas"))
  tab.click("Zoom in")
  wait(1s)
  for i, picture in tab.bounding_boxes(css(".pair canvas")) {
    expect (picture.width - 2.0 * before[i].width).abs() < 1.0
  }
}
