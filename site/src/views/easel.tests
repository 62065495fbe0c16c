import test_tabs { BrowserTab, css, wait }
import ../helpers { choose, enter, expose, gray_at, stock, strip_slider }

with test_tabs

test "the timer runs down with the settings locked, and leaves nothing to see" {
  tab = enter()
  expect tab.is_disabled("Expose 4 s")
  tab.click("Take a strip")
  expect tab.is_enabled(strip_slider) and tab.is_visible("Put it back unused")
  before = gray_at(tab, "The negative, projected on the easel", 450.0, 300.0)

  tab.click("A second more")
  tab.click("Expose 5 s")
  wait(500ms)
  expect tab.texts(css(".digits")) == ["3 s"]
  expect tab.is_disabled("f/4") and tab.is_disabled("Slide the card")

  wait(1s)
  expect tab.is_enabled("f/4")
  expect tab.is_disabled(strip_slider) and not tab.is_visible("Put it back unused")
  expect tab.count(css(".bench canvas")) == 1
  expect gray_at(tab, "The negative, projected on the easel", 450.0, 300.0) == before
}

test "the card follows a drag from each side, and stays where it's let go" {
  tab = enter()
  track = tab.bounding_box(css(".track"))
  for (side, reach) in [("Left", "6"), ("Right", "14"), ("Top", "8"), ("Bottom", "12")] {
    tab.click(side)
    tab.type("Slide the card", "0")
    tab.point_at(css(".track"), track.width * 0.5, track.height * 0.5)
    tab.pointer_down()
    tab.point_at(css(".track"), track.width * 0.3, track.height * 0.4)
    tab.pointer_up()
    tab.point_at(css(".track"), track.width * 0.9, track.height * 0.9)
    expect tab.value("Slide the card") == reach
  }
}

test "a card that's held by its middle doesn't jump, and an interrupted touch puts it back" {
  tab = enter()
  track = tab.bounding_box(css(".track"))
  tab.type("Slide the card", "10")
  tab.finger_down(css(".track"), track.width * 0.2, 50.0)
  tab.finger_move(css(".track"), track.width * 0.4, 50.0)
  expect tab.is_visible("Card, covering 70% from the")
  tab.cancel_touch()
  expect tab.value("Slide the card") == "10"
}

test "each band is labeled with all the light that it has had" {
  tab = enter()
  tab.click("Take a strip")
  tab.double_click("Expose 4 s")
  wait(1s)
  tab.type("Slide the card", "7")
  expose(tab, 3)
  expect tab.texts(css(".tally li")) == ["4 s", "7 s"]

  tab.type("Slide the card", "14")
  tab.click("Grade 5")
  expose(tab, 9)
  expect tab.texts(css(".tally li")) == ["4 s grade 2", "7 s grade 2", "7 s grade 2 9 s grade 5"]
}

test "exposures from two tabs add up on the one sheet" {
  set_time_limit(2m)
  (one, other) = (enter(), enter())
  one.click("Take a sheet")
  other.click("f/11")
  one.click("Expose 4 s")
  other.click("Expose 4 s")
  expect one.texts(css(".tally li")) == ["4 s f/8 4 s f/11"]
}

test "neither a held key nor a slow double click exposes twice" {
  tab = enter()
  tab.click("Take a sheet")
  tab.type("Seconds", "1")
  tab.click("Expose 1 s")
  wait(400ms)
  tab.click("Expose 1 s")
  wait(1s)
  expect tab.texts(css(".tally li")) == ["1 s"]

  tab.key_down("e")
  wait(1s)
  tab.key_repeat("e")
  tab.key_up("e")
  expect tab.texts(css(".tally li")) == ["2 s"]
}

test "the lamp goes out when another negative is chosen" {
  set_time_limit(2m)
  tab = enter()
  tab.click("Take a sheet")
  tab.type("Seconds", "60")
  tab.click("Expose 60 s")
  expect tab.count(css(".lit")) == 1
  choose(tab, "Three pears")
  expect tab.count(css(".lit")) == 0
  choose(tab, "Lighthouse")
  expect tab.texts(css(".tally li")) == ["60 s"]
}

test "printing goes on in a browser that can't save" {
  tab = enter()
  tab.set_storage_full(true)
  tab.click("Take a sheet")
  expose(tab, 3)
  expose(tab, 5)
  expect tab.texts(css(".tally li")) == ["8 s"]
  expect stock(tab) == "4 of 4 strips, 2 of 3 sheets"
}

test "the strip, the card and the bands are drawn where the light falls" {
  tab = enter()
  tab.set_reduced_motion(true)
  tab.click("Take a strip")
  tab.type(strip_slider, "12")
  tab.click("Right")
  tab.type("Slide the card", "5")
  expose(tab, 4)

  baseboard = tab.bounding_box(css(".track"))
  strip = tab.bounding_box(css(".easel .paper"))
  expect (strip.y - baseboard.y - baseboard.height * 0.6).abs() < 1.0
  expect (strip.height - baseboard.height * 0.3).abs() < 1.0

  edge = baseboard.x + baseboard.width * 0.75
  expect (tab.bounding_box(css(".shadow")).x - edge).abs() < 1.0
  expect (tab.bounding_boxes(css(".tally li"))[1].x - edge).abs() < 1.0
  expect tab.texts(css(".tally li")) == ["4 s", "0 s"]
  expect tab.count(css(".strip.spent")) == 1 and tab.count(css(".sheet.spent")) == 0
}

// What the controls say of the place of the card, or of the wand if that's chosen.
fn tool_place(tab: BrowserTab) -> Text { tab.texts(css("legend"))[4] }

test "the right mouse button moves neither the card nor the wand" {
  set_time_limit(2m)
  tab = enter()
  tab.click(each("Card", "Wand"))
  before = tool_place(tab)
  baseboard = tab.bounding_box(css(".window"))
  tab.point_at(css(".window"), baseboard.width * 0.9, baseboard.height * 0.2)
  tab.right_click(css(".window"))
  expect tool_place(tab) == before

  tab.pointer_down()
  expect tool_place(tab) != before
}

test "a second finger neither moves the card or the wand, nor ends the first one's drag" {
  set_time_limit(2m)
  (tool, midway, at_last) = each(
    ("Card", "Card, covering 30% from the", "Card, covering 20% from the"),
    ("Wand", "At 30% across and 50% down", "At 20% across and 50% down"),
  )

  tab = enter()
  tab.click(tool)
  baseboard = tab.bounding_box(css(".window"))
  tab.finger_down(css(".window"), baseboard.width * 0.5, baseboard.height * 0.5)
  tab.finger_move(css(".window"), baseboard.width * 0.3, baseboard.height * 0.5)
  expect tool_place(tab) == midway
  tab.finger_down(css(".window"), baseboard.width * 0.9, baseboard.height * 0.2, finger: 2)
  tab.finger_up(finger: 2)
  expect tool_place(tab) == midway
  tab.finger_move(css(".window"), baseboard.width * 0.2, baseboard.height * 0.5)
  tab.finger_up()
  expect tool_place(tab) == at_last
}
