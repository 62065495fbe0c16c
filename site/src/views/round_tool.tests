import test_tabs { BrowserTab, css, wait }
import ../helpers { develop, enter, expose, hold, reload }

with test_tabs

// The buttons that are pressed for the tool, and what the controls say of its place.
fn in_hand(tab: BrowserTab) -> Text {
  pressed = tab.texts(css(".controls [aria-pressed=true]"))[2..]
  "{pressed.join(", ")}: {tab.texts(css("legend"))[4]}"
}

test "each tool keeps its own place and size, through a reload and after developing" {
  set_time_limit(2m)
  tab = enter()
  tab.click("Take a strip")
  tab.type("Slide the card", "4")
  hold(tab, "Wand", "Large", 30, 55)
  hold(tab, "Hole", "Small", 100, 0)

  // The card is out of sight, so its keys leave it alone.
  tab.press("]")
  reload(tab)
  expect in_hand(tab) == "Hole, Small: At 100% across and 0% down"
  tab.click("Card")
  expect in_hand(tab) == "Card, Left: Card, covering 20% from the"

  // Nor does the card shade an exposure with another tool.
  tab.click("Wand")
  expose(tab, 3)
  develop(tab, time: "0:06")
  expect tab.texts(css(".recipe li"))[0]
    == "3 s at f/8, grade 2, large wand at 30% across and 55% down"
  expect tab.texts(css(".tally li")) == ["3 s"]

  tab.click("Back to the enlarger")
  expect in_hand(tab) == "Card, Left: Card, covering 0% from the"
  reload(tab)
  tab.click("Wand")
  expect in_hand(tab) == "Wand, Large: At 30% across and 55% down"
  tab.click("Hole")
  expect in_hand(tab) == "Hole, Small: At 100% across and 0% down"
}

test "a round tool follows a drag and the arrow keys, as far as the easel's edges" {
  set_time_limit(2m)
  tab = enter()
  tab.click(each("Wand", "Hole"))
  field = tab.bounding_box(css(".field"))

  // It's held off its center, and doesn't jump.
  tab.point_at(css(".field"), field.width * 0.55, field.height * 0.6)
  tab.pointer_down()
  tab.point_at(css(".field"), field.width * 0.35, field.height * 0.65)
  tab.pointer_up()
  tab.point_at(css(".field"), field.width * 0.9, field.height * 0.9)
  expect tab.is_visible("At 30% across and 55% down")

  rim = tab.bounding_box(css(".rim"))
  expect (rim.x + rim.width / 2.0 - field.x - field.width * 0.3).abs() < 1.0
  expect (rim.y + rim.height / 2.0 - field.y - field.height * 0.55).abs() < 1.0
  expect (rim.height - field.height * 0.4).abs() < 1.0

  // A press elsewhere brings it there.
  tab.pointer_down()
  expect tab.is_visible("At 90% across and 90% down")
  tab.point_at(css(".field"), field.width * 1.2, field.height * 1.1)
  tab.pointer_up()
  for key in ["right", "down"] { tab.press(key) }
  expect tab.is_visible("At 100% across and 100% down")
  for key in ["left", "left", "left", "right", "up", "up", "down"] { tab.press(key) }
  expect tab.is_visible("At 90% across and 95% down")
}

test "an interrupted touch puts a round tool back" {
  set_time_limit(2m)
  tab = enter()
  tab.click("Wand")
  field = tab.bounding_box(css(".field"))
  tab.finger_down(css(".field"), field.width * 0.5, field.height * 0.5)
  tab.finger_move(css(".field"), field.width * 0.5, field.height * 0.2)
  expect tab.is_visible("At 50% across and 20% down")
  tab.cancel_touch()
  expect tab.is_visible("At 50% across and 50% down")
}

test "nothing moves while the lamp is on" {
  set_time_limit(2m)
  tab = enter()
  for control in ["Take a sheet", "Hole", "Expose 4 s"] { tab.click(control) }
  expect ["Card", "Wand", "Large", "Across", "Down"].all(control => tab.is_disabled(control))
  tab.point_at(css(".field"), 20.0, 20.0)
  tab.pointer_down()
  tab.pointer_up()
  tab.press("left")
  wait(1s)
  expect in_hand(tab) == "Hole, Medium: At 50% across and 50% down"
  tab.press("left")
  expect in_hand(tab) == "Hole, Medium: At 45% across and 50% down"
}
