import test_tabs { BrowserTab, css, open_blank_tab, role, wait }
import ../helpers { enter, reload, stored_work, strip_slider, visit }

with test_tabs

// A strip is on the easel.
fn phone(tool: Str) -> BrowserTab {
  tab = open_blank_tab()
  tab.add_touch_screen()
  tab.resize(390, 500)
  visit(tab)
  for control in ["Take a strip", tool] { tab.click(control) }
  tab
}

// This leaves room to scroll either way, even from the last slider on the page.
fn bring_into_reach(tab: BrowserTab, slider: Str) {
  tab.hover(slider)
  tab.scroll_by(slider, 0.0, tab.bounding_box(slider).y - 390.0)
  wait(500ms)
}

// Puts a finger on a slider, `percent` of the way along.
fn touch(tab: BrowserTab, slider: Str, percent: Int) {
  box = tab.bounding_box(slider)
  tab.finger_down(slider, box.width * F64(percent) / 100.0, box.height / 2.0)
}

// Moves it to `percent` of the way along, and `drop` pixels below the slider.
fn slide(tab: BrowserTab, slider: Str, percent: Int, drop: Int = 0) {
  box = tab.bounding_box(slider)
  tab.finger_move(slider, box.width * F64(percent) / 100.0, box.height / 2.0 + F64(drop))
}

test "a swipe that begins on the time's slider scrolls the page, and leaves the time alone" {
  set_time_limit(2m)
  tab = phone("Card")
  bring_into_reach(tab, "Seconds")
  top = tab.bounding_box(css("h1")).y
  touch(tab, "Seconds", 70)
  slide(tab, "Seconds", 70, drop: each(90, -90))
  tab.finger_up()
  expect (tab.bounding_box(css("h1")).y - top).abs() > 50.0
  for _ in 0..2 {
    expect tab.texts(css(".actions button"))[2] == "Expose 4 s" and tab.value("Seconds") == "4"
    reload(tab)
  }
}

test "a tap sets a slider, and a sideways drag follows the finger" {
  set_time_limit(2m)
  tab = phone("Card")
  bring_into_reach(tab, "Seconds")
  touch(tab, "Seconds", 70)
  tab.finger_up()
  expect tab.is_visible("Expose 43 s") and tab.value("Seconds") == "43"

  wait(1s)
  touch(tab, "Seconds", 50)
  for (percent, seconds) in [(25, 15), (90, 55)] {
    slide(tab, "Seconds", percent)
    expect tab.is_visible("Expose {seconds} s")
  }

  tab.finger_up()
  expect tab.is_visible("Expose 55 s") and tab.value("Seconds") == "55"
}

// All that the page shows, which includes each slider's value, and all that it has saved.
fn everything(tab: BrowserTab) -> (Text, Text?, Text?) {
  (tab.screen(), stored_work(tab), tab.stored(:session, "dials"))
}

test "a scroll from any slider changes nothing, even for a moment, but a tap there does" {
  set_time_limit(3m)
  (tool, sliders) = each(
    ("Card", List.filled(1, "Slide the card")),
    ("Wand", ["Across", "Down"]),
    ("Hole", ["Across", "Down"]),
  )

  tab = phone(tool)
  expect tab.count(css("input[type=range]")) == sliders.size + 2
  for slider in sliders + ["Seconds", strip_slider] {
    before = everything(tab)
    for (from, to, drop) in [(70, 70, 90), (70, 70, -90), (20, 35, 90), (90, 80, -90)] {
      bring_into_reach(tab, slider)
      top = tab.bounding_box(css("h1")).y
      touch(tab, slider, from)
      expect everything(tab) == before
      slide(tab, slider, to, drop: drop)
      tab.finger_up()
      expect (tab.bounding_box(css("h1")).y - top).abs() > 50.0 and everything(tab) == before
    }

    bring_into_reach(tab, slider)
    touch(tab, slider, 70)
    tab.finger_up()
    expect everything(tab) != before
  }
}

test "a swipe that the browser doesn't take for a scroll is still no tap" {
  set_time_limit(2m)
  tab = phone("Card")
  bring_into_reach(tab, "Seconds")
  touch(tab, "Seconds", 70)
  slide(tab, "Seconds", 70, drop: 13)
  tab.finger_up()
  expect tab.is_visible("Expose 4 s") and tab.value("Seconds") == "4"
}

test "a drag that's interrupted puts the slider back, and it then answers keys and the mouse" {
  set_time_limit(2m)
  tab = phone("Card")
  bring_into_reach(tab, "Seconds")
  touch(tab, "Seconds", 50)
  slide(tab, "Seconds", 25)
  tab.cancel_touch()
  expect tab.is_visible("Expose 4 s") and tab.value("Seconds") == "4"

  tab.press_in("Seconds", "right")
  expect tab.is_visible("Expose 5 s")
  tab.click("Seconds")
  expect tab.is_visible("Expose 31 s")
}

test "five bands can be made with the arrow keys and E, without leaving the card's slider" {
  set_time_limit(2m)
  tab = enter()
  for control in ["Take a strip", "Expose 4 s"] { tab.click(control) }
  wait(1s)
  for _ in 0..40 {
    if not tab.is_focused("Slide the card") { tab.press("tab") }
  }

  for _ in 0..4 {
    // The last arrow comes while the lamp is on.
    for key in ["right", "right", "right", "right", "e", "right"] { tab.press(key) }
    wait(1s)
  }

  expect tab.is_visible("Card, covering 80% from the")
  expect tab.texts(css(".tally li")) == ["4 s", "8 s", "12 s", "16 s", "20 s"]
}

const stops = ":is(.controls, .actions) :is(button, input):enabled"

test "whichever control has the focus keeps it through an exposure, and no key moves it meanwhile" {
  set_time_limit(5m)
  tab = enter()
  tab.set_frame_rate(8)
  for control in ["Take a strip", each("Card", "Wand")] { tab.click(control) }

  // The strip's slider comes first, since the first exposure locks it for good.
  tab.press_in(strip_slider, "e")
  wait(1s)
  expect tab.is_focused(strip_slider)
  tab.press("right")
  expect tab.value(strip_slider) == "7"

  controls = tab.screen().cut_text("Time").1
  tab.focus("Expose 4 s")
  var visited = 0
  while tab.count(css("{stops}:focus")) == 1 {
    focused = tab.name_of(css(":focus"))
    for key in ["e", "right", "down", "home", "space"] { tab.press(key) }
    wait(1s)
    expect tab.count(css(":focus")) == 1 and tab.name_of(css(":focus")) == focused
    expect tab.screen().cut_text("Time").1 == controls
    visited += 1
    tab.press("tab")
  }

  expect visited == tab.count(css(stops))
}

test "a focus that's moved while the lamp is on stays where it was put" {
  set_time_limit(2m)
  tab = enter()
  tab.click("Take a strip")
  tab.press_in("Seconds", "e")
  tab.focus("How it works")
  wait(1s)
  expect tab.is_focused("How it works")

  tab.press_in("Seconds", "e")
  tab.click(css("h1"))
  wait(1s)
  expect not tab.is_focused("Seconds")
}

test "a slider that's being dragged stands still while the lamp is on" {
  set_time_limit(2m)
  tab = enter()
  tab.click("Take a strip")
  tab.hover("Slide the card")
  tab.pointer_down()
  tab.press("e")
  tab.point_at(css(".controls"), 5.0, 5.0)
  expect tab.value("Slide the card") == "10"
  tab.pointer_up()
  wait(1s)
  expect tab.value("Slide the card") == "10" and tab.texts(css(".tally li")) == ["0 s", "4 s"]
}

test "the time and the card stop at the ends of their ranges" {
  set_time_limit(2m)
  tab = enter()
  for (seconds, button) in [("1", "A second less"), ("60", "A second more")] {
    tab.type("Seconds", seconds)
    tab.click(button)
    expect tab.texts(css(".digits")) == ["{seconds} s"]
  }

  for (reach, key, percent) in [("0", "[", 0), ("20", "]", 100)] {
    tab.type("Slide the card", reach)
    tab.press(key)
    expect tab.is_visible("Card, covering {percent}% from the")
  }

  expect tab.count(role(:alert)) == 0
}
