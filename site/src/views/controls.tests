import test_tabs { BrowserTab, css, open_blank_tab, wait }

with test_tabs

// A strip is on the easel, and the slider is in the middle of the screen.
fn phone_at(tool: Str, slider: Str) -> BrowserTab {
  tab = open_blank_tab()
  tab.add_touch_screen()
  tab.resize(390, 500)
  tab.visit("/")
  wait(100ms)
  for control in ["Take a strip", tool] { tab.click(control) }
  tab.hover(slider)
  tab.scroll_by(slider, 0.0, tab.bounding_box(slider).y - 250.0)
  wait(1s)
  tab
}

// Puts a finger on a slider, `percent` of the way along.
fn touch(tab: BrowserTab, slider: Str, percent: Int) {
  box = tab.bounding_box(slider)
  tab.finger_down(slider, box.width * F64(percent) / 100.0, box.height / 2.0)
}

// Moves it to `percent` of the way along, and `drop` pixels below the slider.
fn slide(tab: BrowserTab, slider: Str, percent: Int, drop: Int = 0) {
  box = tab.bounding_box(slider)
  tab.finger_move(slider, box.width * F64(percent) / 100.0, box.height / 2.0 + F64(drop))
}

test "a swipe that begins on the time's slider scrolls the page, and leaves the time alone" {
  set_time_limit(2m)
  tab = phone_at("Card", "Seconds")
  top = tab.bounding_box(css("h1")).y
  touch(tab, "Seconds", 70)
  slide(tab, "Seconds", 70, drop: each(120, -120))
  tab.finger_up()
  expect (tab.bounding_box(css("h1")).y - top).abs() > 50.0
  for _ in 0..2 {
    expect tab.texts(css(".actions button"))[2] == "Expose 4 s" and tab.value("Seconds") == "4"
    tab.reload()
    wait(100ms)
  }
}

test "a tap sets a slider, and a sideways drag follows the finger" {
  set_time_limit(2m)
  tab = phone_at("Card", "Seconds")
  touch(tab, "Seconds", 70)
  tab.finger_up()
  expect tab.is_visible("Expose 43 s") and tab.value("Seconds") == "43"

  wait(1s)
  touch(tab, "Seconds", 50)
  for (percent, seconds) in [(25, 15), (90, 55)] {
    slide(tab, "Seconds", percent)
    expect tab.is_visible("Expose {seconds} s")
  }

  tab.finger_up()
  expect tab.is_visible("Expose 55 s") and tab.value("Seconds") == "55"
}
