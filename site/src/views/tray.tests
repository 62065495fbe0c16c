import test_tabs { css, role, wait }
import ../helpers { choose, enter, expose, gray_at, soak_until }
import ../saves

with test_tabs

const wet = "The paper in the developer"

fn exposed_sheet() -> test_tabs.BrowserTab {
  tab = enter()
  tab.click("Take a sheet")
  expect tab.is_disabled("Develop")
  expose(tab, 14)
  tab
}

fn strip_in_the_tray(bath: emulsion.BathTime) -> test_tabs.BrowserTab {
  tab = enter()
  tab.set_frame_rate(8)
  tab.store(:local, "course", saves.after(saves.soaked(:strip(7), bath)))
  tab
}

test "the sheet goes in blank, and the picture comes up over a minute" {
  set_time_limit(2m)
  tab = exposed_sheet()
  tab.double_click("Develop")
  expect gray_at(tab, wet, 716.0, 556.0) == 250
  soak_until(tab, "0:20")
  expect 140 < gray_at(tab, wet, 716.0, 556.0) < 175
  soak_until(tab, "1:00")
  expect gray_at(tab, wet, 716.0, 556.0) < 70
  tab.click("Lift it out")
  expect tab.texts(css(".hung")) == ["Sheet 1"]
  expect gray_at(tab, "Sheet 1, drying", 716.0, 556.0) < 70
}

test "the clock waits through a pause, a hidden tab and another negative, and survives a reload" {
  set_time_limit(2m)
  tab = exposed_sheet()
  tab.click("Develop")
  soak_until(tab, "0:10")
  tab.click("Pause")
  wait(1m)
  expect tab.texts(role(:timer)) == ["0:10"]

  tab.click("Resume")
  tab.hide()
  wait(1m)
  tab.show()
  soak_until(tab, "0:12")

  choose(tab, "Three pears")
  wait(1m)
  choose(tab, "Lighthouse")
  tab.reload()
  wait(100ms)
  expect tab.texts(role(:timer)) == ["0:12"]
}

test "a sheet that's forgotten in two tabs is hung up once" {
  set_time_limit(12m)
  tab = exposed_sheet()
  other = enter()
  for each_tab in [tab, other] { each_tab.set_frame_rate(8) }
  tab.type("Slide the card", "16")
  tab.click("Develop")
  expect tab.value("Slide the card") == "0"
  wait(70s)
  expect tab.texts(css(".hung")) == ["Sheet 1"] and other.texts(css(".hung")) == ["Sheet 1"]
}

test "a pause holds through a second window, another negative and a reload" {
  set_time_limit(3m)
  tab = strip_in_the_tray(70)
  tab.click("Pause")
  other = enter()
  wait(1s)
  expect tab.texts(role(:timer)) == ["1:10"]

  choose(tab, "Three pears")
  choose(tab, "Lighthouse")
  wait(1s)
  tab.reload()
  wait(1s)
  expect tab.texts(role(:timer)) == ["1:10"]

  other.click("Resume")
  soak_until(tab, "1:12")
}

test "the clock waits while the lesson is open" {
  set_time_limit(2m)
  tab = strip_in_the_tray(70)
  tab.click("How it works")
  wait(2s)
  tab.click("Close")
  expect tab.texts(role(:timer)) == ["1:10"]
  soak_until(tab, "1:12")
}

test "whichever button puts the tray out of reach, its clock waits" {
  set_time_limit(5m)
  tab = strip_in_the_tray(70)
  start = tab.stored(:local, "course")
  var ways_out = 0
  for label in tab.texts(css("button:enabled:not(.controls *, .tongs *)")) {
    tab.store(:local, "course", start)
    tab.click(css("button", text: label))
    if tab.is_visible(role(:dialog)) or not tab.is_visible(role(:timer)) {
      ways_out += 1
      wait(1s)
      expect tab.stored(:local, "course") == start
    }

    tab.press("escape")
    choose(tab, "Lighthouse")
  }

  // There are three other negatives, and the lesson.
  expect ways_out >= 4
}

test "a key that's meant for Pause doesn't lift the paper out" {
  set_time_limit(2m)
  tab = strip_in_the_tray(4)
  tab.focus("Pause")
  soak_until(tab, "0:07")
  tab.press("space")
  expect tab.is_visible("Resume")
}

test "as the clock runs, the focus stays on whichever control has it" {
  set_time_limit(5m)
  tab = strip_in_the_tray(4)
  start = tab.stored(:local, "course")
  for control in ["Pause", "How it works", role(:tab, "Lighthouse"), "Seconds", "f/4", "Grade 0"] {
    tab.store(:local, "course", start)
    tab.focus(control)
    soak_until(tab, "0:07")
    expect tab.is_focused(control)
  }
}

test "the arrow keys get past a negative that has paper in the tray" {
  set_time_limit(2m)
  tab = strip_in_the_tray(20)
  tab.focus(role(:tab, "Lighthouse"))
  for (key, title) in [("right", "Misty wood"), ("left", "Lighthouse"), ("left", "Owl and moon")] {
    tab.press(key)
    wait(100ms)
    expect tab.is_focused(role(:tab, title))
  }
}

test "after Develop, Enter lifts the paper out, but not before the picture begins" {
  set_time_limit(2m)
  (control, key) = each(("Develop", "enter"), ("Seconds", "d"))
  tab = exposed_sheet()
  tab.press_in(control, key)
  soak_until(tab, "0:05")
  tab.press("enter")
  soak_until(tab, "0:12")
  tab.press("enter")
  expect tab.is_visible("0:12 in the developer")
}
