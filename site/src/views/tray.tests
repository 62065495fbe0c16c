import test_tabs { BrowserTab, css, open_blank_tab, role, wait }
import ../helpers {
  choose, enter, expose, gray_at, open_on, reload, soak_until, stock, store_work, verdict, visit,
}
import ../saves

with test_tabs

const wet = "The paper in the developer"

fn exposed_sheet() -> BrowserTab {
  tab = enter()
  tab.click("Take a sheet")
  expect tab.is_disabled("Develop")
  expose(tab, 14)
  tab
}

fn strip_in_the_tray(bath: emulsion.BathTime) -> BrowserTab {
  tab = open_on(saves.after(saves.soaked(:strip(7), bath)))
  tab.set_frame_rate(8)
  tab
}

// Puts the tray's clock back to where the saved work has it.
fn wind_back(tab: BrowserTab) {
  for key in tab.stored_keys(:local) {
    if key.starts_with("tray/") { tab.store(:local, key, none) }
  }
}

fn all_saved(tab: BrowserTab) -> List<Text?> {
  tab.stored_keys(:local).map(key => tab.stored(:local, key))
}

test "the sheet goes in blank, and the picture comes up over a minute" {
  set_time_limit(2m)
  tab = exposed_sheet()
  tab.double_click("Develop")
  expect gray_at(tab, wet, 716.0, 556.0) == 250
  soak_until(tab, "0:20")
  expect 140 < gray_at(tab, wet, 716.0, 556.0) < 175
  soak_until(tab, "1:00")
  expect gray_at(tab, wet, 716.0, 556.0) < 70
  tab.click("Lift it out")
  expect tab.texts(css(".hung")) == ["Sheet 1"]
  expect gray_at(tab, "Sheet 1, drying", 716.0, 556.0) < 70
}

test "the clock waits through a pause, a hidden tab and another negative, and survives a reload" {
  set_time_limit(2m)
  tab = exposed_sheet()
  tab.click("Develop")
  soak_until(tab, "0:10")
  tab.click("Pause")
  wait(1m)
  expect tab.texts(role(:timer)) == ["0:10"]

  tab.click("Resume")
  tab.hide()
  wait(1m)
  tab.show()
  soak_until(tab, "0:12")

  choose(tab, "Three pears")
  wait(1m)
  choose(tab, "Lighthouse")
  reload(tab)
  expect tab.texts(role(:timer)) == ["0:12"]
}

test "a sheet that's forgotten in two tabs is hung up once" {
  set_time_limit(12m)
  tab = exposed_sheet()
  other = enter()
  for each_tab in [tab, other] { each_tab.set_frame_rate(8) }
  tab.type("Slide the card", "16")
  tab.click("Develop")
  expect tab.value("Slide the card") == "0"
  wait(70s)
  expect tab.texts(css(".hung")) == ["Sheet 1"] and other.texts(css(".hung")) == ["Sheet 1"]
}

test "a sheet that was lifted out at 4:00 stays on the line through a reload and the next step" {
  set_time_limit(3m)
  tab = open_on(saves.after(saves.soaked(:sheet, 238)))
  wait(1s)
  expect tab.is_visible("4:00 in the developer")
  reload(tab)
  expect tab.texts(css(".hung")) == ["Sheet 1"]

  (clicks, hung, paper) = each(
    (List.filled(1, "Take a sheet"), 1, "4 of 4 strips, 1 of 3 sheets"),
    (["Start again", "Load another frame"], 0, "4 of 4 strips, 3 of 3 sheets"),
  )

  for control in clicks { tab.click(control) }
  reload(tab)
  expect tab.count(css(".hung")) == hung and stock(tab) == paper
}

test "a clock that's left over from lost work gives a new sheet none of its time" {
  set_time_limit(2m)
  tab = strip_in_the_tray(70)
  soak_until(tab, "1:12")
  store_work(tab, none)
  tab.click("Take a sheet")
  expose(tab, 14)
  tab.click("Develop")
  expect tab.texts(role(:timer)) == ["0:00"]
}

test "the clock runs, and keeps its time, in a browser that can't save" {
  set_time_limit(3m)
  tab = enter()
  tab.set_frame_rate(8)
  tab.set_storage_full(true)
  tab.click("Take a sheet")
  expose(tab, 14)
  tab.click("Develop")
  soak_until(tab, "0:10")
  tab.hide()
  tab.show()
  choose(tab, "Three pears")
  tab.click("Take a strip")
  choose(tab, "Lighthouse")
  tab.click("Lift it out")
  expect tab.is_visible("0:10 in the developer")
}

test "a pause holds through a second window, another negative and a reload" {
  set_time_limit(3m)
  tab = strip_in_the_tray(70)
  tab.click("Pause")
  other = enter()
  wait(1s)
  expect tab.texts(role(:timer)) == ["1:10"]

  choose(tab, "Three pears")
  choose(tab, "Lighthouse")
  wait(1s)
  reload(tab)
  wait(1s)
  expect tab.texts(role(:timer)) == ["1:10"]

  other.click("Resume")
  soak_until(tab, "1:12")
}

test "the clock waits while the lesson is open" {
  set_time_limit(2m)
  tab = strip_in_the_tray(70)
  tab.click("How it works")
  wait(2s)
  tab.click("Close")
  expect tab.texts(role(:timer)) == ["1:10"]
  soak_until(tab, "1:12")
}

test "whichever button puts the tray out of reach, its clock waits" {
  set_time_limit(5m)
  tab = strip_in_the_tray(70)
  var ways_out = 0
  for label in tab.texts(css("button:enabled:not(.controls *, .tongs *)")) {
    wind_back(tab)
    start = all_saved(tab)
    tab.click(css("button", text: label))
    if tab.is_visible(role(:dialog)) or not tab.is_visible(role(:timer)) {
      ways_out += 1
      wait(1s)
      expect all_saved(tab) == start
    }

    tab.press("escape")
    choose(tab, "Lighthouse")
  }

  // There are four other negatives, and the lesson.
  expect ways_out == 5
}

test "a key that's meant for Pause doesn't lift the paper out" {
  set_time_limit(2m)
  tab = strip_in_the_tray(4)
  tab.focus("Pause")
  soak_until(tab, "0:07")
  tab.press("space")
  expect tab.is_visible("Resume")
}

test "as the clock runs, the focus stays on whichever control has it" {
  set_time_limit(5m)
  tab = strip_in_the_tray(4)
  for control in ["Pause", "How it works", role(:tab, "Lighthouse"), "Seconds", "f/4", "Grade 0"] {
    wind_back(tab)
    tab.focus(control)
    soak_until(tab, "0:07")
    expect tab.is_focused(control)
  }
}

test "the arrow keys get past a negative that has paper in the tray" {
  set_time_limit(2m)
  tab = strip_in_the_tray(20)
  tab.focus(role(:tab, "Lighthouse"))
  for (key, title) in [("right", "Misty wood"), ("left", "Lighthouse"), ("left", "Owl and moon")] {
    tab.press(key)
    wait(100ms)
    expect tab.is_focused(role(:tab, title))
  }
}

test "after Develop, Enter lifts the paper out, but not before the picture begins" {
  set_time_limit(2m)
  (control, key) = each(("Develop", "enter"), ("Seconds", "d"))
  tab = exposed_sheet()
  tab.press_in(control, key)
  soak_until(tab, "0:05")
  tab.press("enter")
  soak_until(tab, "0:12")
  tab.press("enter")
  expect tab.is_visible("0:12 in the developer")
}

test "a sheet that was lifted out at 4:00 can be printed again, and the new one's clock is at 0:00" {
  set_time_limit(6m)
  tab = exposed_sheet()
  tab.set_frame_rate(8)
  tab.click("Develop")
  wait(70s)
  expect tab.is_visible("4:00 in the developer")
  expect verdict(tab) == "Development was to blame."

  tab.click("Print again")
  expect stock(tab) == "4 of 4 strips, 1 of 3 sheets"
  expect tab.texts(css(".tally li")) == ["14 s"] and tab.texts(css(".hung")) == ["Sheet 1"]
  wait(1s)
  tab.click("Develop")
  expect tab.texts(role(:timer)) == ["0:00"]
  soak_until(tab, "0:01")
}

// The saved work has the first sheet in the tray at 0:23, and its clock has this count.
fn open_with_clock(count: Str) -> BrowserTab {
  tab = open_blank_tab()
  store_work(tab, saves.after(saves.soaked(:sheet, 23)))
  tab.store(:local, "tray/lighthouse/1/0", count)
  visit(tab)
  tab
}

test "a clock that's ahead of the saved work runs on from its own time" {
  set_time_limit(2m)
  tab = open_with_clock("67")
  expect tab.texts(role(:timer)) == ["1:07"]
  soak_until(tab, "1:10")
  expect tab.stored(:local, "tray/lighthouse/1/0") == some("70")
  tab.click("Lift it out")
  expect verdict(tab) == "That's a match. Frame it."
  expect tab.texts(css(".outcome .rating")) == ["★★★"]
}

test "a clock that was saved past 4:00 has its sheet on the line" {
  set_time_limit(2m)
  tab = open_with_clock("241")
  tab.click("Look at Sheet 1")
  expect tab.is_visible("4:00 in the developer")
}
