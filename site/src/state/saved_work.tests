import json
import test_tabs { BrowserTab, css, open_tab, role, wait }
import ../helpers { choose, enter, open_on, reload, soak_until, store_work, stored_work }
import ../rules/paper
import ../saves { exposed, hung, soaked }
import ../views/brief

with test_tabs

test "a tab that slept with a strip in the tray doesn't give its time to the next sheet" {
  set_time_limit(2m)
  strip = soaked(:strip(7), 150)
  tab = open_on(saves.after(strip))
  tab.hide()
  store_work(tab, saves.after(strip + [Step.lift] + soaked(:sheet, 10)), is_heard: false)
  wait(1s)
  tab.show()
  wait(100ms)
  expect tab.texts(role(:timer)) == ["0:10"]
}

test "in a tab that's behind, a click only brings the page up to date" {
  set_time_limit(2m)
  strip = paper.Cut.strip(7)
  blank: List<Step> = [:take_out(strip)]
  cases: List<(List<Step>, List<Step>, List<Text>)> = [
    (blank, exposed(strip), ["Expose 4 s"]),
    (blank, hung(strip) + blank, ["Expose 4 s"]),
    (exposed(strip), soaked(strip, 10) + [Step.pause], ["Expose 4 s"]),
    (blank, [:take_out(:sheet)], ["Put it back unused"]),
    (exposed(strip), hung(strip) + blank, ["Develop"]),
    (soaked(strip, 60), hung(strip) + soaked(strip, 10), ["Lift it out"]),
    (hung(strip), hung(strip) + hung(:sheet), ["Start again", "Load another frame"]),
  ]

  (shown, newest, clicks) = cases[each(0..7)]
  tab = open_on(saves.after(shown))
  before = tab.screen()
  store_work(tab, saves.after(newest), is_heard: false)
  for control in clicks { tab.click(control) }
  expect stored_work(tab) == some(saves.after(newest))
  expect tab.screen() != before and tab.count(css(".lit, .board")) == 0

  // The controls would be locked if the timer were running.
  expect tab.is_enabled("f/4")
}

// A browser has no lock on its storage, so a window can save without having heard of another's
// latest save. Two browsers stand for two such windows. The first shows the Lighthouse.
fn windows_apart(work: Course, title: Str) -> (BrowserTab, BrowserTab) {
  (tray, other) = (open_tab("/", browser: "apart"), enter())
  choose(other, title)
  for tab in [tray, other] {
    tab.set_frame_rate(8)
    store_work(tab, json.encode(work))
  }

  (tray, other)
}

// All that the tray's window has saved since `work` lands on top of what the other has.
fn land_saves(work: Course, tray: BrowserTab, other: BrowserTab) {
  for key in tray.stored_keys(:local) {
    text = tray.stored(:local, key)
    if text != some(json.encode(work)) { other.store(:local, key, text) }
  }

  tray.close()
  reload(other)
}

test "an exposure stays on the paper, though another window's tray ticks at that moment" {
  set_time_limit(2m)
  var work = Course()
  saves.perform_all(edit work, :lighthouse, soaked(:sheet, 20))
  saves.perform_all(edit work, :woods, exposed(:sheet))
  (tray, other) = windows_apart(work, "Misty wood")
  other.click("Expose 4 s")
  soak_until(tray, "0:23")
  land_saves(work, tray, other)
  expect other.texts(css(".tally li")) == ["18 s"]

  choose(other, "Lighthouse")
  expect other.texts(role(:timer))[0] >= "0:23"
}

// Where each piece of paper is and what it has had, and whether the tray is paused.
fn whereabouts(tab: BrowserTab) -> List<Text> {
  tab.texts(css(".wall h3, .stock, .tally li, .tongs button, .hung"))
}

test "a running tray undoes no step on any negative, even as it lifts the paper out at 4:00" {
  set_time_limit(3m)
  cases: List<(Scene, List<Step>, List<Text>)> = [
    (:lighthouse, [], ["Pause"]),
    (:lighthouse, [], ["Lift it out", "Back to the enlarger", "Take a strip", "Expose 4 s"]),
    (:woods, [], ["Take a sheet", "Expose 4 s"]),
    (:woods, [:take_out(:sheet)], ["Put it back unused"]),
    (:woods, soaked(:sheet, 60), ["Pause"]),
    (:woods, soaked(:sheet, 60), ["Lift it out", "Back to the enlarger"]),
    (:woods, hung(:sheet), ["Start again", "Load another frame"]),
  ]

  (negative, steps, clicks) = cases[each(0..7)]
  var work = Course()
  saves.perform_all(edit work, :lighthouse, soaked(:sheet, each(20, 238)))
  saves.perform_all(edit work, negative, steps)
  (tray, other) = windows_apart(work, brief.title(negative))
  before = whereabouts(other)
  for control in clicks { other.click(control) }
  wait(1s)
  after = whereabouts(other)
  expect after != before

  land_saves(work, tray, other)
  expect whereabouts(other) == after
}
