import test_tabs { css, role, wait }
import ../helpers { enter }
import ../saves { exposed, hung, soaked }

with test_tabs

test "a tab that slept with a strip in the tray doesn't give its time to the next sheet" {
  set_time_limit(2m)
  strip = soaked(:strip(7), 150)
  tab = enter()
  tab.store(:local, "course", saves.after(strip))
  tab.hide()
  tab.store(
    :local,
    "course",
    saves.after(strip + [Step.lift] + soaked(:sheet, 10)),
    is_heard: false,
  )
  wait(1s)
  tab.show()
  wait(100ms)
  expect tab.texts(role(:timer)) == ["0:10"]
}

test "in a tab that's behind, a click only brings the page up to date" {
  set_time_limit(2m)
  strip = paper.Cut.strip(7)
  blank: List<Step> = [:take_out(strip)]
  cases: List<(List<Step>, List<Step>, List<Text>)> = [
    (blank, exposed(strip), ["Expose 4 s"]),
    (blank, hung(strip) + blank, ["Expose 4 s"]),
    (blank, [:take_out(:sheet)], ["Put it back unused"]),
    (exposed(strip), hung(strip) + blank, ["Develop"]),
    (soaked(strip, 60), hung(strip) + soaked(strip, 10), ["Lift it out"]),
    (hung(strip), hung(strip) + hung(:sheet), ["Start again", "Load another frame"]),
  ]

  (shown, newest, clicks) = cases[each(0..6)]
  tab = enter()
  tab.store(:local, "course", saves.after(shown))
  before = tab.screen()
  tab.store(:local, "course", saves.after(newest), is_heard: false)
  for control in clicks { tab.click(control) }
  expect tab.stored(:local, "course") == some(saves.after(newest))
  expect tab.screen() != before and tab.count(css(".lit, .board")) == 0
}
