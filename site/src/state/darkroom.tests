import test_tabs { role, wait }
import ../helpers { enter }
import ../saves { soaked }

with test_tabs

test "a tab that slept with a strip in the tray doesn't give its time to the next sheet" {
  set_time_limit(2m)
  strip = soaked(:strip(7), 150)
  tab = enter()
  tab.store(:local, "course", saves.after(strip))
  tab.hide()
  tab.store(
    :local,
    "course",
    saves.after(strip + [Step.lift] + soaked(:sheet, 10)),
    is_heard: false,
  )
  wait(1s)
  tab.show()
  wait(100ms)
  expect tab.texts(role(:timer)) == ["0:10"]
}
