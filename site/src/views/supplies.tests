import test_tabs
import ../helpers { choose, enter, reload, stock, store_work, stored_work }
import ../saves { hung }

with test_tabs

test "paper leaves the box one piece at a time, and unused paper can go back" {
  tab = enter()
  expect stock(tab) == "4 of 4 strips, 3 of 3 sheets"
  tab.double_click("Take a sheet")
  expect stock(tab) == "4 of 4 strips, 2 of 3 sheets"
  expect tab.is_disabled("Take a strip")
  tab.click("Put it back unused")
  expect stock(tab) == "4 of 4 strips, 3 of 3 sheets"
}

test "each negative has its own box, which a reload or a second tab doesn't refill" {
  set_time_limit(2m)
  tab = enter()
  choose(tab, "Three pears")
  tab.click("Take a strip")
  reload(tab)
  expect stock(tab) == "3 of 4 strips, 3 of 3 sheets"

  other = enter()
  expect stock(other) == "4 of 4 strips, 3 of 3 sheets"
  choose(other, "Three pears")
  expect stock(other) == "3 of 4 strips, 3 of 3 sheets"
}

test "a tab that hasn't heard that the sheets are gone can't take another" {
  set_time_limit(2m)
  spent = saves.after(hung(:sheet) + hung(:sheet) + hung(:sheet))
  tab = enter()
  store_work(tab, spent, is_heard: false)
  expect stock(tab) == "4 of 4 strips, 3 of 3 sheets"
  tab.click("Take a sheet")
  expect stock(tab) == "4 of 4 strips, 0 of 3 sheets"
  expect tab.is_disabled("Expose 4 s")
}

test "a saved box with extra paper in it isn't loaded" {
  set_time_limit(2m)
  tab = enter()
  tab.click("Take a strip")
  saved = stored_work(tab) else panic("nothing was saved")
  store_work(tab, saved.replace(`"sheets_left":3`, `"sheets_left":9`))
  reload(tab)
  expect stock(tab) == "4 of 4 strips, 3 of 3 sheets"
}
