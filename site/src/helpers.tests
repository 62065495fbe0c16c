// Steps and questions that the page's tests share.
import test_tabs { BrowserTab, TestFile, becomes_true, css, open_tab, role, wait }

pub fn enter() -> BrowserTab {
  tab = open_tab("/")
  wait(100ms)
  tab
}

pub fn choose(tab: BrowserTab, title: Str) {
  tab.click(role(:tab, title))
  wait(100ms)
}

// The gray at one of a picture's own pixels, whatever size it's shown at.
pub fn gray_at(tab: BrowserTab, label: Str, x: F64, y: F64) -> Int {
  scale = tab.bounding_box(role(:img, label)).width / 900.0
  tab.color_at(role(:img, label), (x + 0.5) * scale, (y + 0.5) * scale).r
}

pub fn stock(tab: BrowserTab) -> Text { tab.texts(css(".stock")).join(", ") }

pub fn expose(tab: BrowserTab, seconds: Int) {
  tab.type("Seconds", "{seconds}")
  tab.click("Expose {seconds} s")
  wait(3s)
}

// Waits until the tray's clock shows a time such as "1:00".
pub fn soak_until(tab: BrowserTab, time: Str) {
  expect becomes_true(40s, () => tab.texts(role(:timer)) == [time])
}

pub fn develop(tab: BrowserTab, time: Str = "1:00") {
  tab.click("Develop")
  soak_until(tab, time)
  tab.click("Lift it out")
}

pub fn print_sheet(tab: BrowserTab, seconds: Int, time: Str = "1:00") {
  tab.click("Take a sheet")
  expose(tab, seconds)
  develop(tab, time: time)
}

// Chromium encodes the picture in real time, which a single wait on the test's clock would skip.
pub fn download_print(tab: BrowserTab) -> TestFile {
  earlier = tab.downloads().size
  tab.click("Save this print")
  for _ in 0..5000 {
    if tab.downloads().size > earlier { break }
    wait(1ms)
  }

  expect tab.downloads().size == earlier + 1
  tab.downloads()[earlier]
}

pub fn verdict(tab: BrowserTab) -> Text { tab.texts(css(".board h2")).join("") }
