// Steps and questions that the page's tests share.
import test_tabs { BrowserTab, TestFile, becomes_true, css, open_blank_tab, open_tab, role, wait }
import ./rules/paper { Cut }
import ./saves
import ./sheets { Sheet }
import ./views/brief

pub const strip_slider = "Where the strip lies, top to bottom"

// The page shows no bench until a worker has drawn the negative.
fn wait_for_negative() { wait(100ms) }

pub fn visit(tab: BrowserTab) {
  tab.visit("/")
  wait_for_negative()
}

pub fn reload(tab: BrowserTab) {
  tab.reload()
  wait_for_negative()
}

// Opens the page in a new tab, on whatever the browser has saved.
pub fn enter() -> BrowserTab {
  tab = open_tab("/")
  wait_for_negative()
  tab
}

// Opens it on this work, which saves.tests can make.
pub fn open_on(work: Str?) -> BrowserTab {
  tab = open_blank_tab()
  store_work(tab, work)
  visit(tab)
  tab
}

// To a page that's open, this is another tab's save. A tab that's asleep doesn't hear of one.
pub fn store_work(tab: BrowserTab, work: Str?, is_heard: Bool = true) {
  tab.store(:local, "course", work, is_heard: is_heard)
}

pub fn stored_work(tab: BrowserTab) -> Text? { tab.stored(:local, "course") }

pub fn choose(tab: BrowserTab, title: Str) {
  tab.click(css("[role=tab]", showing: title))
  wait_for_negative()
}

// The gray at one of a picture's own pixels, whatever size it's shown at.
pub fn gray_at(tab: BrowserTab, label: Str, x: F64, y: F64) -> Int {
  scale = tab.bounding_box(role(:img, label)).width / 900.0
  tab.color_at(role(:img, label), (x + 0.5) * scale, (y + 0.5) * scale).r
}

pub fn stock(tab: BrowserTab) -> Text { tab.texts(css(".stock")).join(", ") }

pub fn expose(tab: BrowserTab, seconds: Int) {
  tab.type("Seconds", "{seconds}")
  tab.click("Expose {seconds} s")
  wait(3s)
}

// Takes up "Wand" or "Hole". Its place is in percent.
pub fn hold(tab: BrowserTab, tool: Str, size: Str, across: Int, down: Int) {
  for control in [tool, size] { tab.click(control) }
  tab.type("Across", "{across / 5}")
  tab.type("Down", "{down / 5}")
}

// Waits until the tray's clock shows a time such as "1:00".
pub fn soak_until(tab: BrowserTab, time: Str) {
  expect becomes_true(40s, () => tab.texts(role(:timer)) == [time])
}

pub fn develop(tab: BrowserTab, time: Str = "1:00") {
  tab.click("Develop")
  soak_until(tab, time)
  tab.click("Lift it out")
}

pub fn print_sheet(tab: BrowserTab, seconds: Int, time: Str = "1:00") {
  tab.click("Take a sheet")
  expose(tab, seconds)
  develop(tab, time: time)
}

// Chromium encodes the picture in real time, which a single wait on the test's clock would skip.
pub fn download_print(tab: BrowserTab) -> TestFile {
  earlier = tab.downloads().size
  tab.click("Save this print")
  for _ in 0..5000 {
    if tab.downloads().size > earlier { break }
    wait(1ms)
  }

  expect tab.downloads().size == earlier + 1
  tab.downloads()[earlier]
}

pub fn verdict(tab: BrowserTab) -> Text { tab.texts(css(".board h2")).join("") }

// Hangs these on the line, as saved work, and looks at the first. They're all of one scene.
pub fn look_at(made: [Sheet], cut: Cut = :sheet) -> BrowserTab {
  subject = made[0].job.scene
  steps = made.flat_map(sheet => sheet.steps(cut: cut))
  tab = open_on(saves.after(steps, subject))
  choose(tab, brief.title(subject))
  tab.click(if cut is :sheet { "Look at Sheet 1" } else { "Look at Strip 1" })
  wait(1s)
  tab
}

// The column and the row of the print's twentieth in which each of these has its middle.
pub fn places(tab: BrowserTab, target: Str, label: Str = "Your print") -> List<(Int, Int)> {
  if tab.count(target) == 0 { return [] }
  picture = tab.bounding_box(role(:img, label))
  tab.bounding_boxes(target).map(box => {
    column = (box.x + box.width / 2.0 - picture.x) * 20.0 / picture.width
    row = (box.y + box.height / 2.0 - picture.y) * 20.0 / picture.height
    (column.floor().to_int_clamped(), row.floor().to_int_clamped())
  })
}
