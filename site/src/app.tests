import json
import test_tabs { css, wait }
import ./helpers {
  choose, develop, enter, gray_at, open_on, print_sheet, reload, stock, store_work, verdict,
}
import ./rules/course { Course }
import ./saves
import ./sheets

with test_tabs

const projection = "The negative, projected on the easel"

test "what's pale in the target is dark in the negative" {
  set_time_limit(2m)
  tab = enter()
  expect gray_at(tab, "The target print", 593.0, 208.0) > 200
  expect gray_at(tab, projection, 593.0, 208.0) < 90

  choose(tab, "Three pears")
  expect tab.is_visible("Tame a harsh negative")
  expect gray_at(tab, "The target print", 272.0, 90.0) < 60
  expect gray_at(tab, projection, 272.0, 90.0) > 160
}

test "a newcomer is talked through a strip, and can make it with the keys in the help" {
  set_time_limit(2m)
  tab = enter()
  expect tab.has_text(css(".coach"), "take a test strip first")
  tab.click("Take a strip")
  tab.click("How it works")
  expect tab.is_visible("Slide the card in")
  expect tab.has_text(css("dialog"), "To burn in a part, give it a larger share of the light")
  expect tab.has_text(css("dialog"), "To hold it back, give it a smaller share")
  expect tab.has_text(css("dialog"), "Time with the wand still exposes the rest of the sheet")
  expect tab.has_text(css("dialog"), "The hole burns one in. Its board covers everything else")
  expect tab.has_text(css("dialog"), "Print again gives a new sheet all of an old one's exposures")
  tab.press("e")
  tab.click("Close")
  tab.press("d")
  expect tab.has_text(css(".coach"), "Begin by exposing the whole strip")

  // The card can't be moved while the lamp is on.
  for key in ["e", "]"] { tab.press(key) }
  wait(1s)
  expect tab.has_text(css(".coach"), "Drag the card")
  for key in ["]", "]", "]", "[", "e"] { tab.press_in("Seconds", key) }
  wait(1s)
  expect tab.value("Slide the card") == "2"
  expect tab.texts(css(".tally li")) == ["4 s", "8 s"]

  tab.press("d")
  expect tab.has_text(css(".coach"), "Watch the picture come up")
}

test "the first print in README.md goes from a test strip to three stars" {
  set_time_limit(3m)
  tab = enter()
  for control in ["Take a strip", "Expose 4 s"] { tab.click(control) }
  track = tab.bounding_box(css(".track"))
  for percent in [20.0, 40.0, 60.0, 80.0] {
    wait(1s)
    tab.point_at(css(".track"), track.width * (percent - 20.0) / 100.0 + 1.0, track.height / 2.0)
    tab.pointer_down()
    tab.point_at(css(".track"), track.width * percent / 100.0, track.height / 2.0)
    tab.pointer_up()
    tab.click("Expose 4 s")
  }

  wait(1s)
  expect tab.texts(css(".tally li")) == ["4 s", "8 s", "12 s", "16 s", "20 s"]
  develop(tab)

  // These are in the bands of 12 s and 16 s.
  expect gray_at(tab, "Your print", 450.0, 20.0) > gray_at(tab, "The target print", 450.0, 20.0)
  expect gray_at(tab, "Your print", 700.0, 20.0) < gray_at(tab, "The target print", 700.0, 20.0)

  tab.click("Back to the enlarger")
  print_sheet(tab, 14)
  expect verdict(tab) == "That's a match. Frame it."
  expect tab.texts(css(".outcome .rating")) == ["★★★"]
}

test "both rooms fit a phone" {
  set_time_limit(2m)
  tab = enter()
  tab.resize(360, 740)
  expect not tab.overflows_horizontally(css("html"))
  print_sheet(tab, 14, time: "0:06")
  expect not tab.overflows_horizontally(css("html"))
}

test "all five tabs show whole at any width, with their stars" {
  set_time_limit(2m)
  var work = json.decode<Course>(saves.before_round_tools)
  saves.perform_all(edit work, :owl, sheets.timed_owl(8, 8, 16).steps())
  tab = open_on(json.encode(work))
  expect tab.count(css(".rating")) == 5
  for width in [320, 360, 390, 545, 700, 801, 961, 1100, 1217] {
    tab.resize(width, 800)
    expect not tab.overflows_horizontally(css("[role=tablist]"))
    expect not tab.overflows_horizontally(css("html"))
    boxes = tab.bounding_boxes(css("[role=tab]"))
    expect boxes.all(box => boxes.count(other => other.overlaps(box)) == 1)
  }
}

test "fumbling in the dark breaks nothing" {
  set_time_limit(5m)
  tab = enter()
  for control in ["Take a strip", each("Card", "Wand")] { tab.click(control) }
  tab.run_random_steps(60)
}

const lost_work = "Your saved work couldn't be read, so you're starting afresh."

// The lighthouse has been matched on the first sheet.
fn good_save() -> Text { saves.after(saves.hung(:sheet)) }

test "work and dials that were saved while the card was the only tool are all still there" {
  set_time_limit(2m)
  tab = open_on(saves.before_round_tools)
  card_over_left = `"card":{"side":"left","reach":10,"is_raised":false}`
  tab.store(
    :session,
    "dials",
    `{"aperture":"f8","filter":"grade_3","seconds":7,` + card_over_left + "}",
  )
  reload(tab)
  choose(tab, "Mountain lake")
  expect not tab.is_visible(lost_work) and tab.texts(css(".rating")) == List.filled(4, "★★★")
  expect tab.texts(css(".tally li")) == ["0 s", "10 s"]

  // The next step saves it all in today's form.
  tab.click("Expose 7 s")
  reload(tab)
  expect tab.texts(css(".tally li")) == ["0 s", "7 s", "10 s", "17 s"]
  tab.click("Look at Sheet 1")
  expect verdict(tab) == "That's a match. Frame it."
  expect tab.is_visible("10 s at f/8, grade 3, raised card over the bottom 60%")

  for control in ["Back to the enlarger", "Wand", "Expose 7 s"] { tab.click(control) }
  expect tab.texts(css(".tally li")) == ["7 s", "14 s", "17 s", "24 s"]
}

test "a save that can't be read is reported, until work is next saved" {
  set_time_limit(2m)
  good = good_save()
  tab = open_on(
    each(Text(good.first_bytes(good.size / 2)), good.replace(`"sheets_left":2`, `"sheets_left":3`))
  )
  expect tab.is_visible(lost_work)
  expect stock(tab) == "4 of 4 strips, 3 of 3 sheets" and tab.count(css(".rating")) == 0

  // None of these saves any work.
  tab.click("Grade 4")
  choose(tab, "Three pears")
  expect tab.is_visible(lost_work)
  reload(tab)
  expect tab.is_visible(lost_work)

  tab.click("Take a strip")
  expect not tab.is_visible(lost_work)
  reload(tab)
  expect not tab.is_visible(lost_work) and stock(tab) == "3 of 4 strips, 3 of 3 sheets"
}

test "however a save is damaged, the page says so just when it can't be read" {
  set_time_limit(3m)
  good = good_save()
  tab = open_on(none)
  expect not tab.is_visible(lost_work)

  var damaged: List<Text> = ["null", "[]", good.replace("lighthouse", "harbor")]
  for at in 0..good.size by 23 {
    damaged.push(good[..at])
    damaged.push(good[..at] + good[at + 1..])
  }

  for save in damaged {
    store_work(tab, save)
    expect tab.is_visible(lost_work) == (json.try_decode<Course>(save) is none)
    store_work(tab, none)
    expect not tab.is_visible(lost_work)
  }

  store_work(tab, good)
  reload(tab)
  expect not tab.is_visible(lost_work) and tab.texts(css(".rating")) == ["★★★"]
}

test "a tab that still has the work doesn't say that it's lost, and saves it again" {
  set_time_limit(2m)
  tab = open_on(good_save())
  store_work(tab, "damaged")
  expect not tab.is_visible(lost_work) and tab.texts(css(".rating")) == ["★★★"]
  tab.click("Take a strip")
  reload(tab)
  expect stock(tab) == "3 of 4 strips, 2 of 3 sheets"
}

test "the report stays in view down a phone's page, and through a save that fails" {
  set_time_limit(2m)
  tab = open_on("damaged")
  tab.resize(360, 700)
  tab.set_storage_full(true)
  for control in ["Take a strip", "Raise it for a soft edge"] { tab.click(control) }
  expect tab.bounding_box(css("h1")).y < -200.0 and tab.bounding_box(css(".lost")).y >= 0.0
}
