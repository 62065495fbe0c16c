import test_tabs { BrowserTab, css }
import ../helpers { develop, enter, expose, store_work }
import ../rules/paper_box { Step }
import ../saves { hung, soaked }

with test_tabs

fn coach_line(tab: BrowserTab) -> Text { tab.texts(css(".coach"))[0] }

test "five exposures are plenty for a strip, and then there's a choice of paper" {
  set_time_limit(2m)
  tab = enter()
  tab.click("Take a strip")
  for _ in 0..4 { expose(tab, 4) }
  expect coach_line(tab).starts_with("Nothing shows yet.")
  expose(tab, 4)
  expect coach_line(tab) == "That's plenty to compare. Develop the strip to see what you've got."

  develop(tab)
  tab.click("Back to the enlarger")
  expect coach_line(tab) == "Take a sheet if you know what it needs, or a strip to make sure."
}

test "the student is told when a sheet counts, when the paper runs out and when they've matched" {
  set_time_limit(2m)
  (strip, spoiled) = (hung(:strip(7)), soaked(:sheet, 10) + [Step.lift])
  cases: List<(List<Step>, Text)> = [
    (strip + strip + strip + strip, "There are no strips left."),
    ([:take_out(:sheet)], "This sheet counts."),
    (spoiled + spoiled + spoiled, "There are no sheets left."),
    (hung(:sheet), "You've matched this target."),
    (spoiled + spoiled + hung(:sheet), "You've matched this target."),
  ]

  tab = enter()
  for (steps, opening) in cases {
    store_work(tab, saves.after(steps))
    expect coach_line(tab).starts_with(opening)
  }
}
