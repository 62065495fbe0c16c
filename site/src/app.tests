import test_tabs
import ./helpers { choose, enter, gray_at }

with test_tabs

const projection = "The negative, projected on the easel"

test "what's pale in the target is dark in the negative" {
  tab = enter()
  expect gray_at(tab, "The target print", 593.0, 208.0) > 200
  expect gray_at(tab, projection, 593.0, 208.0) < 90

  choose(tab, "Three pears")
  expect tab.is_visible("Tame a harsh negative")
  expect gray_at(tab, "The target print", 272.0, 90.0) < 60
  expect gray_at(tab, projection, 272.0, 90.0) > 160
}
