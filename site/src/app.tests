import test_tabs
import ./helpers { ink_at, left, open_page, right }

with test_tabs

test "the page opens with a different picture from each seat" {
  tab = open_page()
  expect ink_at(tab, left, 20.0, 789.0) == "copper" and ink_at(tab, left, 20.0, 750.0) == "blush"
  expect ink_at(tab, right, 84.0, 770.0) == "sky" and ink_at(tab, right, -12.0, 880.0) == "midnight"
  expect ink_at(tab, left, 700.0, 900.0) == "nothing"
}
