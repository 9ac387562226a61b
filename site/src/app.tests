import test_tabs { css, role, wait }
import ./helpers { add_guest, ink_at, left, open_page, right }

with test_tabs

test "the page opens with a different picture from each seat" {
  tab = open_page()
  expect ink_at(tab, left, 20.0, 789.0) == "copper" and ink_at(tab, left, 20.0, 750.0) == "blush"
  expect ink_at(tab, right, 84.0, 770.0) == "sky" and ink_at(tab, right, -12.0, 880.0) == "midnight"
  expect ink_at(tab, left, 700.0, 900.0) == "nothing"
}

test "the page fits a phone" {
  tab = open_page()
  tab.resize(360, 740)
  add_guest(tab, "Wolfeschlegelsteinhausenbergerdorff the Elder of Wolfeschlegelstein")
  expect not tab.overflows_horizontally(css("html"))
}

test "clicking about at random breaks nothing" {
  set_time_limit(180s)
  open_page().run_random_steps(30)
}

test "every tip that a pointer can get is on a control, where the focus shows it too" {
  tab = open_page()
  expect tab.count(css("[data-tip]:not(button, input, select, :has([data-tip]))")) == 0

  tab.focus("Size")
  tab.press("tab")
  wait(1s)
  expect tab.texts(role(:tooltip)) == ["Makes each mark again every 18° round the fan."]
}
