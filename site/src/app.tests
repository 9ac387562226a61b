import test_tabs { css, role, wait }
import ./draw/reading { prop_on }
import ./rules/helpers { first_visit_setup }
import ./rules/setup { Setup }
import ./testing/aiming { level_left, level_right, view_of }
import ./testing/tabs {
  add_guest, download_pages, level_save, open_first_visit, open_level_save, shows_setup,
}

with test_tabs

test "a first visit opens a leaning peacock, with a different picture from each seat" {
  set_time_limit(120s)
  tab = open_first_visit()
  expect shows_setup(tab, first_visit_setup)
  expect tab.texts(css(".legend strong"))
    == ["Both seats see the hatched paper, on faces 1–2, 4, 33 and 35–36."]
  expect tab.texts(css(".covered p")).is_empty()

  // These are places on the fan, which are where the level sample has the same inks.
  for (seat, x, y, ink) in [
    (Seat.left, 28.0, 789.0, "copper"), (Seat.left, 28.0, 750.0, "blush"),
    (Seat.right, 119.0, 770.0, "sky"), (Seat.right, -17.0, 880.0, "midnight"),
  ] {
    expect view_of(first_visit_setup, seat).inks_on_fan(tab, [(x, y)]) == [ink]
  }

  props = download_pages(tab).filter_map(page => prop_on(page))
  expect props.size == 3
    and props.all(prop => prop.degrees.is_near(60.0, 0.5) and prop.reach >= 400.0)
}

test "a design that was saved before there were heights opens level and upright, as it was" {
  set_time_limit(120s)
  tab = open_first_visit()
  tab.store(:unsent, "design", level_save())
  tab.reload()
  expect shows_setup(tab, Setup { left_height: 0, right_height: 0, lean: 0 })
  expect tab.has_text(css(".legend"), "faces 1–4 and 33–36.")
  expect prop_on(download_pages(tab)[0]) is none
  expect level_left.ink_in_picture(tab, 20.0, 789.0) == "copper"
    and level_left.ink_in_picture(tab, 20.0, 750.0) == "blush"
  expect level_right.ink_in_picture(tab, 84.0, 770.0) == "sky"
    and level_right.ink_in_picture(tab, -12.0, 880.0) == "midnight"
  expect level_left.ink_in_picture(tab, 700.0, 900.0) == "nothing"
}

test "the page fits a phone" {
  tab = open_first_visit()
  tab.resize(360, 740)
  add_guest(tab, "Wolfeschlegelsteinhausenbergerdorff the Elder of Wolfeschlegelstein")
  expect not tab.overflows_horizontally(css("html"))
}

test "clicking about at random breaks nothing" {
  set_time_limit(180s)
  open_first_visit().run_random_steps(30)
}

test "every tip that a pointer can get is on a control, where the focus shows it too" {
  tab = open_level_save()
  expect tab.count(css("[data-tip]:not(button, input, select, :has([data-tip]))")) == 0

  tab.focus("Size")
  tab.press("tab")
  wait(1s)
  expect tab.texts(role(:tooltip)) == ["Makes each mark again every 18° round the fan."]
}
