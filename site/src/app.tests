import test_tabs { css, role, wait }
import ./draw/folding { Peacock, fold }
import ./draw/reading { Kind, prop_on }
import ./rules/helpers { first_visit_setup }
import ./rules/setup { Setup }
import ./testing/aiming {
  View, first_visit_left, first_visit_right, level_left, level_right, view_of,
}
import ./testing/colors { printed_ink_name }
import ./testing/tabs {
  add_guest, download_pages, level_save, open_first_visit, open_level_save, open_printing,
  shows_setup,
}

with test_tabs

test "a first visit opens a leaning peacock, with a different picture from each seat" {
  set_time_limit(120s)
  tab = open_first_visit()
  expect shows_setup(tab, first_visit_setup)
  expect tab.texts(css(".legend strong"))
    == ["Both seats see the hatched paper, on faces 1–2, 4, 33 and 35–36."]
  expect tab.texts(css(".covered p")).is_empty()

  // These are places on the fan, which are where the level sample has the same inks.
  for (seat, x, y, ink) in [
    (Seat.left, 28.0, 789.0, "copper"), (Seat.left, 28.0, 750.0, "blush"),
    (Seat.right, 119.0, 770.0, "sky"), (Seat.right, -17.0, 880.0, "midnight"),
  ] {
    expect view_of(first_visit_setup, seat).inks_on_fan(tab, [(x, y)]) == [ink]
  }

  props = download_pages(tab).filter_map(page => prop_on(page))
  expect props.size == 3
    and props.all(prop => prop.degrees.is_near(60.0, 0.5) and prop.reach >= 400.0)
}

// The inks that a view's eye sees across the top of a folded page.
fn inks_across_top(peacock: Peacock, seen: View) -> Set<Text> {
  var inks = Set<Text>()
  for x in -400..=400 by 7 {
    for y in 480..=660 by 15 {
      point = seen.picture_of((F64(x), F64(y)))
      inks.add(printed_ink_name(peacock.plain_color_at(point, seen.eye) else continue))
    }
  }

  inks
}

test "README.md's example gives a page that folds into a name and the feathers" {
  set_time_limit(180s)
  tab = open_first_visit()
  add_guest(tab, "Priya")
  expect tab.has_text(css(".guests .hint"), "You’re looking at Priya’s.")
  open_printing(tab)
  expect tab.is_visible("4 sheets for A4 or Letter paper")
  expect tab.texts(css("figcaption strong")).last() == "Priya’s peacock"
  tab.click("Close")
  pages = download_pages(tab)

  // The lines are measured on a blank page, since they're hard to tell from dark ink.
  for seat in Seat.all { tab.click("Clear the {seat.name} picture") }
  peacock = fold(download_pages(tab)[0]).with_page(pages[3])
  expect [Kind.ridge, :valley].map(kind => peacock.lines.count(line => line.kind == kind))
    == [18, 17]

  (left, right) =
    (inks_across_top(peacock, first_visit_left), inks_across_top(peacock, first_visit_right))
  expect left.has("berry") and not left.has("emerald")
  expect right.has("emerald") and not right.has("berry")
}

test "a design that was saved before there were heights opens level and upright, as it was" {
  set_time_limit(120s)
  tab = open_first_visit()
  tab.store(:unsent, "design", level_save())
  tab.reload()
  expect shows_setup(tab, Setup { left_height: 0, right_height: 0, lean: 0 })
  expect tab.has_text(css(".legend"), "faces 1–4 and 33–36.")
  expect prop_on(download_pages(tab)[0]) is none
  expect level_left.ink_in_picture(tab, 20.0, 789.0) == "copper"
    and level_left.ink_in_picture(tab, 20.0, 750.0) == "blush"
  expect level_right.ink_in_picture(tab, 84.0, 770.0) == "sky"
    and level_right.ink_in_picture(tab, -12.0, 880.0) == "midnight"
  expect level_left.ink_in_picture(tab, 700.0, 900.0) == "nothing"
}

test "the page fits a phone" {
  tab = open_first_visit()
  tab.resize(360, 740)
  add_guest(tab, "Wolfeschlegelsteinhausenbergerdorff the Elder of Wolfeschlegelstein")
  expect not tab.overflows_horizontally(css("html"))
}

test "clicking about at random breaks nothing" {
  set_time_limit(180s)
  open_first_visit().run_random_steps(30)
}

test "every tip that a pointer can get is on a control, where the focus shows it too" {
  tab = open_level_save()
  expect tab.count(css("[data-tip]:not(button, input, select, :has([data-tip]))")) == 0

  tab.focus("Size")
  tab.press("tab")
  wait(1s)
  expect tab.texts(role(:tooltip)) == ["Makes each mark again every 18° round the fan."]
}
