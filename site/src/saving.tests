import test_tabs { css, wait }
import ./rules/helpers { first_visit_setup }
import ./testing/aiming { first_visit_right, level_left, level_right }
import ./testing/tabs {
  add_guest, open_cleared_level_save, open_first_visit, open_level_save, shows_setup,
}

with test_tabs

const across_the_top = [(-200.0, 600.0), (200.0, 600.0)]

test "the design outlasts a reload, and follows another tab" {
  set_time_limit(120s)
  tab = open_cleared_level_save()
  level_left.draw_in_picture(tab, across_the_top)
  other = open_level_save()
  expect level_left.ink_in_picture(other, 50.0, 600.0) == "sapphire"

  level_right.draw_in_picture(other, across_the_top)
  wait(1s)
  expect level_right.ink_in_picture(tab, 50.0, 600.0) == "sapphire" and tab.is_disabled("Undo")

  other.click("Undo")
  other.reload()
  expect level_left.ink_in_picture(other, 50.0, 600.0) == "sapphire"
    and level_right.ink_in_picture(other, 50.0, 600.0) == "white"
}

// A test can't kill the browser, so this looks at where things are kept.
test "all that the page saves is in the area that outlasts a crash" {
  tab = open_first_visit()
  tab.click("Clear the left picture")
  add_guest(tab, "Zoë")
  expect tab.stored_keys(:local).is_empty()
  expect tab.stored_keys(:unsent).sorted() == ["design", "guests"]
}

test "what an earlier version saved is opened, and then gives way to newer work" {
  tab = open_first_visit()
  tab.store(:local, "design", `{"backdrops":{"left":"teal"}}`)
  tab.store(:local, "guests", `{"names":["Ada"]}`)
  tab.reload()
  expect level_left.ink_in_picture(tab, 50.0, 600.0) == "teal" and tab.count(css(".chip")) == 1

  level_left.draw_in_picture(tab, across_the_top)
  add_guest(tab, "Zoë")
  tab.reload()
  expect [600.0, 500.0].map(y => level_left.ink_in_picture(tab, 20.0, y)) == ["sapphire", "teal"]
  expect tab.count(css(".chip")) == 2 and tab.is_visible("Show Ada’s peacock")
}

test "a saved design that breaks the limits gives way to the sample" {
  set_time_limit(120s)
  tab = open_first_visit()
  for setting in [`"pleats":100000`, `"left_height":50`, `"right_height":-5`, `"lean":45`] {
    tab.store(:unsent, "design", "\{\"setup\":\{{setting}}}")
    tab.reload()
    expect shows_setup(tab, first_visit_setup)
    expect first_visit_right.inks_on_fan(tab, [(119.0, 770.0)]) == ["sky"]
  }
}
