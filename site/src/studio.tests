import test_tabs { BrowserTab, css }
import ./testing/aiming {
  draw_level_overlap, first_visit_left, left_canvas, level_left, level_right, right_canvas,
}
import ./testing/colors { ink_name }
import ./testing/tabs {
  level_save, open_cleared_first_visit, open_cleared_level_save, open_first_visit, open_level_save,
}

with test_tabs

const across_the_top = [(-200.0, 600.0), (200.0, 600.0)]

test "a stroke shows whole from its own seat, and not at all from the other" {
  tab = open_cleared_level_save()
  level_left.draw_in_picture(tab, across_the_top)
  tab.click("Berry ink")
  level_right.draw_in_picture(tab, [(-200.0, 500.0), (200.0, 500.0)])
  for x in [-190.0, -110.0, -30.0, 50.0, 130.0, 190.0] {
    expect [600.0, 500.0].map(y => level_left.ink_in_picture(tab, x, y)) == ["sapphire", "white"]
    expect [600.0, 500.0].map(y => level_right.ink_in_picture(tab, x, y)) == ["white", "berry"]
  }

  expect level_left.ink_in_picture(tab, 240.0, 600.0) == "white"
}

test "size, repeat and the feather do what they say" {
  tab = open_cleared_level_save()
  tab.type("Size", "10")
  tab.click("Repeat")
  level_left.draw_in_picture(tab, [(0.0, 700.0)])

  // The next dot is 18 degrees round, and the view narrows its 216 to 153.
  expect [(15.0, 760.0), (153.0, 666.0), (15.0, 790.0)].map(
    ((x, y)) => level_left.ink_in_picture(tab, x, y)
  ) == ["sapphire", "sapphire", "white"]

  tab.click("Repeat")
  tab.press("f")
  level_right.draw_in_picture(tab, [(-300.0, 500.0), (0.0, 700.0)])
  expect level_right.ink_in_picture(tab, -10.0, 670.0) == "midnight"
    and level_right.ink_in_picture(tab, -300.0, 500.0) == "white"
}

test "undo and redo go through strokes, backgrounds and clearing" {
  set_time_limit(120s)
  tab = open_level_save()
  expect tab.is_disabled("Undo") and tab.is_disabled("Redo")
  level_left.draw_in_picture(tab, [(20.0, 740.0)])
  tab.type("Background of the left picture", "On gold")
  tab.click("Clear the left picture")
  expect tab.is_disabled("Clear the left picture")
    and level_right.ink_in_picture(tab, 84.0, 770.0) == "sky"

  for (stroke_ink, background) in [
    ("white", "white"), ("sapphire", "gold"), ("sapphire", "blush"),
  ] {
    expect (
      level_left.ink_in_picture(tab, 20.0, 740.0),
      level_left.ink_in_picture(tab, 20.0, 420.0),
    ) == (stroke_ink, background)
    tab.press("ctrl+z")
  }

  expect level_left.ink_in_picture(tab, 20.0, 740.0) == "blush" and tab.is_disabled("Undo")
  tab.click("Redo")
  expect level_left.ink_in_picture(tab, 20.0, 740.0) == "sapphire"
}

test "Undo goes back exactly 50 steps" {
  set_time_limit(240s)
  tab = open_cleared_first_visit()
  places = List.filled_by(52, i => (60.0 * F64(i % 13 - 6), 450.0 + 80.0 * F64(i / 13)))
  for place in places { first_visit_left.draw_on_fan(tab, [place]) }
  for _ in 0..50 { tab.click("Undo") }
  expect tab.is_disabled("Undo")
  expect first_visit_left.inks_on_fan(tab, places)
    == List<Text>.filled_by(52, i => if i < 2 { "sapphire" } else { "white" })
}

test "Ctrl+Shift+Z brings back what Ctrl+Z took" {
  set_time_limit(120s)
  tab = open_first_visit()
  dot = [(28.0, 740.0)]
  first_visit_left.draw_on_fan(tab, dot)
  tab.press("ctrl+z")
  expect first_visit_left.inks_on_fan(tab, dot) == ["blush"] and tab.is_enabled("Redo")
  tab.press("ctrl+shift+z")
  expect first_visit_left.inks_on_fan(tab, dot) == ["sapphire"] and tab.is_disabled("Redo")
}

test "a stroke that misses the fan isn't a step to undo" {
  tab = open_level_save()
  level_left.draw_in_picture(tab, [(-700.0, 900.0), (-600.0, 950.0)])
  expect tab.is_disabled("Undo")
}

test "Escape or Undo in the middle of a stroke drops just that stroke" {
  set_time_limit(120s)
  tab = open_cleared_level_save()
  for key in ["escape", "ctrl+z"] {
    level_left.drag_in_picture(tab, across_the_top)
    expect level_left.ink_in_picture(tab, 50.0, 600.0) == "sapphire"
    tab.press(key)
    level_left.aim_in_picture(tab, 200.0, 500.0)
    tab.pointer_up()
    expect level_left.ink_in_picture(tab, 50.0, 600.0) == "white"
      and level_left.ink_in_picture(tab, 200.0, 500.0) == "white"
    expect tab.is_disabled("Redo")
  }
}

fn open_tablet() -> BrowserTab {
  tab = test_tabs.open_blank_tab()
  tab.add_touch_screen()
  tab.resize(1440, 1200)
  tab.store(:local, "design", level_save())
  tab.visit("/")
  tab
}

test "a second finger doesn't draw, and a touch that's interrupted leaves nothing" {
  tab = open_tablet()
  (x, y) = level_left.pixel_for_picture(tab, 20.0, 740.0)
  tab.finger_down(left_canvas, x, y)
  tab.finger_down(right_canvas, x, y, finger: 2)
  tab.finger_move(right_canvas, x + 40.0, y, finger: 2)
  tab.finger_up(finger: 2)
  expect level_left.ink_in_picture(tab, 20.0, 740.0) == "sapphire" and tab.is_disabled("Undo")

  tab.cancel_touch()
  expect level_left.ink_in_picture(tab, 20.0, 740.0) == "blush" and tab.is_disabled("Undo")
}

test "a hand that brushes the fan's settings doesn't take the stroke away" {
  tab = open_tablet()
  (x, y) = level_left.pixel_for_picture(tab, 20.0, 740.0)
  tab.finger_down(left_canvas, x, y)
  tab.finger_down(css(".setup .sliders"), 4.0, 4.0, finger: 2)
  tab.finger_up(finger: 2)
  tab.finger_up()
  expect level_left.ink_in_picture(tab, 20.0, 740.0) == "sapphire"
}

// Every way to change the work but Undo, which is meant to drop the stroke.
type Interruption =
  | background
  | clear
  | copying
  | bring_to_front
  | pleats
  | redo
  | guest
  | other_tab

test "whatever else changes during a stroke, both the change and the whole stroke are kept" {
  set_time_limit(120s)
  interruption = Interruption.all[each(0..Interruption.all.size)]
  tab = open_cleared_level_save()
  draw_level_overlap(tab)
  tab.type("Background of the right picture", "On berry")
  tab.click("Undo")

  level_left.drag_in_picture(tab, [(-200.0, 600.0), (0.0, 600.0)])
  match interruption {
    :background => tab.type("Background of the right picture", "On berry")
    :clear => tab.press_in("Clear the right picture", "enter")
    :copying => tab.press_in("Copy the right picture to the left", "enter")
    :bring_to_front => tab.press_in("Bring the left picture to the front", "enter")
    :pleats => tab.press_in("Pleats", "right")
    :redo => tab.press("ctrl+y")
    :guest => tab.press_in("Show Theo’s peacock", "enter")
    :other_tab => tab.store(:unsent, "design", `{"backdrops":{"right":"berry"}}`)
  }

  level_left.aim_in_picture(tab, 200.0, 600.0)
  tab.pointer_up()
  expect (interruption, [-150.0, 150.0].map(x => level_left.ink_in_picture(tab, x, 600.0)))
    == (interruption, ["teal", "teal"])
  expect match interruption {
    :background | :redo | :other_tab => level_right.ink_in_picture(tab, 20.0, 600.0) == "berry"
    :clear => tab.is_disabled("Clear the right picture")
    :copying => tab.has_text(css("body"), "The copy is on top of the left picture’s marks.")
    :bring_to_front => tab.is_visible("Bring the right picture to the front")
    :pleats => tab.value("Pleats") == "19"
    :guest => tab.attribute("Show Theo’s peacock", "aria-pressed") == "true"
  }
}

test "ink lands under the pointer when the seats are close together" {
  tab = open_cleared_level_save()
  tab.type("Spread", "110")
  tab.type("Seats", "30")
  tab.type("Size", "3")
  tab.point_at(right_canvas, 330.0, 170.0)
  tab.pointer_down()
  tab.pointer_up()
  expect [(330.0, 170.0), (330.0, 178.0), (330.0, 162.0), (338.0, 170.0), (322.0, 170.0)].map(
    ((x, y)) => ink_name(tab.color_at(right_canvas, x, y))
  ) == ["sapphire", "white", "white", "white", "white"]
}

test "a stroke that leaves the canvas, or is cut short by printing, is kept" {
  set_time_limit(120s)
  tab = open_cleared_level_save()
  level_left.draw_in_picture(tab, [(0.0, 500.0), (1200.0, 500.0)])
  expect level_left.ink_in_picture(tab, 200.0, 500.0) == "sapphire"
    and level_right.ink_in_picture(tab, -360.0, 500.0) == "white"

  level_left.drag_in_picture(tab, across_the_top)
  tab.press("ctrl+p")
  tab.pointer_up()
  tab.click("Close")
  tab.reload()
  expect level_left.ink_in_picture(tab, 50.0, 600.0) == "sapphire"
}

// That's all that the page hears if the button is let go over a menu.
test "a stroke ends where the browser takes the pointer away" {
  tab = open_cleared_level_save()
  level_left.drag_in_picture(tab, across_the_top)
  tab.fire_event(left_canvas, "lostpointercapture")
  level_left.aim_in_picture(tab, 200.0, 400.0)
  expect [(20.0, 600.0), (200.0, 450.0)].map(((x, y)) => level_left.ink_in_picture(tab, x, y))
    == ["sapphire", "white"]
  tab.reload()
  expect level_left.ink_in_picture(tab, 20.0, 600.0) == "sapphire"
}
