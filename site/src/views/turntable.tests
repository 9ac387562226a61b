import test_tabs { css, wait }
import ../rules/helpers { uneven_setup }
import ../rules/seat { Seat }
import ../rules/setup { Setup }
import ../testing/aiming {
  View, draw_level_overlap, left_canvas, level_left, level_right, level_turntable, on_last_face,
  right_canvas, turntable_canvas, view_of,
}
import ../testing/tabs { open_cleared_level_save, set_up }

with test_tabs

test "turning to each seat shows the picture that was drawn from it" {
  set_time_limit(120s)
  tab = open_cleared_level_save()
  tab.type("Size", "10")
  level_left.draw_in_picture(tab, [(-200.0, 600.0), (200.0, 600.0)])
  tab.click("Berry ink")
  level_right.draw_in_picture(tab, [(-200.0, 600.0), (200.0, 600.0)])

  tab.set_frame_rate(5)
  for (stop, readout, ink) in [
    ("Left seat", "45° left", "sapphire"), ("Right seat", "45° right", "berry"),
  ] {
    tab.click(stop)
    wait(2s)
    expect tab.texts(css("output[for=turn]")) == [readout]
    expect [-150.0, -30.0, 30.0, 150.0].all(
      x => level_turntable.ink_in_picture(tab, x, 600.0) == ink
    )
  }
}

test "the ink that was there first stays in front until the other is brought forward" {
  set_time_limit(120s)
  tab = open_cleared_level_save()
  draw_level_overlap(tab)
  tab.type("Turn", "45")
  expect level_turntable.ink_in_picture(tab, on_last_face.0, on_last_face.1) == "gold"
  tab.click("Bring the left picture to the front")
  expect level_turntable.ink_in_picture(tab, on_last_face.0, on_last_face.1) == "teal"
}

test "closing the fan folds it upright, and leaves the design alone" {
  tab = open_cleared_level_save()
  saved = tab.stored(:unsent, "design")
  expect level_turntable.ink_in_picture(tab, 500.0, 500.0) == "white"
  tab.type("Open", "0")
  expect level_turntable.ink_in_picture(tab, 500.0, 500.0) == "nothing"
    and level_turntable.ink_in_picture(tab, 0.0, 700.0) == "white"
  expect tab.stored(:unsent, "design") == saved
}

test "a drag turns the fan, takes over from a glide, and stops when it's let go" {
  tab = open_cleared_level_save()
  width = tab.bounding_box(turntable_canvas).width
  tab.click("Right seat")
  tab.point_at(turntable_canvas, 20.0, 100.0)
  tab.pointer_down()
  tab.point_at(turntable_canvas, width - 5.0, 100.0)
  tab.pointer_up()
  tab.point_at(turntable_canvas, 20.0, 100.0)
  wait(1s)
  expect tab.texts(css("output[for=turn]")) == ["80° left"]
}

test "on every canvas, however a drag ends, moving on changes nothing" {
  set_time_limit(120s)
  tab = open_cleared_level_save()
  canvas = [left_canvas, right_canvas, turntable_canvas][each(0..3)]
  for ending in ["pointerup", "pointercancel", "lostpointercapture"] {
    tab.point_at(canvas, 200.0, 150.0)
    tab.pointer_down()
    tab.fire_event(canvas, ending)
    before = (tab.value("Turn"), tab.color_at(canvas, 240.0, 150.0))
    tab.point_at(canvas, 280.0, 150.0)
    expect (ending, (tab.value("Turn"), tab.color_at(canvas, 240.0, 150.0))) == (ending, before)
    tab.pointer_up()
  }
}

test "the eye's height follows the turn, from one seat's to the other's" {
  tab = open_cleared_level_save()
  set_up(tab, Setup { left_height: 35, right_height: 15 })
  tab.set_frame_rate(5)
  for (stop, height) in [("Left seat", 35), ("Front", 25), ("Right seat", 15)] {
    tab.click(stop)
    wait(2s)
    expect tab.texts(css(".turntable .hint")) == ["Seen from {height}° above the table."]
  }

  tab.type("Turn", "80")
  expect tab.texts(css(".turntable .hint")) == ["Seen from 15° above the table."]
}

// From any other eye, the dots would be elsewhere, or in pieces.
test "turning to a seat shows the leaning peacock from that seat's own eye" {
  set_time_limit(120s)
  tab = open_cleared_level_save()
  set_up(tab, uneven_setup)
  tab.type("Size", "6")
  tab.set_frame_rate(5)
  for (seat, stop) in [(Seat.left, "Left seat"), (Seat.right, "Right seat")] {
    seen = view_of(uneven_setup, seat)
    places = [(-200.0, 620.0), (250.0, 620.0)]
    for place in places { seen.draw_on_fan(tab, [place]) }

    tab.click(stop)
    wait(2s)
    turned = View { ..seen, canvas: turntable_canvas, frame: frame.for_turning(uneven_setup) }
    for dot in places.map(place => turned.picture_of(place)) {
      expect [-48.0, -18.0, 18.0, 48.0].map(y => turned.ink_in_picture(tab, dot.x, dot.y + y))
        == ["white", "sapphire", "sapphire", "white"]
    }
  }
}
