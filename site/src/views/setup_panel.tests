import test_tabs { BrowserTab, css }
import ../testing/aiming { level_left, level_right, view_of }
import ../testing/tabs {
  download_pages, open_cleared_level_save, open_first_visit, open_first_visit_on_phone,
  open_level_save, set_up, shows_setup, swipe,
}

with test_tabs

fn slide(tab: BrowserTab, slider: Str, to: Str) {
  tab.type(slider, to)
  tab.focus("Size")
}

test "both pictures are carried onto a fan with other pleats, as one step to undo" {
  tab = open_cleared_level_save()
  level_left.draw_in_picture(tab, [(-200.0, 600.0), (200.0, 600.0)])
  slide(tab, "Pleats", "9")
  expect tab.has_text(css(".legend"), "faces 1–2 and 17–18.")
  expect [-150.0, -30.0, 50.0, 150.0].all(
    x => level_left.ink_in_picture(tab, x, 600.0) == "sapphire"
  )
  expect level_right.ink_in_picture(tab, 50.0, 600.0) == "white"

  tab.click("Undo")
  expect tab.value("Pleats") == "18" and tab.has_text(css(".legend"), "faces 1–4 and 33–36.")
}

// At a spread of 110 degrees the faces slope by 70, so a seat at 45 only sees both sides of a pleat
// that's more than 68 degrees from upright. The outermost is at 55.
test "a narrow fan has no shared faces" {
  tab = open_cleared_level_save()
  slide(tab, "Spread", "110")
  expect tab.texts(css(".legend"))
    == ["No face is seen from both seats, so the two pictures can’t meet."]
}

test "moving the seats until two strokes meet is reported, and the earlier stroke stays in front" {
  tab = open_cleared_level_save()
  level_left.draw_in_picture(tab, [(-200.0, 600.0), (200.0, 600.0)])
  level_right.draw_in_picture(tab, [(-200.0, 600.0), (200.0, 600.0)])
  expect tab.texts(css(".covered p")).is_empty()

  slide(tab, "Seats", "25")
  expect tab.has_text(css(".legend"), "faces 1–36.")
  expect tab.count(css(".seat-right .covered p")) == 1
    and tab.count(css(".seat-left .covered p")) == 0
}

fn shared_faces(tab: BrowserTab) -> Text {
  sentence = tab.texts(css(".legend strong")).join("")
  sentence.strip_prefix("Both seats see the hatched paper, on faces ") else sentence
}

test "the heights and the lean go by fives, and a hint says what height to choose" {
  tab = open_level_save()
  for (slider, most) in [("Left height", "45"), ("Right height", "45"), ("Lean", "40")] {
    expect ["min", "max", "step"].map(name => tab.attribute(slider, name) else "")
      == ["0", most, "5"]
  }

  expect tab.has_text(css(".setup"), "about 35° from 60 cm away, and 20° from 110 cm.")
}

test "each change of a height or the lean changes the shared faces, as one step to undo" {
  set_time_limit(120s)
  tab = open_cleared_level_save()
  slide(tab, "Left height", "30")
  slide(tab, "Right height", "30")
  upright = "2, 4, 6, 8, 10, 12, 25, 27, 29, 31, 33 and 35."
  expect shared_faces(tab) == upright
  slide(tab, "Lean", "30")
  expect shared_faces(tab) == "1–4, 6, 8, 29, 31 and 33–36."

  tab.click("Undo")
  expect shared_faces(tab) == upright
    and shows_setup(tab, Setup { left_height: 30, right_height: 30 })
  tab.click("Undo")
  expect shows_setup(tab, Setup { left_height: 30 })
  set_up(tab, Setup { left_height: 35, right_height: 15 })
  expect shared_faces(tab) == "2, 4, 6, 8, 10, 12, 29, 31, 33 and 35."
}

// Two true circles would share 74.1 mm², and work.tests has the exact size.
test "raising the eyes until two dots meet is reported, and lowering them gives the earlier page" {
  set_time_limit(120s)
  tab = open_cleared_level_save()
  tab.type("Size", "10")
  for seat in Seat.all {
    view_of(Setup {}, seat).draw_on_fan(tab, [(-350.0, 490.0)])
    tab.click("Gold ink")
  }

  expect tab.texts(css(".covered p")).is_empty()
  before = download_pages(tab)
  set_up(tab, Setup { left_height: 30, right_height: 30 })
  expect tab.texts(css(".covered p"))
    == ["73 mm² of this picture is under the left one’s ink, on face 10."]
  expect tab.count(css(".seat-right .covered p")) == 1

  set_up(tab, Setup {})
  expect tab.texts(css(".covered p")).is_empty() and download_pages(tab) == before
}

test "the heights, the lean and the page are the same after a reload" {
  set_time_limit(120s)
  tab = open_level_save()
  tab.store(:unsent, "guests", `{"names":["Amelia"]}`)
  setup = Setup { pleats: 24, spread: 110, seat_angle: 60, left_height: 45, lean: 40 }
  set_up(tab, setup)
  before = download_pages(tab)
  tab.reload()
  expect shows_setup(tab, setup) and shared_faces(tab) == "2, 4 and 6."
  expect download_pages(tab) == before
}

// The angle of one of the sketch's lines above the table, which is over 90 if it leans back.
fn slope_of(tab: BrowserTab, line: Str) -> F64 {
  [x1, y1, x2, y2] = ["x1", "y1", "x2", "y2"].map(name => {
    tab.attribute(css(".profile {line}"), name)?.to_float() else panic("a line has two ends")
  }) else panic("there are four")

  (y1 - y2).atan2(x2 - x1).to_degrees().round()
}

test "the sketch shows the lean and each seat's height" {
  tab = open_cleared_level_save()
  set_up(tab, Setup { left_height: 35, right_height: 15, lean: 20 })
  expect [".stand", ".plan-left .sight", ".plan-right .sight"].map(line => slope_of(tab, line))
    == [110.0, 35.0, 15.0]
}

test "a swipe up from Pleats leaves the fan alone, and a sideways drag is one step to undo" {
  set_time_limit(120s)
  tab = open_first_visit_on_phone()
  swipe(tab, "Pleats", from: 0.05, to: 0.05, up: 160.0)
  expect tab.value("Pleats") == "18" and tab.is_disabled("Undo")
  tab.reload()
  expect tab.value("Pleats") == "18"

  swipe(tab, "Pleats", from: 0.6, to: 0.0)
  expect tab.value("Pleats") == "8"
  tab.click("Undo")
  expect tab.value("Pleats") == "18" and tab.is_disabled("Undo")
}

test "a slider that's held changes just its readout, and letting go is one step to undo" {
  set_time_limit(120s)
  tab = open_first_visit()
  box = tab.bounding_box("Pleats")
  tab.point_at("Pleats", 0.6 * box.width, box.height / 2.0)
  tab.pointer_down()
  for share in [0.3, 0.0] { tab.point_at("Pleats", share * box.width, box.height / 2.0) }
  expect tab.texts(css("output[for=pleats]")) == ["8"]
  expect shared_faces(tab) == "1–2, 4, 33 and 35–36." and tab.is_disabled("Undo")

  tab.pointer_up()
  expect shared_faces(tab) == "2 and 15."
  tab.click("Undo")
  expect tab.value("Pleats") == "18" and tab.is_disabled("Undo")
}
