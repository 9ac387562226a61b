import test_tabs { BrowserTab, css }
import ../helpers { ink_at, left, open_blank_page, right, stroke }

with test_tabs

fn slide(tab: BrowserTab, slider: Str, to: Str) {
  tab.type(slider, to)
  tab.focus("Size")
}

test "both pictures are carried onto a fan with other pleats, as one step to undo" {
  tab = open_blank_page()
  stroke(tab, left, [(-200.0, 600.0), (200.0, 600.0)])
  slide(tab, "Pleats", "9")
  expect tab.has_text(css(".legend"), "faces 1–2 and 17–18.")
  expect [-150.0, -30.0, 50.0, 150.0].all(x => ink_at(tab, left, x, 600.0) == "sapphire")
  expect ink_at(tab, right, 50.0, 600.0) == "white"

  tab.click("Undo")
  expect tab.value("Pleats") == "18" and tab.has_text(css(".legend"), "faces 1–4 and 33–36.")
}

// At a spread of 110 degrees the faces slope by 70, so a seat at 45 only sees both sides of a pleat
// that's more than 68 degrees from upright. The outermost is at 55.
test "a narrow fan has no shared faces" {
  tab = open_blank_page()
  slide(tab, "Spread", "110")
  expect tab.texts(css(".legend"))
    == ["No face is seen from both seats, so the two pictures can’t meet."]
}

test "moving the seats until two strokes meet is reported, and the earlier stroke stays in front" {
  tab = open_blank_page()
  stroke(tab, left, [(-200.0, 600.0), (200.0, 600.0)])
  stroke(tab, right, [(-200.0, 600.0), (200.0, 600.0)])
  expect tab.texts(css(".covered p")).is_empty()

  slide(tab, "Seats", "25")
  expect tab.has_text(css(".legend"), "faces 1–36.")
  expect tab.count(css(".seat-right .covered p")) == 1
    and tab.count(css(".seat-left .covered p")) == 0
}
