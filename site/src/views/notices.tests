import test_tabs { BrowserTab, TestColor, css }
import ../helpers { draw_overlap, left, on_canvas, on_last_face, open_blank_page, right }

with test_tabs

// The pixels along a short level line of a seat's picture.
fn pixels_near(tab: BrowserTab, canvas: Str, place: (F64, F64)) -> List<TestColor> {
  (x, y) = on_canvas(tab, canvas, place.0, place.1)
  List.filled_by(12, i => tab.color_at(canvas, x + F64(i - 6), y))
}

fn is_orange(color: TestColor) -> Bool { color.r > color.b + 50 and color.g > color.b + 20 }
fn is_pink(color: TestColor) -> Bool { color.r > color.g + 100 and color.b > color.g + 50 }

// The faces slope by 62 degrees, so a seat at 45 sees both sides of a ridge once the pleat is more
// than 58 degrees from upright. Each face takes up 150 / 36 degrees, from 75.
test "the faces that both seats see are named and hatched, and the others aren't" {
  tab = open_blank_page()
  expect tab.texts(css(".legend strong"))
    == ["Both seats see the hatched paper, on faces 1–4 and 33–36."]
  expect pixels_near(tab, right, on_last_face).any(is_orange)
  expect pixels_near(tab, left, (-405.0, 176.0)).any(is_orange)
  expect not pixels_near(tab, right, (20.0, 600.0)).any(is_orange)
}

// The dot is 3.6 mm across, so it looks like 10 mm², on a face that's foreshortened to 0.52.
test "a stroke over the other seat's ink is reported, until it's undone" {
  tab = open_blank_page()
  expect tab.texts(css(".covered p")).is_empty()
  draw_overlap(tab)
  expect tab.texts(css(".covered p"))
    == ["19 mm² of this picture is under the right one’s ink, on face 36."]
  expect tab.count(css(".seat-left .covered p")) == 1
  expect pixels_near(tab, right, on_last_face).any(is_pink)

  tab.click("Bring the left picture to the front")
  expect tab.texts(css(".covered p"))
    == ["19 mm² of this picture is under the left one’s ink, on face 36."]

  tab.click("Undo")
  tab.click("Undo")
  expect tab.texts(css(".covered p")).is_empty()
  expect not pixels_near(tab, right, on_last_face).any(is_pink)
}

test "a brush that keeps to its own faces stays clear of the other picture" {
  tab = open_blank_page()
  tab.click("Own faces only")
  draw_overlap(tab)
  expect tab.texts(css(".covered p")).is_empty()
}
