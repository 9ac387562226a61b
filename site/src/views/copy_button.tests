import test_tabs { BrowserTab, css }
import ../helpers { ink_name, open_first_visit, view_of }
import ../rules/geometry { Point, Vector }
import ../rules/seat { Seat }
import ../rules/setup { Setup }

with test_tabs

const to_right = "Copy the left picture to the right"
const to_left = "Copy the right picture to the left"
const seated = Setup { seat_angle: 55, left_height: 25, right_height: 25, lean: 30 }

// A place is in the fan's middle plane, in tenths of a millimeter from the hub.
fn in_picture(seat: Seat, place: (F64, F64), setup: Setup = seated) -> Point {
  view_of(setup, seat).eye.picture_of(Vector { x: place.0, y: place.1 })
}

fn inks_at(tab: BrowserTab, seat: Seat, places: [(F64, F64)]) -> List<Text> {
  seen = view_of(seated, seat)
  places.map(place => ink_name(seen.color_at(tab, in_picture(seat, place))))
}

fn draw(tab: BrowserTab, seat: Seat, places: [(F64, F64)], setup: Setup = seated) {
  view_of(setup, seat).stroke(tab, places.map(place => in_picture(seat, place, setup: setup)))
}

fn open_cleared() -> BrowserTab {
  tab = open_first_visit()
  for seat in Seat.all { tab.click("Clear the {seat.name} picture") }
  tab
}

// A line across the top of the fan, clear of the hatching.
const line = [(-260.0, 650.0), (260.0, 650.0)]
const middle = (0.0, 650.0)

// These keep off the ridges, where a pixel is a blend.
const along_line = [(-180.0, 650.0), (0.0, 650.0), (180.0, 650.0)]

fn draw_line_with_gap(tab: BrowserTab) {
  tab.click("Teal ink")
  draw(tab, :left, line)
  tab.click("Eraser")
  tab.type("Size", "10")
  draw(tab, :left, [middle])
}

test "Copy is disabled while its picture has no marks, whatever its background" {
  set_time_limit(120s)
  tab = open_cleared()
  expect tab.is_disabled(to_right) and tab.is_disabled(to_left)
  tab.type("Background of the left picture", "On sky")
  expect tab.is_disabled(to_right) and tab.is_disabled(to_left)
  draw(tab, :left, [middle])
  expect tab.is_enabled(to_right) and tab.is_disabled(to_left)
  tab.click(to_right)
  expect tab.is_enabled(to_left) and tab.value("Background of the right picture") == "white"
}

test "a copied line has its gap, and then belongs to the other picture" {
  set_time_limit(120s)
  tab = open_cleared()
  draw_line_with_gap(tab)
  tab.click(to_right)
  expect inks_at(tab, :right, along_line) == ["teal", "white", "teal"]

  tab.click("Berry ink")
  tab.type("Size", "4")
  draw(tab, :left, [middle])
  expect inks_at(tab, :right, along_line) == ["teal", "white", "teal"]

  draw(tab, :right, [along_line[2]])
  tab.click("Eraser")
  draw(tab, :right, [along_line[0]])
  expect inks_at(tab, :right, along_line) == ["white", "white", "berry"]
  expect inks_at(tab, :left, along_line) == ["teal", "berry", "teal"]
}

const on_top = "The copy is on top of the right picture’s marks. Undo takes it back."

test "a copy goes on top of the other picture's marks, erases none of them, and says so" {
  set_time_limit(120s)
  tab = open_cleared()
  draw_line_with_gap(tab)
  tab.click(to_right)
  expect not tab.is_visible(on_top)
  tab.click("Undo")

  tab.click("Gold ink")
  draw(tab, :right, line)
  tab.click(to_right)
  expect inks_at(tab, :right, along_line + [(200.0, 700.0)]) == ["teal", "gold", "teal", "gold"]
  expect tab.is_visible(on_top)
  tab.set_printing(true)
  expect not tab.is_visible(on_top)
  tab.set_printing(false)

  tab.click("Undo")
  expect inks_at(tab, :right, along_line) == ["gold", "gold", "gold"]
}

test "a copied name replaces the other picture's, which is said, and the Name tool moves it" {
  set_time_limit(120s)
  tab = open_cleared()
  tab.store(:unsent, "guests", `{"names":["███"]}`)
  low = (20.0, 450.0)
  high = (20.0, 660.0)
  tab.click("Name")
  tab.type("Size", "1")
  draw(tab, :right, [low])

  // A picture with no name leaves the other's alone.
  tab.click("Brush")
  draw(tab, :left, [(0.0, 800.0)])
  tab.click(to_right)
  expect tab.is_visible(on_top) and inks_at(tab, :right, [low, high]) == ["sapphire", "white"]

  tab.click("Name")
  tab.click("Berry ink")
  draw(tab, :left, [high])
  tab.click(to_right)
  expect inks_at(tab, :right, [low, high]) == ["white", "berry"]
  expect tab.is_visible(
    "The copy is on top of the right picture’s marks, and its name replaces the one there. Undo takes it back."
  )

  draw(tab, :right, [low])
  expect inks_at(tab, :right, [low, high]) == ["berry", "white"]
  expect inks_at(tab, :left, [low, high]) == ["white", "berry"]
}

test "each view's heading and controls are whole and apart, from a phone up" {
  set_time_limit(120s)
  tab = open_first_visit()
  for width in [320, 390, 770, 1200, 1360, 1440] {
    tab.resize(width, 1400)
    expect not tab.overflows_horizontally(css("html"))
    for seat in Seat.all {
      header = tab.bounding_box(css(".seat-{seat.name} > header"))
      boxes = tab.bounding_boxes(css(".seat-{seat.name} > header > *"))
      expect boxes.size == 4 and boxes[0].height < 30.0 and boxes[1].y.is_near(boxes[3].y, 2.0)
      for i, box in boxes {
        expect header.x <= box.x and box.x + box.width <= header.x + header.width
        expect boxes[..i].all(
          earlier => earlier.x + earlier.width <= box.x or earlier.y + earlier.height <= box.y
        )
      }

      for part in ["h2", "select", "button:first-of-type", "button:last-of-type"] {
        expect not tab.overflows_horizontally(css(".seat-{seat.name} > header > {part}"))
      }
    }
  }

  tab.resize(390, 800)
  for seat in Seat.all {
    tab.type("Background of the {seat.name} picture", "On sky")
    tab.click("Copy the {seat.name} picture to the {seat.other().name}")
    tab.click("Clear the {seat.name} picture")
    expect tab.is_disabled("Clear the {seat.name} picture")
  }
}
