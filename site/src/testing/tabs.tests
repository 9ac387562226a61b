// Page tests aim at points of the fan, and read colors back, with their own arithmetic.
import json
import test_tabs { BrowserTab, TestColor, becomes_true, css, open_blank_tab, wait }
import ../draw/png { Picture }
import ../rules/frame { Frame }
import ../rules/geometry { Point, Vector }
import ../rules/helpers { Eye, eye_of, first_visit_setup }
import ../rules/sample { sample }
import ../rules/seat { Seat }
import ../rules/setup { Setup }
import ./colors { ink_name }

pub const left = css(".seat-left canvas")
pub const right = css(".seat-right canvas")
pub const folded = css(".turntable canvas")

// The sample as it was saved before there were heights and a lean.
pub fn level_save() -> Text {
  setup = `{"pleats":18,"spread":150,"seat_angle":45}`
  (backdrops, steps) = (json.encode(sample().backdrops), json.encode(sample().steps))
  "\{\"setup\":{setup},\"backdrops\":{backdrops},\"steps\":{steps}}"
}

// Most tests start from that old design, where a point of a level eye's picture is easy to work
// out.
pub fn open_level_save() -> BrowserTab {
  tab = open_blank_tab()
  tab.store(:local, "design", level_save())
  visit(tab)
}

pub fn open_first_visit() -> BrowserTab { visit(open_blank_tab()) }

pub fn open_phone() -> BrowserTab {
  tab = open_blank_tab()
  tab.add_touch_screen()
  tab.resize(390, 800)
  tab.visit("/")
  tab
}

// A finger goes between two shares of a slider's width, and `up` pixels up the screen.
pub fn swipe(tab: BrowserTab, slider: Str, from: F64, to: F64, up: F64 = 0.0) {
  tab.hover(slider)
  tab.scroll_by(slider, 0.0, tab.bounding_box(slider).y - 400.0)
  box = tab.bounding_box(slider)
  tab.finger_down(slider, from * box.width, box.height / 2.0)
  tab.finger_move(slider, to * box.width, box.height / 2.0 - up)
  tab.finger_up()
}

fn visit(tab: BrowserTab) -> BrowserTab {
  tab.visit("/")
  tab.resize(1440, 1200)
  wait(100ms)
  tab
}

// A point of a seat's canvas, from tenths of a millimeter to the right of the hub and above it.
// This is for a level eye, a fan that's upright, and Seats at 45.
pub fn on_canvas(tab: BrowserTab, canvas: Str, x: F64, y: F64) -> (F64, F64) {
  width = tab.bounding_box(canvas).width
  room = 1562.5
  (width / 2.0 + x * width / room, (0.8 * room - 250.0 - y) * width / room)
}

pub fn ink_at(tab: BrowserTab, canvas: Str, x: F64, y: F64) -> Text {
  (column, row) = on_canvas(tab, canvas, x, y)
  ink_name(tab.color_at(canvas, column, row))
}

pub fn folded_ink_at(tab: BrowserTab, x: F64, y: F64) -> Text {
  scale = tab.bounding_box(folded).width / 2000.0
  ink_name(tab.color_at(folded, (1000.0 + x) * scale, (1000.0 - y) * scale))
}

pub fn open_cleared_level_save() -> BrowserTab {
  tab = open_level_save()
  tab.click("Clear the left picture")
  tab.click("Clear the right picture")
  tab
}

pub fn aim(tab: BrowserTab, canvas: Str, x: F64, y: F64) {
  (column, row) = on_canvas(tab, canvas, x, y)
  tab.point_at(canvas, column, row)
}

// Presses at the first point and drags through the rest, without letting go.
pub fn start_stroke(tab: BrowserTab, canvas: Str, points: [(F64, F64)]) {
  for i, (x, y) in points {
    aim(tab, canvas, x, y)
    if i == 0 { tab.pointer_down() }
  }
}

pub fn stroke(tab: BrowserTab, canvas: Str, points: [(F64, F64)]) {
  start_stroke(tab, canvas, points)
  tab.pointer_up()
}

// The middle of the last face, as the right seat sees it. The left seat sees it as a sliver.
pub const on_last_face = (405.0, 176.0)

// Puts a gold dot on the last face from the right, and then paints all over it from the left.
pub fn draw_overlap(tab: BrowserTab) {
  tab.click("Gold ink")
  stroke(tab, right, [on_last_face])
  tab.click("Teal ink")
  tab.type("Size", "10")
  stroke(tab, left, [(330.0, 150.0), (500.0, 220.0)])
}

pub fn add_guest(tab: BrowserTab, name: Str) {
  tab.type("Add a guest", name)
  tab.press("enter")
}

// A seat's canvas at any settings. All that's taken from the page's own code is where on the canvas
// the hub is, and the scale.
pub data View { canvas: Text, eye: Eye, frame: Frame }

pub fn view_of(setup: Setup, seat: Seat) -> View {
  canvas = if seat == :left { left } else { right }
  View { canvas, eye: eye_of(setup, seat), frame: frame.for_seat(setup, seat) }
}

pub fn View.on_canvas(self, tab: BrowserTab, point: Point) -> Point {
  width = tab.bounding_box(@canvas).width
  @frame.hub(width) + Point { x: point.x, y: -point.y } * (width / @frame.width)
}

pub fn View.color_at(self, tab: BrowserTab, point: Point) -> TestColor {
  pixel = @on_canvas(tab, point)
  tab.color_at(@canvas, pixel.x, pixel.y)
}

pub fn View.stroke(self, tab: BrowserTab, points: [Point]) {
  for i, point in points {
    pixel = @on_canvas(tab, point)
    tab.point_at(@canvas, pixel.x, pixel.y)
    if i == 0 { tab.pointer_down() }
  }

  tab.pointer_up()
}

pub const to_right = "Copy the left picture to the right"
pub const to_left = "Copy the right picture to the left"

// A place is in the fan's middle plane, in tenths of a millimeter from the hub.
pub fn in_picture(seat: Seat, place: (F64, F64), setup: Setup = first_visit_setup) -> Point {
  view_of(setup, seat).eye.picture_of(Vector { x: place.0, y: place.1 })
}

pub fn inks_at(tab: BrowserTab, seat: Seat, places: [(F64, F64)]) -> List<Text> {
  seen = view_of(first_visit_setup, seat)
  places.map(place => ink_name(seen.color_at(tab, in_picture(seat, place))))
}

pub fn draw(tab: BrowserTab, seat: Seat, places: [(F64, F64)], setup: Setup = first_visit_setup) {
  view_of(setup, seat).stroke(tab, places.map(place => in_picture(seat, place, setup: setup)))
}

pub fn open_cleared_first_visit() -> BrowserTab {
  tab = open_first_visit()
  for seat in Seat.all { tab.click("Clear the {seat.name} picture") }
  tab
}

fn sliders_for(setup: Setup) -> List<(Text, Text)> {
  [
    ("Pleats", "{setup.pleats}"), ("Spread", "{setup.spread}"), ("Seats", "{setup.seat_angle}"),
    ("Left height", "{setup.left_height}"), ("Right height", "{setup.right_height}"),
    ("Lean", "{setup.lean}"),
  ]
}

pub fn shows_setup(tab: BrowserTab, setup: Setup) -> Bool {
  sliders_for(setup).all(((slider, value)) => tab.value(slider) == value)
}

pub fn set_up(tab: BrowserTab, setup: Setup) {
  for (slider, value) in sliders_for(setup) {
    if tab.value(slider) != value { tab.type(slider, value) }
  }

  tab.focus("Size")
}

pub fn open_printing(tab: BrowserTab) {
  tab.set_frame_rate(5)
  tab.click("Print…")
  expect becomes_true(20s, () => tab.is_enabled("Print now"))
}

// The Print dialog's pictures, in its own order.
pub fn download_pages(tab: BrowserTab) -> List<Picture> {
  earlier = tab.downloads().size
  open_printing(tab)
  for title in tab.texts(css("figcaption strong")) { tab.click("Download {title}") }
  wait(1s)
  tab.click("Close")
  tab.downloads()[earlier..].map(file => png.decode(file.body))
}
