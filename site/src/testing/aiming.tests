// Page tests aim at a canvas, and read its colors back, with their own arithmetic. A `View` has the
// settings that this assumes, and each of its methods is named for the coordinates that it takes.
import test_tabs { BrowserTab, TestColor, css }
import ../rules/frame { Frame }
import ../rules/geometry { Point, Vector }
import ../rules/helpers { Eye, eye_of, first_visit_setup }
import ../rules/seat { Seat }
import ../rules/setup { Setup }
import ./colors { ink_name }

pub const left_canvas = css(".seat-left canvas")
pub const right_canvas = css(".seat-right canvas")
pub const turntable_canvas = css(".turntable canvas")

// Both of these are in tenths of a millimeter, to the right of the hub and above it. A point in the
// picture is as the eye sees it. A place on the fan is in its middle plane, and is the same place
// for every eye.
pub type InPicture = (F64, F64)
pub type OnFan = (F64, F64)

// A canvas, the eye that it shows the fan from, and the part of that eye's picture that fits in it.
pub data View { canvas: Text, eye: Eye, frame: Frame }

// These are for the level save, with its level eyes, an upright fan and Seats at 45°. Their frames
// are written out, so they take nothing from the page's own code.
const level_frame = Frame { width: 1562.5, height: 1250.0, bottom: -250.0 }
pub const level_left = View { canvas: left_canvas, eye: Eye { degrees: -45.0 }, frame: level_frame }

pub const level_right = View {
  canvas: right_canvas,
  eye: Eye { degrees: 45.0 },
  frame: level_frame,
}

// Its eye is at the front, so once it's turned, only points in the picture make sense.
pub const level_turntable = View {
  canvas: turntable_canvas,
  eye: Eye { degrees: 0.0 },
  frame: Frame { ..level_frame, width: 2000.0 },
}

// A seat's view at any settings. Only its frame is taken from the page's own code.
pub fn view_of(setup: Setup, seat: Seat) -> View {
  canvas = if seat == :left { left_canvas } else { right_canvas }
  View { canvas, eye: eye_of(setup, seat), frame: frame.for_seat(setup, seat) }
}

pub const first_visit_left = view_of(first_visit_setup, :left)
pub const first_visit_right = view_of(first_visit_setup, :right)

pub fn View.picture_of(self, place: OnFan) -> Point {
  @eye.picture_of(Vector { x: place.0, y: place.1 })
}

// This is from the canvas's top left corner.
pub fn View.pixel_for_picture(self, tab: BrowserTab, x: F64, y: F64) -> (F64, F64) {
  scale = tab.bounding_box(@canvas).width / @frame.width
  ((@frame.width / 2.0 + x - @frame.middle) * scale, (@frame.bottom + @frame.height - y) * scale)
}

pub fn View.aim_in_picture(self, tab: BrowserTab, x: F64, y: F64) {
  (column, row) = @pixel_for_picture(tab, x, y)
  tab.point_at(@canvas, column, row)
}

// Presses at the first point and drags through the rest, without letting go.
pub fn View.drag_in_picture(self, tab: BrowserTab, points: [InPicture]) {
  for i, (x, y) in points {
    @aim_in_picture(tab, x, y)
    if i == 0 { tab.pointer_down() }
  }
}

pub fn View.draw_in_picture(self, tab: BrowserTab, points: [InPicture]) {
  @drag_in_picture(tab, points)
  tab.pointer_up()
}

pub fn View.draw_on_fan(self, tab: BrowserTab, places: [OnFan]) {
  points = places.map(place => @picture_of(place))
  @draw_in_picture(tab, points.map(point => (point.x, point.y)))
}

pub fn View.color_in_picture(self, tab: BrowserTab, x: F64, y: F64) -> TestColor {
  (column, row) = @pixel_for_picture(tab, x, y)
  tab.color_at(@canvas, column, row)
}

pub fn View.ink_in_picture(self, tab: BrowserTab, x: F64, y: F64) -> Text {
  ink_name(@color_in_picture(tab, x, y))
}

pub fn View.inks_on_fan(self, tab: BrowserTab, places: [OnFan]) -> List<Text> {
  points = places.map(place => @picture_of(place))
  points.map(point => @ink_in_picture(tab, point.x, point.y))
}

// This is for a canvas with the flat sheet of 18 pleats at its top. The point is at a distance from
// the hub, and `faces` of the way round from the sheet's left edge.
pub fn color_on_flat_sheet(tab: BrowserTab, canvas: Str, distance: F64, faces: F64) -> TestColor {
  scale = tab.bounding_box(canvas).width / 1900.0
  angle = (320.0 * faces / 36.0 - 160.0).to_radians()
  (x, y) = (950.0 + distance * angle.sin(), 950.0 - distance * angle.cos())
  tab.color_at(canvas, x * scale, y * scale)
}

// The middle of the last face, in `level_right`. The left seat sees it as a sliver.
pub const on_last_face: InPicture = (405.0, 176.0)

// A line in `level_left` that goes over that.
pub const over_last_face: List<InPicture> = [(330.0, 150.0), (500.0, 220.0)]

// Puts a gold dot on the last face from the right, and then paints all over it from the left.
pub fn draw_level_overlap(tab: BrowserTab) {
  tab.click("Gold ink")
  level_right.draw_in_picture(tab, [on_last_face])
  tab.click("Teal ink")
  tab.type("Size", "10")
  level_left.draw_in_picture(tab, over_last_face)
}
