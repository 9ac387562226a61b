// The part of a picture that a canvas shows.
import ./fan { radius }
import ./geometry { Point, polar }
import ./seat { Seat }
import ./setup { Setup }
import ./support { Support }
import ./viewpoint { Viewpoint }

// How far the peacock can be turned each way, in degrees.
pub const farthest_turn = 80.0

const least_height = 1250.0

// The room that's left round the peacock.
const room_above = 80.0
pub const room_below = 50.0
const room_beside = 90.0

// `middle` and `bottom` are where the middle of its bottom edge is in the picture.
pub data Frame { width: F64, height: F64, middle: F64 = 0.0, bottom: F64 }

// Room for the peacock as a seat sees it, at five units wide to four high.
pub fn for_seat(setup: Setup, seat: Seat) -> Frame {
  viewpoint = setup.viewpoint(seat)
  (bottom, top) = span_of(levels_of(setup, viewpoint))

  // It's as wide as a fan at its fullest spread, so that it holds still when that changes.
  (left, right) = span_of(List.filled_by(37, i => {
    viewpoint.from_plane(polar(radius, (5.0 * F64(i - 18)).to_radians())).x
  }))

  width = max(1.25 * height_for(bottom, top), right - left + 2.0 * room_beside)
  Frame { width, height: width / 1.25, middle: (left + right) / 2.0, bottom: bottom - room_below }
}

// Room for the peacock however it's turned or closed, so that it holds still meanwhile.
pub fn for_turning(setup: Setup) -> Frame {
  turns = List.filled_by(17, i => farthest_turn * F64(i - 8) / 8.0)
  (bottom, _) = span_of(turns.flat_map(turn => levels_of(setup, setup.viewpoint_at(turn))))
  height = height_for(bottom, radius)
  Frame { width: 1.6 * height, height, bottom: bottom - room_below }
}

fn height_for(bottom: F64, top: F64) -> F64 {
  max(least_height, top - bottom + room_above + room_below)
}

// How high in the picture each corner of the peacock is.
fn levels_of(setup: Setup, viewpoint: Viewpoint) -> List<F64> {
  fan = setup.fan()
  corners = fan.faces.flat_map(face => fan.outline.map(corner => face.at(corner)))
  (corners + Support(fan, setup.lean).foot()).map(corner => viewpoint.project(corner).y)
}

fn span_of(numbers: [F64]) -> (F64, F64) {
  (numbers.min() else panic("there are corners"), numbers.max() else panic("there are corners"))
}

// Where the hub is, from the top left corner of a canvas that's `canvas_width` wide.
pub fn Frame.hub(self, canvas_width: F64) -> Point {
  Point { x: @width / 2.0 - @middle, y: @height + @bottom } * (canvas_width / @width)
}

pub fn Frame.to_picture(self, on_canvas: Point, canvas_width: F64) -> Point {
  offset = (on_canvas - @hub(canvas_width)) * (@width / canvas_width)
  Point { x: offset.x, y: -offset.y }
}
