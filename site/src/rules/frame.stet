// The part of a picture that a canvas shows.
import ./fan { radius }
import ./geometry { Point }
import ./viewpoint { Viewpoint }

// The hub is in the middle from side to side, and this far above the bottom edge.
const hub_height = 250.0
const least_height = 1250.0

pub data Frame { width: F64, height: F64 }

// Room for the fan as a seat sees it, at five units wide to four high.
pub fn for_seat(viewpoint: Viewpoint) -> Frame {
  width = max(least_height * 1.25, 2.0 * radius * viewpoint.rightward.x + 180.0)
  Frame { width, height: width / 1.25 }
}

// Room for the fan however it's turned.
pub const for_turning = Frame { width: least_height * 1.6, height: least_height }

// Where the hub is, from the top left corner of a canvas that's `canvas_width` wide.
pub fn Frame.hub(self, canvas_width: F64) -> Point {
  Point { x: @width / 2.0, y: @height - hub_height } * (canvas_width / @width)
}

pub fn Frame.to_picture(self, on_canvas: Point, canvas_width: F64) -> Point {
  offset = (on_canvas - @hub(canvas_width)) * (@width / canvas_width)
  Point { x: offset.x, y: -offset.y }
}
