import ./seat { Seat }
import ./setup { Setup }

test "the whole fan is inside a seat's frame" (setup: Setup, seat: Seat) {
  (fan, viewpoint) = (setup.fan(), setup.viewpoint(seat))
  frame = for_seat(viewpoint)
  top_left = frame.to_picture(Point {}, 500.0)
  bottom_right = frame.to_picture(Point { x: 500.0, y: 400.0 }, 500.0)
  for face in fan.faces {
    for corner in fan.outline {
      seen = viewpoint.project(face.at(corner))
      expect top_left.x < seen.x < bottom_right.x and bottom_right.y < seen.y < top_left.y
    }
  }
}
