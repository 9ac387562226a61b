import ./fan { Fan }
import ./geometry { Point, Vector }
import ./seat { Seat }
import ./setup { Setup }

// This is written out, so that it checks the sample's own.
pub const first_visit_setup = Setup { seat_angle: 55, left_height: 25, right_height: 25, lean: 30 }

// Each seat has a height of its own, so that using the wrong one shows.
pub const uneven_setup = Setup { seat_angle: 50, left_height: 40, right_height: 10, lean: 25 }

// An eye that's `degrees` round to the right and `height` degrees up, and the lean of the fan that
// it looks at. The rules turn the eye into the fan's axes, and these tests tip the fan in the room.
pub data Eye { degrees: F64, height: F64 = 0.0, lean: F64 = 0.0 }

pub fn eye_of(setup: Setup, seat: Seat) -> Eye {
  (degrees, height) = match seat {
    :left => (-setup.seat_angle, setup.left_height)
    :right => (setup.seat_angle, setup.right_height)
  }

  Eye { degrees: F64(degrees), height: F64(height), lean: F64(setup.lean) }
}

// The way to the eye, and its picture's right and up, in the room.
pub fn Eye.axes(self) -> (Vector, Vector, Vector) {
  (round, up) = (@degrees.to_radians(), @height.to_radians())
  toward = Vector { x: round.sin(), y: up.tan(), z: round.cos() } * up.cos()
  rightward = Vector { y: 1.0 }.cross(toward) / up.cos()
  (toward, rightward, toward.cross(rightward))
}

// Where a point of the upright peacock is once that leans.
pub fn Eye.tipped(self, point: Vector) -> Vector {
  (sin, cos) = (@lean.to_radians().sin(), @lean.to_radians().cos())
  Vector { x: point.x } + Vector { y: cos, z: -sin } * point.y + Vector { y: sin, z: cos } * point.z
}

// Where a point of the upright peacock is in the picture.
pub fn Eye.picture_of(self, point: Vector) -> Point {
  (_, rightward, upward) = @axes()
  Point { x: @tipped(point).dot(rightward), y: @tipped(point).dot(upward) }
}

// The line of sight through a point of the picture, as it would be if the peacock were stood up
// again. That's a point on it, and the way to the eye.
pub fn Eye.ray(self, seen_at: Point) -> (Vector, Vector) {
  (toward, rightward, upward) = @axes()
  back_up = Eye { ..self, lean: -@lean }
  (back_up.tipped(rightward * seen_at.x + upward * seen_at.y), back_up.tipped(toward))
}

pub data Hit { face: Int, point: Point, nearness: F64 }

// A plain ray caster, to check the shadows against. It follows the line of sight through a point
// of a picture, tries every face, and keeps the nearest hit.
pub fn first_hit(fan: Fan, eye: Eye, seen_at: Point) -> Hit? {
  (start, to_eye) = eye.ray(seen_at)
  var hits = List<Hit>()
  for i, face in fan.faces {
    nearness = -start.dot(face.normal) / to_eye.dot(face.normal)
    place = start + to_eye * nearness
    point = Point { x: place.dot(face.along), y: place.dot(face.across) }
    if margin(fan.outline, point) >= 0.0 { hits.push(Hit { face: i, point, nearness }) }
  }

  hits.max_by(hit => hit.nearness)
}

// How far inside a counterclockwise outline a point is. It's negative outside.
pub fn margin(outline: [Point], point: Point) -> F64 {
  var least = 1e9
  for i, corner in outline {
    edge = outline[(i + 1) % outline.size] - corner
    least = min(least, edge.cross(point - corner) / edge.length())
  }

  least
}

// How squarely a face's printed side is turned to the eye. It's negative for its back.
pub fn facing(fan: Fan, eye: Eye, face: Int) -> F64 {
  eye.tipped(fan.faces[face].normal).dot(eye.axes().0)
}

// Whether the printed side of a face is the first thing that's seen in line with a point of it.
pub fn is_first_seen(fan: Fan, eye: Eye, face: Int, point: Point) -> Bool {
  facing(fan, eye, face) > 1e-4
    and first_hit(fan, eye, eye.picture_of(fan.faces[face].at(point)))?.face == face
}
