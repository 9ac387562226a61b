// Looking at the fan from across a table. The eye is far enough away for its lines of sight to be
// parallel. A *picture* is the flat image that it sees, with the room's upright kept upright.
import ./fan { Face, Fan }
import ./geometry { Point, Vector, from_room }

// These are unit vectors, in the fan's own axes.
pub data Viewpoint { to_eye: Vector, rightward: Vector, upward: Vector }

// The eye is `degrees` round the table to the right of straight in front, and less than a quarter
// turn either way. It's `height` degrees above the table, and the fan leans back by `lean` degrees.
pub fn Viewpoint.new(degrees: F64, height: F64 = 0.0, lean: F64 = 0.0) -> Viewpoint {
  (sin, cos) = (degrees.to_radians().sin(), degrees.to_radians().cos())
  (rise, run) = (height.to_radians().sin(), height.to_radians().cos())
  Viewpoint {
    to_eye: from_room(Vector { x: sin * run, y: rise, z: cos * run }, lean),
    rightward: from_room(Vector { x: cos, z: -sin }, lean),
    upward: from_room(Vector { x: -sin * rise, y: run, z: -cos * rise }, lean),
  }
}

pub fn Viewpoint.project(self, point: Vector) -> Point {
  Point { x: point.dot(@rightward), y: point.dot(@upward) }
}

// Where a point of the fan's middle plane is in the picture.
pub fn Viewpoint.from_plane(self, point: Point) -> Point {
  @project(Vector { x: point.x, y: point.y })
}

pub fn Viewpoint.to_plane(self, point: Point) -> Point {
  slope = @upward.x / @rightward.x
  y = (point.y - slope * point.x) / (@upward.y - slope * @rightward.y)
  Point { x: (point.x - @rightward.y * y) / @rightward.x, y }
}

// A face that's all but edge on shows nothing, and a picture can't be carried onto it.
pub fn Viewpoint.sees_front_of(self, face: Face) -> Bool { face.normal.dot(@to_eye) > 1e-4 }

// The faces' numbers, in an order in which none is hidden by an earlier one. Each face has a wedge
// of the fan to itself, and a line of sight comes to the eye through wedges that point more and
// more its way. For an eye that's well above the fan, the last of those is partway round.
pub fn Viewpoint.back_to_front(self, fan: Fan) -> List<Int> {
  List.filled_by(fan.faces.size, i => i).sorted_by(i => {
    middle = fan.creases[i].direction + fan.creases[i + 1].direction
    middle.x * @to_eye.x + middle.y * @to_eye.y
  })
}

// How a face's two axes look in a picture.
pub data Projection { along: Point, across: Point }

pub fn Viewpoint.projection(self, face: Face) -> Projection {
  Projection { along: @project(face.along), across: @project(face.across) }
}

pub fn Projection.to_face(self, point: Point) -> Point {
  Point { x: point.cross(@across), y: @along.cross(point) } / @along.cross(@across)
}
