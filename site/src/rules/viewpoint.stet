// Looking at the fan from across a table. The eye is level with the fan, and far enough away for
// its lines of sight to be parallel. A *picture* is the flat image that it sees.
import ./fan { Face, Fan }
import ./geometry { Point, Vector }

// The eye is `degrees` to the right of straight in front, and at most a quarter turn either way.
pub data Viewpoint { degrees: F64, to_eye: Vector, rightward: Vector }

pub fn Viewpoint.new(degrees: F64) -> Viewpoint {
  (sin, cos) = (degrees.to_radians().sin(), degrees.to_radians().cos())
  Viewpoint { degrees, to_eye: Vector { x: sin, z: cos }, rightward: Vector { x: cos, z: -sin } }
}

pub fn Viewpoint.project(self, point: Vector) -> Point {
  Point { x: point.dot(@rightward), y: point.y }
}

// Where a point of the fan's middle plane is in the picture. That plane is only narrowed.
pub fn Viewpoint.from_plane(self, point: Point) -> Point {
  Point { x: point.x * @rightward.x, y: point.y }
}

pub fn Viewpoint.to_plane(self, point: Point) -> Point {
  Point { x: point.x / @rightward.x, y: point.y }
}

// A face that's all but edge on shows nothing, and a picture can't be carried onto it.
pub fn Viewpoint.sees_front_of(self, face: Face) -> Bool { face.normal.dot(@to_eye) > 1e-4 }

// The faces' numbers, in an order in which none is hidden by an earlier one. Each face has a wedge
// of the fan to itself, and a line of sight crosses the wedges in turn, from the eye's side.
pub fn Viewpoint.back_to_front(self, fan: Fan) -> List<Int> {
  count = fan.faces.size
  List.filled_by(count, i => if @degrees < 0.0 { count - 1 - i } else { i })
}

// How a face's two axes look in a picture.
pub data Projection { along: Point, across: Point }

pub fn Viewpoint.projection(self, face: Face) -> Projection {
  Projection { along: @project(face.along), across: @project(face.across) }
}

pub fn Projection.to_picture(self, point: Point) -> Point { @along * point.x + @across * point.y }

pub fn Projection.to_face(self, point: Point) -> Point {
  Point { x: point.cross(@across), y: @along.cross(point) } / @along.cross(@across)
}
