// Every length in the rules is in tenths of a millimeter, and y points up.

pub data Point { x: F64 = 0.0, y: F64 = 0.0 }
pub Point is vector

// The point at this distance from the origin, `angle` radians clockwise from straight up.
pub fn polar(distance: F64, angle: F64) -> Point {
  Point { x: distance * angle.sin(), y: distance * angle.cos() }
}

pub fn Point.length(self) -> F64 { (@x * @x + @y * @y).sqrt() }
pub fn Point.angle(self) -> F64 { @x.atan2(@y) }
pub fn Point.dot(self, other: Point) -> F64 { @x * other.x + @y * other.y }
pub fn Point.cross(self, other: Point) -> F64 { @x * other.y - @y * other.x }

// A point in space. The fan's hub is the origin, y runs up the middle of the fan, and z points out
// of its front. So when the fan leans, these axes lean with it.
pub data Vector { x: F64 = 0.0, y: F64 = 0.0, z: F64 = 0.0 }
pub Vector is vector

pub fn Vector.dot(self, other: Vector) -> F64 { @x * other.x + @y * other.y + @z * other.z }
pub fn Vector.length(self) -> F64 { @dot(self).sqrt() }

pub fn Vector.cross(self, other: Vector) -> Vector {
  Vector {
    x: @y * other.z - @z * other.y,
    y: @z * other.x - @x * other.z,
    z: @x * other.y - @y * other.x,
  }
}

// A direction in the room, where y is straight up, in the axes of a fan that leans back.
pub fn from_room(direction: Vector, lean_degrees: F64) -> Vector {
  (sin, cos) = (lean_degrees.to_radians().sin(), lean_degrees.to_radians().cos())
  Vector {
    x: direction.x,
    y: direction.y * cos - direction.z * sin,
    z: direction.y * sin + direction.z * cos,
  }
}
