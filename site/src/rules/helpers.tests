import ./fan { Fan }
import ./geometry { Point, Vector }

pub data Hit { face: Int, point: Point, nearness: F64 }

// A plain ray caster, to check the shadows against. It follows the line of sight through a point
// of a picture, tries every face in the room, and keeps the nearest hit.
pub fn first_hit(fan: Fan, degrees: F64, seen_at: Point) -> Hit? {
  angle = degrees.to_radians()
  to_eye = Vector { x: angle.sin(), z: angle.cos() }
  start = Vector { x: seen_at.x * angle.cos(), y: seen_at.y, z: -seen_at.x * angle.sin() }

  var hits = List<Hit>()
  for i, face in fan.faces {
    nearness = -start.dot(face.normal) / to_eye.dot(face.normal)
    place = start + to_eye * nearness
    point = Point { x: place.dot(face.along), y: place.dot(face.across) }
    if margin(fan.outline, point) >= 0.0 { hits.push(Hit { face: i, point, nearness }) }
  }

  hits.max_by(hit => hit.nearness)
}

// How far inside a counterclockwise outline a point is. It's negative outside.
pub fn margin(outline: [Point], point: Point) -> F64 {
  var least = 1e9
  for i, corner in outline {
    edge = outline[(i + 1) % outline.size] - corner
    least = min(least, edge.cross(point - corner) / edge.length())
  }

  least
}

// Whether the printed side of a face is the first thing that's seen in line with a point of it.
pub fn is_first_seen(fan: Fan, degrees: F64, face: Int, point: Point) -> Bool {
  angle = degrees.to_radians()
  normal = fan.faces[face].normal
  normal.x * angle.sin() + normal.z * angle.cos() > 1e-4
    and first_hit(fan, degrees, picture_of(fan, degrees, face, point))?.face == face
}

pub fn picture_of(fan: Fan, degrees: F64, face: Int, point: Point) -> Point {
  place = fan.faces[face].at(point)
  Point {
    x: place.x * degrees.to_radians().cos() - place.z * degrees.to_radians().sin(),
    y: place.y,
  }
}
