// Works out which faces are in the way of which.
import ./fan { Face, Fan }
import ./geometry { Point }
import ./region { Bound, Region }
import ./strip { Sight }
import ./viewpoint { Viewpoint }

pub fn sight_of(fan: Fan, index: Int, viewpoint: Viewpoint) -> Sight {
  claim if not viewpoint.sees_front_of(fan.faces[index]) { result.front is none }

  face = fan.faces[index]
  if not viewpoint.sees_front_of(face) { return Sight { front: none, shadows: [] } }

  var shadows = List<Region>()
  for i, other in fan.faces {
    if i != index and shadow_on(face, other, fan.outline, viewpoint) is some(shadow) {
      shadows.push(shadow)
    }
  }

  Sight { front: Region.inside(fan.outline), shadows }
}

// The part of a face that's inside the blocker's outline in the picture, and farther from the eye.
fn shadow_on(face: Face, blocker: Face, outline: [Point], viewpoint: Viewpoint) -> Region? {
  projection = viewpoint.projection(face)
  corners = outline.map(corner => projection.to_face(viewpoint.project(blocker.at(corner))))
  var shadow = try Region.inside(corners)

  // Both faces' planes go through the hub, so the line where they cross does too.
  away = blocker.normal * -blocker.normal.dot(viewpoint.to_eye).sign()
  farther = Point { x: face.along.dot(away), y: face.across.dot(away) }
  if farther.length() < 1e-9 { return none }
  shadow.bounds.push(Bound(Point {}, farther))
  shadow
}
