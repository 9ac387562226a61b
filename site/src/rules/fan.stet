// The fan is a ring of paper with a gap in it, creased along lines that meet at its hub. Its faces
// stay flat and keep their size, however far it's opened.
import math { pi }
import ./folds { Fold, Pleats, folds }
import ./geometry { Point, Vector, polar }
import ./seat { Seat }

// The flat sheet is 184 mm across, which fits both A4 and Letter paper.
pub const radius = 920.0
pub const hole_radius = 280.0
pub const flat_degrees = 320.0

// A feather's rounded tip is made of this many straight cuts on each side of its ridge.
const tip_cuts = 5

// `direction` is a unit vector from the hub.
pub data Crease { fold: Fold, direction: Vector }

// The flat piece between a ridge and a valley. A point on it is given by x, which runs `along` the
// ridge from the hub, and y, which runs `across` toward the valley. `normal` points out of the
// printed side.
pub data Face { along: Vector, across: Vector, normal: Vector, leans_toward: Seat }

pub fn Face.at(self, point: Point) -> Vector { @along * point.x + @across * point.y }

// `outline` is the convex shape that every face has, in the face's own coordinates.
pub data Fan { creases: List<Crease>, faces: List<Face>, outline: List<Point> }

// The fan opened to `degrees` between its edges. At `flat_degrees`, that's the flat sheet.
pub fn Fan.new(pleats: Pleats, degrees: F64) -> Fan {
  creases = creases_of(pleats, degrees)
  faces = List.filled_by(2 * pleats, i => face_between(creases[i], creases[i + 1]))
  Fan { creases, faces, outline: outline_of(pleats) }
}

// The angle between two neighboring creases, measured on the paper.
fn face_angle(pleats: Pleats) -> F64 { flat_degrees.to_radians() / F64(2 * pleats) }

// As the creases crowd together, ridges rise and valleys sink by just enough to keep each face's
// angle, since paper doesn't stretch.
fn creases_of(pleats: Pleats, degrees: F64) -> List<Crease> {
  step = degrees.to_radians() / F64(2 * pleats)
  reach = min((face_angle(pleats) / 2.0).cos() / (step / 2.0).cos(), 1.0)
  rise = (1.0 - reach * reach).sqrt()

  var creases = List<Crease>()
  for i, fold in folds(pleats) {
    from_front = polar(reach, step * F64(i - pleats))
    z = if fold == :ridge { rise } else { -rise }
    creases.push(Crease { fold, direction: Vector { x: from_front.x, y: from_front.y, z } })
  }

  creases
}

fn face_between(left: Crease, right: Crease) -> Face {
  (ridge, valley) = if left.fold == :ridge { (left, right) } else { (right, left) }
  along = ridge.direction
  across = valley.direction - along * valley.direction.dot(along)
  normal = right.direction.cross(left.direction)
  leans_toward = if right.fold == :ridge { Seat.left } else { Seat.right }
  Face { along, across: across / across.length(), normal: normal / normal.length(), leans_toward }
}

// How far from the hub a valley ends. It's shorter than a ridge, so each pleat looks like a
// feather.
pub fn valley_length(pleats: Pleats) -> F64 { radius * (1.0 - 0.5 * face_angle(pleats)) }

fn outline_of(pleats: Pleats) -> List<Point> {
  valley = polar(1.0, pi / 2.0 - face_angle(pleats))
  notch = valley * valley_length(pleats)
  tip = List.filled_by(tip_cuts + 1, i => {
    share = F64(i) / F64(tip_cuts)
    Point { x: radius - (radius - notch.x) * share * share, y: notch.y * share }
  })

  tip + [valley * hole_radius, Point { x: hole_radius }]
}
