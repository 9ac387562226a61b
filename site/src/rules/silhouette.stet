// Where a picture has the fan's printed side in it.
import ./fan { Fan }
import ./geometry { Point }
import ./viewpoint { Viewpoint }

// A face's outline in the picture.
data Patch { corners: List<Point>, is_printed_side: Bool }

// The patches go from the back to the front.
pub type Silhouette { patches: List<Patch> }

pub fn Silhouette.new(fan: Fan, viewpoint: Viewpoint) -> Silhouette {
  Silhouette {
    patches: viewpoint.back_to_front(fan).map(i => Patch {
      corners: fan.outline.map(corner => viewpoint.project(fan.faces[i].at(corner))),
      is_printed_side: viewpoint.sees_front_of(fan.faces[i]),
    }),
  }
}

pub fn Silhouette.takes_ink_at(self, point: Point) -> Bool {
  @patches.last_where(patch => patch.has(point))?.is_printed_side else false
}

// An outline is convex, so a point that's in it is on the same side of every edge.
fn Patch.has(self, point: Point) -> Bool {
  var from = @corners[@corners.size - 1], is_left = false, is_right = false
  for to in @corners {
    if (to - from).cross(point - from) > 0.0 { is_left = true } else { is_right = true }
    if is_left and is_right { return false }
    from = to
  }

  true
}
