// A convex patch of a face, in whole numbers, so that there's no doubt which spots are in it.
import ./geometry { Point }
import ./row { Span, row_length }

// Coefficients are multiplied by this before they're rounded, which moves an edge by less than a
// hundredth of a spot.
const precision = 65536.0

// The spots on one side of a line.
pub data Bound { per_x: i32, per_y: i32, constant: i32 }

// The spots whose middles are on the side of the line through `point` that `inward` points to.
pub fn Bound.new(point: Point, inward: Point) -> Bound {
  normal = inward / inward.length()
  Bound {
    per_x: rounded(normal.x),
    per_y: rounded(normal.y),
    constant: rounded(normal.dot(Point { x: 0.5, y: 0.5 } - point)),
  }
}

// A line that's far enough away to be clamped misses the whole face either way.
fn rounded(number: F64) -> i32 {
  i32((number * precision).round().to_int_clamped(-2_000_000_000, 2_000_000_000))
}

pub data Region { bounds: List<Bound> }

pub spec fn Region.has(self, x: Int, y: Int) -> Bool {
  @bounds.all(bound => Int(bound.per_x) * x + Int(bound.per_y) * y + bound.constant >= 0)
}

// The inside of a convex polygon, whichever way round it goes. It's none if that has no area.
pub fn Region.inside(corners: [Point]) -> Region? {
  var double_area = 0.0
  for i, corner in corners { double_area += corner.cross(corners[(i + 1) % corners.size]) }
  if double_area.abs() < 0.01 { return none }

  var bounds = List<Bound>()
  for i, corner in corners {
    edge = (corners[(i + 1) % corners.size] - corner) * double_area.sign()
    if edge.length() > 1e-6 { bounds.push(Bound(corner, Point { x: -edge.y, y: edge.x })) }
  }

  Region { bounds }
}

// The part of row `y` that's in the region.
pub fn Region.span(self, y: Int) -> Span {
  claim every x in 0..row_length { result.has(x) == @has(x, y) }

  var from = 0, to = row_length
  for bound in @bounds {
    (slope, offset) = (Int(bound.per_x), Int(bound.per_y) * y + bound.constant)
    if slope > 0 {
      from = max(from, -offset.floor_div(slope))
    } else if slope < 0 {
      to = min(to, offset.floor_div(-slope) + 1)
    } else if offset < 0 {
      to = 0
    }

    if to <= from { break }
  }

  Span { from, to }
}
