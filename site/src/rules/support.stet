// What holds the fan up: the stand that it's glued to, the stand's foot, and a prop if it leans.
import ./fan { Fan }
import ./geometry { Point, Vector, from_room }
import ./setup { Lean }

pub const backing_radius = 390.0
pub const base_depth = 200.0
pub const base_half_width = 250.0
pub const foot_length = 130.0

// The prop is a triangle, with one edge up the middle of the stand's back and one along the table.
// Each of those has a tab. It goes up to where the fan is glued, so that the stand can't sag.
pub const prop_height = 500.0
pub const tab_width = 60.0

// How far back the prop goes along the table. That's past the point under 80 mm up the stand, and
// never too short to handle.
pub fn prop_reach(lean: Lean) -> F64 { max(800.0 * F64(lean).to_radians().sin() + 20.0, 250.0) }

// `base` is the middle of the stand's bottom edge, and `back` is the way along the table from
// there.
pub data Support { base: Vector, back: Vector, lean: Lean }

// The stand touches the valleys at its edge.
pub fn Support.new(fan: Fan, lean: Lean) -> Support {
  Support {
    base: Vector { y: -base_depth, z: fan.creases[0].direction.z * backing_radius },
    back: from_room(Vector { z: -1.0 }, F64(lean)),
    lean,
  }
}

pub fn Support.on_table(self, right: F64, behind: F64) -> Vector {
  @base + Vector { x: right } + @back * behind
}

pub fn Support.foot(self) -> List<Vector> {
  [(-1.0, 0.0), (1.0, 0.0), (1.0, 1.0), (-1.0, 1.0)].map(
    ((side, behind)) => @on_table(side * base_half_width, behind * foot_length)
  )
}

pub fn Support.prop(self) -> List<Vector> {
  [@base, @on_table(0.0, prop_reach(@lean)), @base + Vector { y: prop_height }]
}

// The tab that's on the table. Folded back, it's to the left of the prop.
pub fn Support.prop_tab(self) -> List<Vector> {
  tab_along(Point {}, Point { x: prop_reach(@lean) }).map(corner => @on_table(-corner.y, corner.x))
}

// The corners of a tab on an edge. It tapers, and is on the side that's counterclockwise of the
// edge.
pub fn tab_along(from: Point, to: Point) -> List<Point> {
  along = (to - from) * (tab_width / (to - from).length())
  out = Point { x: -along.y, y: along.x }
  [from, from + out + along / 2.0, to + out - along / 2.0, to]
}
