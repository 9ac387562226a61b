// What holds the fan up: the stand that it's glued to, and the stand's foot.
import ./fan { Fan }
import ./geometry { Vector, from_room }

pub const backing_radius = 390.0
pub const base_depth = 200.0
pub const base_half_width = 250.0
pub const foot_length = 130.0

// `base` is the middle of the stand's bottom edge, and `back` is the way along the table from
// there.
pub data Support { base: Vector, back: Vector }

// The stand touches the valleys at its edge.
pub fn Support.new(fan: Fan, lean: Int) -> Support {
  Support {
    base: Vector { y: -base_depth, z: fan.creases[0].direction.z * backing_radius },
    back: from_room(Vector { z: -1.0 }, F64(lean)),
  }
}

pub fn Support.on_table(self, right: F64, behind: F64) -> Vector {
  @base + Vector { x: right } + @back * behind
}

pub fn Support.foot(self) -> List<Vector> {
  [(-1.0, 0.0), (1.0, 0.0), (1.0, 1.0), (-1.0, 1.0)].map(
    ((side, behind)) => @on_table(side * base_half_width, behind * foot_length)
  )
}
