import json { Json }
import ./fan { Fan }
import ./folds { Pleats }
import ./seat { Seat }
import ./viewpoint { Viewpoint }

// The angle between the open fan's two edges, in degrees.
pub type Spread = Int where least_spread <= it <= most_spread
pub const least_spread = 110
pub const most_spread = 180

// How far round from the front each seat is, in degrees.
pub type SeatAngle = Int where least_seat_angle <= it <= most_seat_angle
pub const least_seat_angle = 25
pub const most_seat_angle = 60

// How far above the table an eye is, in degrees.
pub type Height = Int where 0 <= it <= most_height
pub const most_height = 45

// How far the stand and the fan are tipped back from upright, in degrees.
pub type Lean = Int where 0 <= it <= most_lean
pub const most_lean = 40

// The fan as it stands on the table, and where the guests sit. A design that was saved before there
// were heights and a lean gets their defaults, and so keeps its sheet.
pub data Setup {
  pleats: Pleats = 18,
  spread: Spread = 150,
  seat_angle: SeatAngle = 45,
  left_height: Height = 0,
  right_height: Height = 0,
  lean: Lean = 0,
}

Setup is Json

pub fn Setup.fan(self) -> Fan { Fan(@pleats, F64(@spread)) }

pub fn Setup.height(self, seat: Seat) -> Height {
  if seat == :left { @left_height } else { @right_height }
}

pub fn Setup.viewpoint(self, seat: Seat) -> Viewpoint {
  Viewpoint(seat.side * F64(@seat_angle), height: F64(@height(seat)), lean: F64(@lean))
}

// The height of an eye that's `turn` degrees round to the right. It passes evenly from one seat's
// to the other's, and beyond them it's the nearer one's.
pub fn Setup.height_at(self, turn: F64) -> F64 {
  share = (turn / F64(@seat_angle)).clamp(-1.0, 1.0) / 2.0 + 0.5
  F64(@left_height) + F64(@right_height - @left_height) * share
}

pub fn Setup.viewpoint_at(self, turn: F64) -> Viewpoint {
  Viewpoint(turn, height: @height_at(turn), lean: F64(@lean))
}
