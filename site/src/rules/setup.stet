import json { Json }
import ./fan { Fan }
import ./folds { Pleats }
import ./seat { Seat }
import ./viewpoint { Viewpoint }

// The angle between the open fan's two edges, in degrees.
pub type Spread = Int where 110 <= it <= 180

// How far round from the front each seat is, in degrees.
pub type SeatAngle = Int where 25 <= it <= 60

// The fan as it stands on the table, and where the guests sit.
pub data Setup { pleats: Pleats = 18, spread: Spread = 150, seat_angle: SeatAngle = 45 }
Setup is Json

pub fn Setup.fan(self) -> Fan { Fan(@pleats, F64(@spread)) }

pub fn Setup.viewpoint(self, seat: Seat) -> Viewpoint { Viewpoint(seat.side * F64(@seat_angle)) }
