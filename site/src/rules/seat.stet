import json { Json }

pub table Seat | side: F64 {
  left         | -1.0
  right        | 1.0
}

Seat is Json

pub fn Seat.other(self) -> Seat {
  claim result != self

  if self == :left { :right } else { :left }
}
