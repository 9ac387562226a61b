part of mark

// A longer trail touches what the shorter one did, and what its last line does.
pub proof fn trail_grows(short: Mark, long: Mark, place: Place, setup: Setup, name: Stencil) {
  require short.brush.tool.leaves_trail
  require long.seat == short.seat
    and long.brush == short.brush
    and long.trail == short.trail + [place]
  claim every at: Address, was: Spot {
    was.after_any(long.seat, long.touch_at(setup, name, 0, at))
      == was
        .after_any(short.seat, short.touch_at(setup, name, 0, at))
        .after_any(long.seat, long.touch_at(setup, name, short.trail.size, at))
  }

  prove every at: Address {
    long.trail_reaches(setup, 0, at)
      == (short.trail_reaches(setup, 0, at) or long.trail_reaches(setup, short.trail.size, at))
  }
}
