test "the turning eye's height passes evenly between the seats, and is the nearer one's beyond" {
  setup = Setup { left_height: 35, right_height: 15 }
  expect [-80.0, -45.0, -22.5, 0.0, 22.5, 45.0, 46.0, 80.0].map(turn => setup.height_at(turn))
    == [35.0, 35.0, 30.0, 25.0, 20.0, 15.0, 15.0, 15.0]
}

test "turning to a seat gives exactly that seat's eye" (setup: Setup, seat: Seat) {
  expect setup.viewpoint_at(seat.side * F64(setup.seat_angle)) == setup.viewpoint(seat)
}
