import ./helpers { first_hit }
import ./seat { Seat }

test "tracing finds each upright run of dark pixels, and centers them" {
  picture = ["#..", "..#", "#.#", "..."]
  stencil = trace(3, 4, 2.0, (column, row) => picture[row][column] == '#')
  expect stencil.width.is_near(1.6, 1e-9) and stencil.height == 1.5
  expect stencil.bars.map(bar => ((bar.left + bar.right).round(), bar.bottom, bar.top))
    == [(-1.0, 0.25, 0.75), (-1.0, -0.75, -0.25), (1.0, -0.75, 0.25)]
}

test "a name reads from left to right, the right way up" {
  picture = ["#....", ".....", "....#"]
  blots = trace(5, 3, 5.0, (column, row) => picture[row][column] == '#').arched(600.0, 5, Setup {})
  expect blots[0].corners.all(corner => corner.x < 0.0 and corner.y > 600.0)
  expect blots[1].corners.all(corner => corner.x > 0.0 and corner.y < 600.0)
}

test "a blank name leaves nothing" {
  expect trace(3, 3, 2.0, (_, _) => false).arched(600.0, 5, Setup {}).is_empty()
}

type Pixels = Int where 2 <= it <= 200

test "a name of any length stays on the fan, wherever it's put" (
  setup: Setup,
  seat: Seat,
  scale: Scale,
  distance: u16,
  columns: Pixels,
) {
  block = trace(columns, 12, 10.0, (_, _) => true)
  fan = setup.fan()
  for blot in block.arched(F64(distance), scale, setup) {
    for corner in blot.corners {
      expect first_hit(fan, seat.side * F64(setup.seat_angle), corner) is not none
    }
  }
}
