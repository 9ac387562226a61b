import ./geometry { Vector }
import ./helpers { eye_of, facing, first_hit }
import ./setup { Height, Lean }

test "tracing finds each upright run of dark pixels, and centers them" {
  picture = ["#..", "..#", "#.#", "..."]
  stencil = trace(3, 4, 2.0, (column, row) => picture[row][column] == '#')
  expect stencil.width.is_near(1.6, 1e-9) and stencil.height == 1.5
  expect stencil.bars.map(bar => ((bar.left + bar.right).round(), bar.bottom, bar.top))
    == [(-1.0, 0.25, 0.75), (-1.0, -0.75, -0.25), (1.0, -0.75, 0.25)]
}

test "a name reads from left to right, the right way up" {
  picture = ["#....", ".....", "....#"]
  blots =
    trace(5, 3, 5.0, (column, row) => picture[row][column] == '#').arched(600.0, 5, Setup {}, :left)
  expect blots[0].corners.all(corner => corner.x < 0.0 and corner.y > 600.0)
  expect blots[1].corners.all(corner => corner.x > 0.0 and corner.y < 600.0)
}

test "a blank name leaves nothing" {
  expect trace(3, 3, 2.0, (_, _) => false).arched(600.0, 5, Setup {}, :left).is_empty()
}

type Pixels = Int where 2 <= it <= 200

fn block(columns: Size) -> Stencil { trace(columns, 12, 10.0, (_, _) => true) }

fn is_on_printed_side(blots: [Blot], setup: Setup, seat: Seat) -> Bool {
  (fan, eye) = (setup.fan(), eye_of(setup, seat))
  blots.all(blot => blot.corners.all(corner => {
    first_hit(fan, eye, corner) is some(hit) and facing(fan, eye, hit.face) > 0.0
  }))
}

test "a name of any length stays on the fan, wherever it's put" (
  setup: Setup,
  seat: Seat,
  scale: Scale,
  distance: u16,
  columns: Pixels,
) {
  expect is_on_printed_side(block(columns).arched(F64(distance), scale, setup, seat), setup, seat)
}

// Few pleats are deep ones, which the steepest looks see farthest along.
test "a name by the rim or the hole stays on the fan, and stays large, at the steepest looks" {
  set_time_limit(120s)
  for (left_height, lean) in [(45, 0), (0, 40), (45, 40)] {
    for (spread, seat_angle) in [(110, 25), (110, 60), (180, 25), (180, 60)] {
      setup = Setup { pleats: 8, spread, seat_angle, left_height, lean }
      for (distance, scale, columns) in [
        (0.0, 10, 30), (900.0, 10, 8), (900.0, 1, 8), (900.0, 1, 60),
      ] {
        blots = block(columns).arched(distance, scale, setup, :left)
        level =
          block(columns).arched(distance, scale, Setup { pleats: 8, spread, seat_angle }, :left)
        expect (setup, distance, is_on_printed_side(blots, setup, :left)) == (setup, distance, true)

        bar = blots[0].corners.map(corner => setup.viewpoint(:left).to_plane(corner))
        level_bar = level[0].corners.map(corner => Viewpoint(F64(seat_angle)).to_plane(corner))
        expect (bar[3] - bar[0]).length() > 0.6 * (level_bar[3] - level_bar[0]).length()
      }
    }
  }
}

test "a name that's clear of the edges keeps its place on the fan at any height and lean" (
  left_height: Height,
  lean: Lean,
) {
  (level, raised) = (Setup {}, Setup { left_height, lean })
  was = block(30).arched(590.0, 5, level, :left).flat_map(blot => blot.corners)
  now = block(30).arched(590.0, 5, raised, :left).flat_map(blot => blot.corners)
  for i, corner in was {
    place = level.viewpoint(:left).to_plane(corner)
    expect (eye_of(raised, :left).picture_of(Vector { x: place.x, y: place.y }) - now[i]).length()
      < 1e-6
  }
}
