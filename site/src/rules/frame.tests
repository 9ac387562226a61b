import ./fan { Fan }
import ./geometry { Vector }
import ./helpers { Eye, eye_of }

// The fan's corners, the stand's, and those of its foot and its prop.
fn corners_of(fan: Fan, eye: Eye) -> List<Point> {
  stand = [-250.0, 250.0].map(x => Vector { x, y: -200.0, z: 390.0 * fan.creases[0].direction.z })
  behind = Eye { ..eye, lean: -eye.lean }.tipped(Vector { z: -130.0 })
  paper = fan.faces.flat_map(face => fan.outline.map(corner => face.at(corner)))
  prop = Vector { ..stand[0], x: 0.0 }
    + behind * (max(800.0 * eye.lean.to_radians().sin() + 20.0, 250.0) / 130.0)
  (paper + stand + stand.map(corner => corner + behind) + [prop]).map(
    corner => eye.picture_of(corner)
  )
}

fn Frame.holds(self, points: [Point]) -> Bool {
  top_left = @to_picture(Point {}, @width)
  bottom_right = @to_picture(Point { x: @width, y: @height }, @width)
  points.all(seen => top_left.x < seen.x < bottom_right.x and bottom_right.y < seen.y < top_left.y)
}

fn is_whole_from(setup: Setup, seat: Seat) -> Bool {
  frame = for_seat(setup, seat)
  frame.holds(corners_of(setup.fan(), eye_of(setup, seat)))
    and frame.width.is_near(1.25 * frame.height, 1e-9)
}

test "the whole peacock is inside a seat's frame" (setup: Setup, seat: Seat) {
  expect is_whole_from(setup, seat)
}

// Few pleats are deep ones, which stick out farthest.
test "the deepest fans are whole at every setting of the seats, the height and the lean" {
  set_time_limit(120s)
  spread = each(110, 145, 180)
  for seat_angle in 25..=60 by 5 {
    for left_height in 0..=45 by 5 {
      for lean in 0..=40 by 5 {
        setup = Setup { pleats: 8, spread, seat_angle, left_height, lean }
        expect (setup, is_whole_from(setup, :left)) == (setup, true)
      }
    }
  }
}

type Turn = Int where -80 <= it <= 80
type Percent = Int where 3 <= it <= 100

test "the whole peacock is inside the turning frame, however far it's closed" (
  setup: Setup,
  turn: Turn,
  percent_open: Percent,
) {
  eye = Eye { degrees: F64(turn), height: setup.height_at(F64(turn)), lean: F64(setup.lean) }
  fan = Fan(setup.pleats, F64(setup.spread * percent_open) / 100.0)
  expect for_turning(setup).holds(corners_of(fan, eye))
}
