import random
import ./helpers { Eye, eye_of, first_hit, is_first_seen }
import ./seat { Seat }
import ./setup { Setup }

fn is_seen(sight: Sight, x: Int, y: Int) -> Bool {
  sight.front is some(front)
    and front.span(y).has(x)
    and not sight.shadows.any(shadow => shadow.span(y).has(x))
}

// A spot whose middle is within a fiftieth of its width from an edge may go either way.
const nudges: List<(F64, F64)> = [
  (0.5, 0.5), (0.48, 0.48), (0.48, 0.52), (0.52, 0.48), (0.52, 0.52),
]

test "a spot is seen just when a ray from the seat reaches it before any other paper" (
  setup: Setup,
  seat: Seat,
  seed: u32,
) {
  fan = setup.fan()
  viewpoint = setup.viewpoint(seat)
  var rng = random.new(seed)
  for face in 0..fan.faces.size {
    sight = sight_of(fan, face, viewpoint)
    for i in 0..12 {
      // Half of the spots are near the rim, where a seat can see past one face to another.
      x = if i % 2 == 0 { 260 + rng.below(660) } else { 780 + rng.below(140) }
      y = rng.below(x * 3 / setup.pleats)
      expect nudges.any(((dx, dy)) => {
        point = Point { x: F64(x) + dx, y: F64(y) + dy }
        is_first_seen(fan, eye_of(setup, seat), face, point) == is_seen(sight, x, y)
      })
    }
  }
}

test "at the top of the fan, a seat sees the ridge of its own face and none of the other" {
  setup = Setup {}
  (leans_left, leans_right) = (16, 17)
  sight = sight_of(setup.fan(), leans_left, setup.viewpoint(:left))
  expect is_seen(sight, 600, 5)
  expect not is_seen(sight, 600, 88)
  expect sight_of(setup.fan(), leans_right, setup.viewpoint(:left)).front is none
}

type Turn = Int where -85 <= it <= 85
type Opening = Int where 4 <= it <= 180

test "drawing from back to front leaves the first face on top" (
  setup: Setup,
  turn: Turn,
  opening: Opening,
  seed: u32,
) {
  fan = Fan(setup.pleats, F64(opening))
  eye = Eye { ..eye_of(setup, :left), degrees: F64(turn) }
  viewpoint = Viewpoint(eye.degrees, height: eye.height, lean: eye.lean)
  var rng = random.new(seed)
  for _ in 0..20 {
    inside = Point { x: 300.0 + 450.0 * rng.float(), y: 1.0 + 30.0 * rng.float() }
    seen_at = viewpoint.project(fan.faces[rng.below(fan.faces.size)].at(inside))
    last_drawn = viewpoint.back_to_front(fan).last_where(i => {
      first_hit(Fan { ..fan, faces: [fan.faces[i]] }, eye, seen_at) is not none
    })

    expect last_drawn == first_hit(fan, eye, seen_at)?.face
  }
}
