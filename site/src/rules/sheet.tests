import random
import ./geometry { Point, polar }
import ./helpers { Eye, eye_of, facing, first_visit_setup, is_first_seen }

const gold = Touch.paint(:gold)
const teal = Touch.paint(:teal)

fn everything() -> List<Blot> { [Blot.line(Point {}, Point {}, 4000.0)] }

fn distance_to_line(point: Point, from: Point, to: Point) -> F64 {
  share = ((point - from).dot(to - from) / (to - from).dot(to - from)).clamp(0.0, 1.0)
  (from + (to - from) * share - point).length()
}

test "a stroke lands on the first face behind it, and nowhere else" (
  setup: Setup,
  seat: Seat,
  seed: u32,
) {
  set_time_limit(120s)
  var rng = random.new(seed), sheet = Sheet(setup)
  (from, to) = (polar(900.0 * rng.float(), -rng.float()), polar(900.0 * rng.float(), rng.float()))
  sheet.draw(seat, gold, [Blot.line(from, to, 200.0)])

  eye = eye_of(setup, seat)
  for _ in 0..200 {
    face = rng.below(sheet.strips.size)
    (x, y) = (rng.below(920), rng.below(sheet.strips[face].rows.size))
    middle = Point { x: F64(x) + 0.5, y: F64(y) + 0.5 }
    distance = distance_to_line(eye.picture_of(sheet.fan.faces[face].at(middle)), from, to)

    // The brush is a polygon, which is up to 0.5 narrower than a circle, and the edges of shadows
    // are rounded by less than 0.02.
    if 99.4 < distance < 100.1 { continue }
    spot = sheet.strips[face].at(x, y)
    expect not spot.has_ink_of(seat.other())
    expect [0.0, -0.02, 0.02].any(nudge => {
      is_seen = is_first_seen(sheet.fan, eye, face, middle + Point { y: nudge })
      spot.has_ink_of(seat) == (distance < 100.0 and is_seen)
    })
  }
}

// Faces 13 and 14 are the two sides of the ridge at the top of a fan with 13 pleats.
test "the two pictures take turns across the middle of the sheet" {
  var sheet = Sheet(Setup { pleats: 13 })
  sheet.draw(:left, gold, everything())
  sheet.draw(:right, teal, everything())
  expect [10, 11, 12, 13, 14, 15].map(
    i => sheet.strips[i].at(600, 5).printed_ink()?.name else "none"
  ) == ["gold", "teal", "gold", "teal", "gold", "teal"]

  // The bottom of each valley is hidden from both seats.
  expect [10, 11, 12, 13, 14, 15].all(i => sheet.strips[i].at(600, 120).printed_ink() is none)
}

test "the shared faces are those whose ridge both seats can see" (setup: Setup) {
  set_time_limit(120s)
  sheet = Sheet(setup)
  shared = sheet.shared().faces
  eyes = Seat.all.map(seat => eye_of(setup, seat))
  mirrored = Sheet(Setup {
    ..setup,
    left_height: setup.right_height,
    right_height: setup.left_height,
  }).shared().faces

  for i in 0..sheet.fan.faces.size {
    if eyes.all(eye => is_first_seen(sheet.fan, eye, i, Point { x: 600.5, y: 0.5 })) {
      expect shared.has(i + 1)
    }

    if eyes.any(eye => facing(sheet.fan, eye, i) < 0.0) { expect not shared.has(i + 1) }

    expect shared.has(i + 1) == mirrored.has(2 * setup.pleats - i)
  }
}

// Looks along the ridge, and just inside each corner, since that's where a face first shows.
fn ray_finds(fan: Fan, eye: Eye, face: Int) -> Bool {
  along_ridge = [919.5, 850.5, 750.5, 600.5, 450.5, 280.5].map(x => Point { x, y: 0.5 })
  corners = fan.outline.map(corner => corner + (Point { x: 600.0, y: 20.0 } - corner) * 0.002)
  (along_ridge + corners).any(point => is_first_seen(fan, eye, face, point))
}

test "on every level setup, the listed faces are hatched, and rays from both seats find them" {
  set_time_limit(120s)
  pleats = each(8..=24)
  for spread in 110..=180 by 5 {
    for seat_angle in 25..=60 by 5 {
      sheet = Sheet(Setup { pleats, spread, seat_angle })
      found = List.filled_by(2 * pleats, i => i + 1).filter(number => {
        Seat.all.all(seat => ray_finds(sheet.fan, eye_of(sheet.setup, seat), number - 1))
      })

      expect (spread, seat_angle, sheet.shared().faces) == (spread, seat_angle, found)
      expect sheet.shared() == sheet.extent_of(spot => spot.is_shared())
    }
  }
}

test "the later stroke goes under the earlier one, and that's reported until it's dealt with" {
  var sheet = Sheet(Setup {})
  sheet.draw(:left, gold, everything())
  expect sheet.covered(:left) == Extent {} and sheet.covered(:right) == Extent {}

  sheet.draw(:right, teal, everything())
  expect sheet.shared().spot_count > 0
  expect sheet.covered(:right) == sheet.shared() and sheet.covered(:left) == Extent {}

  sheet.bring_forward(:right)
  expect sheet.covered(:left) == sheet.shared() and sheet.covered(:right) == Extent {}

  sheet.draw(:right, :erase, everything())
  expect sheet.covered(:left) == Extent {}
  expect sheet.extent_of(spot => spot.printed_ink() == :gold)
    == sheet.extent_of(spot => spot.is_seen_from(:left))
}

test "two pictures that keep to their own faces never meet" (setup: Setup) {
  set_time_limit(120s)
  var sheet = Sheet(setup)
  sheet.draw(:left, gold, everything(), own_faces_only: true)
  sheet.draw(:right, teal, everything(), own_faces_only: true)
  expect sheet.extent_of(spot => spot.has_ink_of(:left)).faces.all(number => number % 2 == 1)
  expect sheet.extent_of(spot => spot.has_ink_of(:right)).faces.all(number => number % 2 == 0)
  expect sheet.strips[setup.pleats].at(600, 1).printed_ink() is not none
}

test "the shared faces follow the heights and the lean" {
  raised = Setup { left_height: 30, right_height: 30 }
  steep = Setup { pleats: 8, spread: 180, seat_angle: 25, left_height: 45, right_height: 45 }
  cases: List<(Setup, List<Int>)> = [
    (Setup {}, [1, 2, 3, 4, 33, 34, 35, 36]),
    (raised, [2, 4, 6, 8, 10, 12, 25, 27, 29, 31, 33, 35]),
    (Setup { ..raised, lean: 30 }, [1, 2, 3, 4, 6, 8, 29, 31, 33, 34, 35, 36]),
    (Setup { left_height: 35, right_height: 15 }, [2, 4, 6, 8, 10, 12, 29, 31, 33, 35]),
    (first_visit_setup, [1, 2, 4, 33, 35, 36]),
    (steep, [2, 4, 6, 8, 9, 11, 13, 15]),
    (Setup { pleats: 24, spread: 110, seat_angle: 60, left_height: 45, lean: 40 }, [2, 4, 6]),
  ]

  for (setup, faces) in cases {
    expect (setup, Sheet(setup).shared().faces) == (setup, faces)
  }
}

test "at any heights and lean, the listed faces are those that rays from both seats find" (
  setup: Setup,
) {
  set_time_limit(120s)
  sheet = Sheet(setup)
  found = List.filled_by(2 * setup.pleats, i => i + 1).filter(number => {
    Seat.all.all(seat => ray_finds(sheet.fan, eye_of(setup, seat), number - 1))
  })

  expect sheet.shared().faces == found
  expect sheet.shared() == sheet.extent_of(spot => spot.is_shared())
}
