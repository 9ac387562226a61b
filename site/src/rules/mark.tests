import ./geometry { Vector }
import ./helpers { Eye, eye_of, first_hit }
import ./lettering { trace }

fn sheet_with(mark: Mark) -> Sheet {
  var sheet = Sheet(Setup {})
  mark.draw_on(edit sheet, Stencil {})
  sheet
}

// The ink that a seat at 45 degrees sees in line with a point of the fan's plane.
fn seen(sheet: Sheet, seat: Seat, distance: F64, degrees: F64) -> Ink? {
  point = polar(distance, degrees.to_radians())
  hit = try first_hit(
    sheet.fan,
    Eye { degrees: seat.side * 45.0 },
    Point { x: point.x / 2.0.sqrt(), y: point.y },
  )
  sheet.strips[hit.face].at(hit.point.x.to_int_clamped(), hit.point.y.to_int_clamped())
    .printed_ink()
}

test "a line is as wide as its brush, and only its own seat sees it at the top" (seat: Seat) {
  sheet = sheet_with(Mark { seat, brush: Brush { scale: 4 }, trail: [(-100, 600), (100, 600)] })
  expect [580.0, 584.0, 616.0, 620.0].map(distance => seen(sheet, seat, distance, 0.0) == :gold)
    == [false, true, true, false]
  expect seen(sheet, seat.other(), 600.0, 0.0) is none
}

test "a repeating dot comes every 18 degrees" {
  sheet = sheet_with(Mark { seat: :left, brush: Brush { repeats: true }, trail: [(0, 600)] })
  for degrees in [-72.0, -54.0, -36.0, -18.0, 0.0, 18.0, 36.0, 54.0] {
    expect seen(sheet, :left, 600.0, degrees) == :gold
    expect seen(sheet, :left, 600.0, degrees + 9.0) is none
  }
}

test "a feather's eye is where the gesture ended, on a quill from the hub" {
  brush = Brush { tool: :feather, ink: :emerald, scale: 6 }
  sheet = sheet_with(Mark { seat: :right, brush, trail: [(300, 400), (0, 700)] })
  expect [400.0, 680.0, 720.0, 745.0, 768.0, 790.0].map(
    distance => seen(sheet, :right, distance, 0.0)?.name else ""
  ) == ["gold", "midnight", "sky", "copper", "gold", "emerald"]
  expect seen(sheet, :right, 500.0, 36.9) is none
}

// Whether each corner of the copy is where its own eye sees that corner of the original.
fn is_in_place(copied: [Blot], original: [Blot], setup: Setup, from: Seat) -> Bool {
  corners = copied.flat_map(blot => blot.corners)
  places =
    original.flat_map(blot => blot.corners).map(corner => setup.viewpoint(from).to_plane(corner))
  corners.size == places.size > 0 and every i, place in places {
    (
      eye_of(setup, from.other()).picture_of(Vector { x: place.x, y: place.y }) - corners[i]
    ).length() < 1e-6
  }
}

fn name_mark(seat: Seat, scale: Scale, height: i16) -> Mark {
  Mark { seat, brush: Brush { tool: :name, scale }, trail: [(0, height)] }
}

fn lopsided_name() -> Stencil { trace(32, 8, 10.0, (column, row) => column > 3 * row) }

test "a copied name is at the same place on the fan as its original, at any settings" (
  setup: Setup,
  seat: Seat,
  scale: Scale,
  height: i16,
) {
  mark = name_mark(seat, scale, height)
  copied = mark.copied_to(seat.other()).lettering(setup, lopsided_name())
  expect is_in_place(copied, mark.lettering(setup, lopsided_name()), setup, seat)
}

test "a copied name matches its original where only one of the eyes would shrink it" (seat: Seat) {
  setup = Setup { pleats: 8, seat_angle: 55, left_height: 45 }
  (mark, name) = (name_mark(seat, 8, 590), lopsided_name())
  original = mark.lettering(setup, name)
  copied = mark.copied_to(seat.other())
  expect is_in_place(copied.lettering(setup, name), original, setup, seat)
  expect copied.copied_to(seat).lettering(setup, name) == original
  expect not is_in_place(
    name_mark(seat.other(), 8, 590).lettering(setup, name),
    original,
    setup,
    seat,
  )
}
