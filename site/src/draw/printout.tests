import random
import test_tabs
import ../rules/geometry { Vector }
import ../rules/helpers { Eye, eye_of, first_visit_setup }
import ../testing/aiming { view_of }
import ../testing/colors { berry, blush, copper, gold, white }
import ../testing/tabs { download_pages, open_cleared_level_save, set_up }
import ./folding { Peacock, Speck, fold }
import ./png { Color }
import ./reading { cut_beyond, end_of_line, glue_lines_on, lines_on, prop_on }

with test_tabs

// Both ends of each slider, with odd and even numbers of pleats.
const fans = [(8, 110), (8, 180), (13, 135), (23, 165), (24, 110), (24, 180)]

test "on any fan, the printed folds take turns, and the stand has a line for each valley" {
  set_time_limit(120s)
  (pleats, spread) = fans[each(0..fans.size)]
  tab = open_cleared_level_save()
  set_up(tab, Setup { pleats, spread })
  page = download_pages(tab)[0]

  lines = lines_on(page)
  expect lines.map(line => line.kind.name).join(" ")
    == "cut {"ridge valley ".repeat(pleats - 1)}ridge cut"
  for i, line in lines {
    expect line.degrees.is_near(160.0 * F64(i - pleats) / F64(pleats), 0.1)

    // Each line runs to the rim, which is looked for just beside it. It may end on a gap.
    rim = cut_beyond(page, 740.0, line.degrees + if i == 0 { 0.4 } else { -0.4 })
    expect end_of_line(page, line).is_near(rim, 25.0)
  }

  glue_lines = glue_lines_on(page)
  expect glue_lines.size == pleats + 1
  for i, degrees in glue_lines {
    expect degrees.is_near(F64(spread) * (F64(i) / F64(pleats) - 0.5), 0.2)
  }
}

test "the printed prop holds the stand at the lean, and reaches under the point 80 mm up it" {
  set_time_limit(120s)
  (lean, least_reach) = [(5, 69.8), (20, 273.7), (30, 400.0), (40, 514.3)][each(0..4)]
  tab = open_cleared_level_save()
  set_up(tab, Setup { lean })
  prop = prop_on(download_pages(tab)[0]) else panic("a leaning peacock has a prop")
  expect prop.degrees.is_near(90.0 - F64(lean), 0.5) and prop.reach >= least_reach
}

// The ring's gap is 40 degrees wide, the stand is a disc of 39 mm, and the title is below 1,945.
test "at any lean, the prop is cut to that lean, and is clear of all else on the page" {
  lean = each(1..=40)
  (base, end, top) = prop_corners(lean)
  expect end.y == base.y and (top - base).length().is_near(500.0, 1e-9)
  expect (base.y - top.y).atan2(top.x - base.x).to_degrees().is_near(90.0 - F64(lean), 1e-9)
  expect end.x - base.x >= 0.8 * (top.x - base.x) / 0.5

  outline = tab_along(top, base) + tab_along(base, end) + [top]
  for i in 1..outline.size {
    for step in 0..=20 {
      point = outline[i - 1] + (outline[i] - outline[i - 1]) * (F64(step) / 20.0)
      down = Point { x: (point.x - 950.0).abs(), y: point.y - 950.0 }
      expect down.cross(polar(1.0, 20.0.to_radians())) < -20.0
      expect (point - Point { x: 410.0, y: 2215.0 }).length() > 410.0 and point.y < 1945.0 - 10.0
    }
  }
}

// Neither is like itself or the other in a mirror, and they cross at both ends of the fan. They're
// in the fan's middle plane.
const left_path = [
  (-780.0, 150.0), (-480.0, 460.0), (-100.0, 860.0), (150.0, 400.0), (700.0, 380.0), (560.0, 90.0),
]

const right_path = [
  (-560.0, 80.0), (-640.0, 480.0), (-150.0, 330.0), (330.0, 760.0), (720.0, 140.0),
]

// At size 7, the brush is 8.1 mm wide.
const brush_radius = 40.5

fn as_seen(path: [(F64, F64)], eye: Eye) -> List<Point> {
  path.map(((x, y)) => eye.picture_of(Vector { x, y }))
}

fn distance_to(corners: [Point], point: Point) -> F64 {
  List
      .filled_by(corners.size - 1, i => {
        (from, line) = (corners[i], corners[i + 1] - corners[i])
        share = ((point - from).dot(line) / line.dot(line)).clamp(0.0, 1.0)
        (from + line * share - point).length()
      })
      .min()
    else panic("a path has a line")
}

// What the rules call for on a speck, once gold has been drawn on blush from the left, and then
// berry on copper from the right. `doubt` is -1 or 1, for the two ends of the error in measuring.
fn wanted_on(peacock: Peacock, speck: Speck, setup: Setup, doubt: F64) -> Color {
  (left, right) = (eye_of(setup, :left), eye_of(setup, :right))
  (from_left, from_right) =
    (sighting(peacock, speck, left, doubt), sighting(peacock, speck, right, doubt))
  reach = brush_radius + 2.0 * doubt
  if from_left is some(point) and distance_to(as_seen(left_path, left), point) < reach {
    return gold
  }

  if from_right is some(point) and distance_to(as_seen(right_path, right), point) < reach {
    return berry
  }

  leans_left = peacock.lines[speck.face + 1].kind == :ridge
  if from_left is not none and (leans_left or from_right is none) { return blush }
  if from_right is not none { copper } else { white }
}

// Where a speck is in a seat's picture, if it's the first paper that the seat sees there.
fn sighting(peacock: Peacock, speck: Speck, seated: Eye, doubt: F64) -> Point? {
  eye = Eye { ..seated, degrees: seated.degrees + 0.1 * doubt * seated.degrees.sign() }
  point = peacock.seen_at(speck, eye)
  if peacock.look(point, eye, slack: 3.0 * doubt)?.face == speck.face { point } else { none }
}

// The speck, and those that are `step` pixels from it each way.
fn around(peacock: Peacock, speck: Speck, step: F64) -> List<Speck> {
  across = step / (speck.distance * peacock.face_degrees.to_radians())
  [(0.0, 0.0), (-1.0, -1.0), (-1.0, 1.0), (1.0, -1.0), (1.0, 1.0)].map(((sideways, outward)) => {
    Speck {
      ..speck,
      share: speck.share + sideways * across,
      distance: speck.distance + outward * step,
    }
  })
}

// For level eyes, fans that share none, some and all of their faces. Then eyes that look down on
// the fan, square on to it, and up from below it as it leans away.
const setups: List<Setup> = [
  Setup {},
  Setup { pleats: 8, spread: 180, seat_angle: 60 },
  Setup { pleats: 9, spread: 110, seat_angle: 25 },
  Setup { pleats: 13, spread: 135, seat_angle: 35 },
  Setup { pleats: 24, spread: 110, seat_angle: 55 },
  Setup { pleats: 23, spread: 180, seat_angle: 25 },
  Setup { pleats: 8, spread: 180, seat_angle: 25, left_height: 45, right_height: 45 },
  first_visit_setup,
  Setup { pleats: 21, spread: 165, seat_angle: 60, left_height: 45, lean: 40 },
]

test "a printed page folds back into what each seat drew, and is blank where neither sees it" {
  set_time_limit(180s)
  setup = setups[each(0..setups.size)]
  tab = open_cleared_level_save()
  set_up(tab, setup)
  tab.type("Background of the left picture", "On blush")
  tab.type("Background of the right picture", "On copper")
  tab.type("Size", "7")
  tab.click("Gold ink")
  view_of(setup, :left).draw_on_fan(tab, left_path)
  tab.click("Berry ink")
  view_of(setup, :right).draw_on_fan(tab, right_path)
  page = download_pages(tab)[0]
  expect (prop_on(page) is none) == (setup.lean == 0)
  peacock = fold(page)

  var rng = random.new(1), compared = Map<Color, Int>(), skipped = 0
  for _ in 0..5000 {
    speck = Speck {
      face: rng.below(2 * setup.pleats),
      share: rng.float(),
      distance: 270.0 + 660.0 * rng.float(),
    }

    // The lines, with their white edging, are 6 pixels wide.
    if not around(peacock, speck, 5.0).all(near => peacock.is_paper(near, 0.0)) { continue }

    // A pixel at the edge of a stroke or a shadow is a blend.
    wanted = around(peacock, speck, 1.5)
      .flat_map(near => [-1.0, 1.0].map(doubt => wanted_on(peacock, near, setup, doubt)))
    if wanted.any(color => color != wanted[0]) {
      skipped += 1
      continue
    }

    expect (speck, peacock.color(speck)) == (speck, wanted[0])
    compared.get_or_insert(wanted[0], 0) += 1
  }

  // Every color was met, including bare paper if the seats are too far round to see into a valley.
  expect [gold, berry, blush, copper].all(color => (compared.get(color) else 0) > 100)
  expect setup.seat_angle < 45 or (compared.get(white) else 0) > 100
  expect 8 * skipped < compared.values().sum()
}
