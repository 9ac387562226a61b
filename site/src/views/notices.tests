import random
import test_tabs { BrowserTab, TestColor, css, wait }
import ../draw/folding { Peacock, Speck, fold }
import ../rules/geometry { Point }
import ../rules/helpers { Eye, eye_of }
import ../rules/ink { Ink }
import ../rules/setup { Setup }
import ../testing/aiming {
  InPicture, View, draw_level_overlap, level_left, level_right, on_last_face, over_last_face,
  view_of,
}
import ../testing/tabs { download_pages, open_cleared_level_save, set_up }

with test_tabs

// The pixels along a short level line of a seat's picture.
fn pixels_near(tab: BrowserTab, seen: View, point: InPicture) -> List<TestColor> {
  (x, y) = seen.pixel_for_picture(tab, point.0, point.1)
  List.filled_by(12, i => tab.color_at(seen.canvas, x + F64(i - 6), y))
}

fn is_orange(color: TestColor) -> Bool { color.r > color.b + 50 and color.g > color.b + 20 }
fn is_pink(color: TestColor) -> Bool { color.r > color.g + 100 and color.b > color.g + 50 }

// The faces slope by 62 degrees, so a seat at 45 sees both sides of a ridge once the pleat is more
// than 58 degrees from upright. Each face takes up 150 / 36 degrees, from 75.
test "the faces that both seats see are named and hatched, and the others aren't" {
  tab = open_cleared_level_save()
  expect tab.texts(css(".legend strong"))
    == ["Both seats see the hatched paper, on faces 1–4 and 33–36."]
  expect pixels_near(tab, level_right, on_last_face).any(is_orange)
  expect pixels_near(tab, level_left, (-405.0, 176.0)).any(is_orange)
  expect not pixels_near(tab, level_right, (20.0, 600.0)).any(is_orange)
}

// How much lighter the lightest pixel is than the darkest, out of 255.
fn contrast_of(pixels: [TestColor]) -> Int {
  lightness = pixels.map(color => (30 * color.r + 59 * color.g + 11 * color.b) / 100).sorted()
  lightness[lightness.size - 1] - lightness[0]
}

// Paper with no hatching has a contrast of under 20, from its shading.
const plain_to_see = 40

test "the hatching shows on a gold background" {
  tab = open_cleared_level_save()
  tab.type("Background of the right picture", "On gold")
  expect contrast_of(pixels_near(tab, level_right, (40.0, 600.0))) < 20
  expect contrast_of(pixels_near(tab, level_right, on_last_face)) >= plain_to_see
}

// The backgrounds and both strokes are in one ink, so any contrast is the hatching's.
test "both kinds of hatching show on every ink" {
  set_time_limit(180s)
  tab = open_cleared_level_save()
  tab.type("Size", "10")
  for ink in Ink.all {
    for seat in ["left", "right"] {
      tab.type("Background of the {seat} picture", "On {ink.name}")
    }

    shared = contrast_of(pixels_near(tab, level_right, on_last_face))

    tab.click("{ink.label} ink")
    level_right.draw_in_picture(tab, [on_last_face])
    level_left.draw_in_picture(tab, over_last_face)
    overlap = contrast_of(pixels_near(tab, level_right, on_last_face))
    expect (ink, min(shared, plain_to_see), min(overlap, plain_to_see))
      == (ink, plain_to_see, plain_to_see)
    for _ in 0..2 { tab.click("Undo") }
  }
}

// Whether an eye sees a speck, or none if that changes within 0.3 mm of it in the picture.
fn is_seen(peacock: Peacock, speck: Speck, eye: Eye) -> Bool? {
  middle = peacock.seen_at(speck, eye)
  sightings = [(-3.0, -3.0), (-3.0, 3.0), (0.0, 0.0), (3.0, -3.0), (3.0, 3.0)].count(((x, y)) => {
    peacock.look(middle + Point { x, y }, eye)?.face == speck.face
  })

  match sightings {
    0 => false
    5 => true
    else => none
  }
}

// Most keep the pleats that the page opens with, so that old hatching has to be redone.
const setups: List<Setup> = [
  Setup { seat_angle: 30 },
  Setup { spread: 180, seat_angle: 55 },
  Setup { pleats: 9, spread: 165, seat_angle: 40 },
  Setup { left_height: 40, right_height: 20, lean: 10 },
]

test "on any fan, the paper that both seats see is hatched, and no other paper is" {
  set_time_limit(180s)
  setup = setups[each(0..setups.size)]
  tab = open_cleared_level_save()
  set_up(tab, setup)
  peacock = fold(download_pages(tab)[0])

  // A pixel is now less than 0.09 mm, and a stripe that's seen square on is 0.35.
  tab.resize(1450, 1200, pixel_ratio: 4.0)
  wait(1s)

  var rng = random.new(1)
  for seat in Seat.all {
    (seen, other) = (view_of(setup, seat), eye_of(setup, seat.other()))

    // Reading the screen is slow, so it's done for 20 shared patches and 20 others.
    var tried = [0, 0]
    for _ in 0..20_000 {
      // The stripes are 3 mm apart, so a patch of this length crosses one.
      start = Speck {
        face: rng.below(2 * setup.pleats),
        share: rng.float(),
        distance: 300.0 + 550.0 * rng.float(),
      }

      patch = List.filled_by(14, i => Speck { ..start, distance: start.distance + 2.5 * F64(i) })
      is_shared = is_seen(peacock, start, other) else continue
      if tried[Int(is_shared)] == 20 { continue }

      if not patch.all(
        speck => is_seen(peacock, speck, seen.eye) == true
          and is_seen(peacock, speck, other) == is_shared
      ) {
        continue
      }

      is_hatched = patch.any(speck => {
        point = peacock.seen_at(speck, seen.eye)
        color = seen.color_in_picture(tab, point.x, point.y)

        // Blank paper is a cool gray, so even the edge of an orange stripe tells.
        color.r > color.b + 10
      })

      expect (start, is_hatched) == (start, is_shared)
      tried[Int(is_shared)] += 1
      if tried == [20, 20] { break }
    }

    expect tried == [20, 20]
  }
}

// The dot is 3.6 mm across, so it looks like 10 mm², on a face that's foreshortened to 0.52.
test "a stroke over the other seat's ink is reported, until it's undone" {
  tab = open_cleared_level_save()
  expect tab.texts(css(".covered p")).is_empty()
  draw_level_overlap(tab)
  expect tab.texts(css(".covered p"))
    == ["19 mm² of this picture is under the right one’s ink, on face 36."]
  expect tab.count(css(".seat-left .covered p")) == 1
  expect pixels_near(tab, level_right, on_last_face).any(is_pink)

  tab.click("Bring the left picture to the front")
  expect tab.texts(css(".covered p"))
    == ["19 mm² of this picture is under the left one’s ink, on face 36."]

  tab.click("Undo")
  tab.click("Undo")
  expect tab.texts(css(".covered p")).is_empty()
  expect not pixels_near(tab, level_right, on_last_face).any(is_pink)
}

test "a brush that keeps to its own faces stays clear of the other picture" {
  tab = open_cleared_level_save()
  tab.click("Own faces only")
  draw_level_overlap(tab)
  expect tab.texts(css(".covered p")).is_empty()
}

test "keeping just one picture to its own faces isn't enough, and the tip says so" {
  tab = open_cleared_level_save()
  level_left.draw_in_picture(tab, over_last_face)
  tab.click("Own faces only")
  level_right.draw_in_picture(tab, [on_last_face])
  expect tab.count(css(".seat-right .covered p")) == 1
  expect tab.attribute(css("label[data-tip]", text: "Own faces only"), "data-tip")
    == "Keeps ink to the faces that lean toward your seat. If both seats do, their inks never meet."
}
