// Copy, on the screen and on every page.
import test_tabs { BrowserTab }
import ./copy_message { on_top }
import ./draw/folding { Peacock, Speck, fold }
import ./draw/png { Color }
import ./rules/geometry { Point, polar }
import ./rules/helpers { first_visit_setup }
import ./rules/seat { Seat }
import ./rules/setup { Setup }
import ./testing/aiming { OnFan, View, first_visit_left, first_visit_right, view_of }
import ./testing/colors { berry, copper, gold, printed_ink_name, teal }
import ./testing/tabs {
  copy_to_left, copy_to_right, download_pages, open_cleared_first_visit, open_first_visit, set_up,
}

with test_tabs

// A line across the top of the fan, clear of the hatching.
const line = [(-260.0, 650.0), (260.0, 650.0)]
const middle = (0.0, 650.0)

// These keep off the ridges, where a pixel is a blend.
const along_line = [(-180.0, 650.0), (0.0, 650.0), (180.0, 650.0)]

fn draw_line_with_gap(tab: BrowserTab) {
  tab.click("Teal ink")
  first_visit_left.draw_on_fan(tab, line)
  tab.click("Eraser")
  tab.type("Size", "10")
  first_visit_left.draw_on_fan(tab, [middle])
}

test "Copy is disabled while its picture has no marks, whatever its background" {
  set_time_limit(120s)
  tab = open_cleared_first_visit()
  expect tab.is_disabled(copy_to_right) and tab.is_disabled(copy_to_left)
  tab.type("Background of the left picture", "On sky")
  expect tab.is_disabled(copy_to_right) and tab.is_disabled(copy_to_left)
  first_visit_left.draw_on_fan(tab, [middle])
  expect tab.is_enabled(copy_to_right) and tab.is_disabled(copy_to_left)
  tab.click(copy_to_right)
  expect tab.is_enabled(copy_to_left) and tab.value("Background of the right picture") == "white"
}

test "a copied line has its gap, and then belongs to the other picture" {
  set_time_limit(120s)
  tab = open_cleared_first_visit()
  draw_line_with_gap(tab)
  tab.click(copy_to_right)
  expect first_visit_right.inks_on_fan(tab, along_line) == ["teal", "white", "teal"]

  tab.click("Berry ink")
  tab.type("Size", "4")
  first_visit_left.draw_on_fan(tab, [middle])
  expect first_visit_right.inks_on_fan(tab, along_line) == ["teal", "white", "teal"]

  first_visit_right.draw_on_fan(tab, [along_line[2]])
  tab.click("Eraser")
  first_visit_right.draw_on_fan(tab, [along_line[0]])
  expect first_visit_right.inks_on_fan(tab, along_line) == ["white", "white", "berry"]
  expect first_visit_left.inks_on_fan(tab, along_line) == ["teal", "berry", "teal"]
}

test "a copy goes on top of the other picture's marks, erases none of them, and says so" {
  set_time_limit(120s)
  tab = open_cleared_first_visit()
  draw_line_with_gap(tab)
  tab.click(copy_to_right)
  expect not tab.is_visible(on_top)
  tab.click("Undo")

  tab.click("Gold ink")
  first_visit_right.draw_on_fan(tab, line)
  tab.click(copy_to_right)
  expect first_visit_right.inks_on_fan(tab, along_line + [(200.0, 700.0)])
    == ["teal", "gold", "teal", "gold"]
  expect tab.is_visible(on_top)
  tab.set_printing(true)
  expect not tab.is_visible(on_top)
  tab.set_printing(false)

  tab.click("Undo")
  expect first_visit_right.inks_on_fan(tab, along_line) == ["gold", "gold", "gold"]
}

test "a copied name replaces the other picture's, which is said, and the Name tool moves it" {
  set_time_limit(120s)
  tab = open_cleared_first_visit()
  tab.store(:unsent, "guests", `{"names":["███"]}`)
  low = (20.0, 450.0)
  high = (20.0, 660.0)
  tab.click("Name")
  tab.type("Size", "1")
  first_visit_right.draw_on_fan(tab, [low])

  // A picture with no name leaves the other's alone.
  tab.click("Brush")
  first_visit_left.draw_on_fan(tab, [(0.0, 800.0)])
  tab.click(copy_to_right)
  expect tab.is_visible(on_top)
    and first_visit_right.inks_on_fan(tab, [low, high]) == ["sapphire", "white"]

  tab.click("Name")
  tab.click("Berry ink")
  first_visit_left.draw_on_fan(tab, [high])
  tab.click(copy_to_right)
  expect first_visit_right.inks_on_fan(tab, [low, high]) == ["white", "berry"]
  expect tab.is_visible(
    "The copy is on top of the right picture’s marks, and its name replaces the one there. Undo takes it back."
  )

  first_visit_right.draw_on_fan(tab, [low])
  expect first_visit_right.inks_on_fan(tab, [low, high]) == ["berry", "white"]
  expect first_visit_left.inks_on_fan(tab, [low, high]) == ["white", "berry"]
}

// The numbers of the faces that a page has an ink on.
fn faces_with(peacock: Peacock, ink: Color) -> List<Int> {
  List.filled_by(36, i => i + 1).filter(number => {
    any step in 1..20, distance in 300..850 {
      peacock.color(Speck { face: number - 1, share: F64(step) / 20.0, distance: F64(distance) })
        == ink
    }
  })
}

// What a view's eye sees of a folded page at a point, unless that's at an edge.
fn printed_in_picture(peacock: Peacock, seen: View, point: Point) -> Text? {
  printed_ink_name(try peacock.plain_color_at(point, seen.eye))
}

fn printed_on_fan(peacock: Peacock, seen: View, place: OnFan) -> Text? {
  printed_in_picture(peacock, seen, seen.picture_of(place))
}

test "a copied dot is round and in its place, for the other seat's own eye" {
  set_time_limit(180s)
  (from, setup, faces) = [
    (Seat.left, first_visit_setup, [13, 15, 17]),
    (Seat.right, Setup { ..first_visit_setup, left_height: 35, right_height: 15 }, [14, 16, 18]),
  ][each(0..2)]

  tab = open_cleared_first_visit()
  set_up(tab, setup)
  if from == :left { tab.type("Background of the left picture", "On sky") }
  tab.click("Gold ink")
  tab.type("Size", "10")
  place = (-150.0, 600.0)
  view_of(setup, from).draw_on_fan(tab, [place])
  expect faces_with(fold(download_pages(tab)[0]), gold) == faces

  tab.focus("Background of the {from.name} picture")
  tab.press("tab")
  expect tab.is_focused(if from == :left { copy_to_right } else { copy_to_left })
  tab.press(if from == :left { "space" } else { "enter" })
  peacock = fold(download_pages(tab)[0])
  expect faces_with(peacock, gold) == [13, 14, 15, 16, 17, 18]

  // The dot's radius is 7.2 mm.
  other = view_of(setup, from.other())
  center = other.picture_of(place)
  for (distance, ink) in [(64.0, "gold"), (80.0, "white")] {
    ring = List.filled_by(24, i => center + polar(distance, (15.0 * F64(i)).to_radians()))
    plain = ring.filter(point => printed_in_picture(peacock, other, point) is not none)
    expect plain.size >= 16
    for point in plain {
      expect printed_in_picture(peacock, other, point) == ink
      expect other.ink_in_picture(tab, point.x, point.y) == ink
    }
  }
}

// On the sample's two arcs, on a dot of each color, and on its background.
const on_sample = [(28.0, 789.0), (14.0, 375.0), (0.0, 835.0), (131.0, 825.0), (28.0, 750.0)]

fn sample_on(background: Str) -> List<Text> { ["copper", "copper", "teal", "berry", background] }

test "each guest's name is in the same place from both seats, on the screen and on their page" {
  set_time_limit(240s)
  tab = open_first_visit()
  tab.click("Clear the right picture")
  tab.click(copy_to_right)
  expect first_visit_left.inks_on_fan(tab, on_sample) == sample_on("blush")
  expect first_visit_right.inks_on_fan(tab, on_sample) == sample_on("white")

  pages = download_pages(tab)
  expect pages.size == 3
  var names = Set<List<Bool>>()
  for i, guest in ["Amelia", "Theo", "Noor"] {
    tab.click("Show {guest}’s peacock")
    peacock = fold(pages[i])
    var is_inked = List<Bool>()
    for x in -420..=420 by 17 {
      for y in 480..=660 by 23 {
        place = (F64(x), F64(y))
        original = printed_on_fan(peacock, first_visit_left, place) else continue
        copied = printed_on_fan(peacock, first_visit_right, place) else continue
        if original == "copper" { continue }
        expect (place, copied) == (place, if original == "blush" { "white" } else { original })
        is_inked.push(original == "berry")

        // Reading the screen is slow, so it's only done for the letters.
        if original == "berry" {
          expect [first_visit_left, first_visit_right].flat_map(seen => seen.inks_on_fan(tab, [
            place,
          ])) == ["berry", "berry"]
        }
      }
    }

    expect is_inked.count(it => it) >= 10
    names.add(is_inked)
  }

  expect names.size == 3
}

test "a copy is one step to undo, is saved, and outlasts its original" {
  set_time_limit(240s)
  tab = open_first_visit()
  tab.click("Clear the right picture")
  (saved_before, page_before) = (tab.stored(:unsent, "design"), download_pages(tab)[0])
  tab.click(copy_to_right)
  page = download_pages(tab)[0]
  expect page != page_before

  tab.click("Undo")
  expect tab.is_disabled("Clear the right picture")
    and tab.stored(:unsent, "design") == saved_before
  expect download_pages(tab)[0] == page_before
  tab.click("Redo")
  tab.reload()
  expect download_pages(tab)[0] == page

  // What's left is the copy alone, which keeps to the right seat's own faces.
  tab.click("Clear the left picture")
  expect first_visit_right.inks_on_fan(tab, on_sample) == sample_on("white")
  pages = download_pages(tab)
  peacock = fold(pages[0])
  expect pages.size == 3 and faces_with(peacock, berry).size > 8
  for ink in [berry, copper, teal] {
    faces = faces_with(peacock, ink)
    expect not faces.is_empty() and faces.all(number => number % 2 == 0)
  }
}

test "fifteen dabs and copies, back and forth, save under 300 KB and give the same sheet again" {
  set_time_limit(960s)
  tab = open_first_visit()
  tab.store(:unsent, "guests", `{"names":["Amelia"]}`)
  tab.click("Clear the right picture")
  tab.click("Eraser")
  for i in 0..15 {
    seat = Seat.all[i % 2]
    place = (50.0 * F64(i - 7), 560.0 + 20.0 * F64(i % 3))
    view_of(first_visit_setup, seat).draw_on_fan(tab, [place])
    tab.click(if seat == :left { copy_to_right } else { copy_to_left })
    saved = tab.stored(:unsent, "design") else panic("the design is saved")
    expect saved.size < 300_000
  }

  before = download_pages(tab)
  tab.reload()
  is_same = download_pages(tab) == before
  expect is_same
}
