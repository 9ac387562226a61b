// The Eraser, on the screen and on every page.
import test_tabs { BrowserTab, css }
import ./draw/png { Color, Picture }
import ./rules/geometry { polar }
import ./rules/helpers { first_visit_setup }
import ./rules/setup { Setup }
import ./testing/aiming {
  View, first_visit_left, first_visit_right, level_left, level_right, view_of,
}
import ./testing/colors { berry, teal }
import ./testing/tabs {
  add_guest, copy_to_right, download_pages, open_cleared_first_visit, open_first_visit,
  open_level_save, open_printing,
}

with test_tabs

const no_name = "Neither picture has a name in it."

// The pixels of an ink on a page's ring of paper.
fn amount_of(ink: Color, page: Picture) -> Int {
  var count = 0
  for y in 0..1200 {
    for x in 0..page.width {
      if page.at(x, y) == ink and (x - 950).pow(2) + (y - 950).pow(2) > 280 * 280 { count += 1 }
    }
  }

  count
}

fn printed(tab: BrowserTab, ink: Color) -> List<Int> {
  download_pages(tab).map(page => amount_of(ink, page))
}

fn pick(tab: BrowserTab, tool: Str, size: Int, ink: Str = "Berry") {
  tab.click("{ink} ink")
  tab.click(tool)
  tab.type("Size", "{size}")
}

// One stroke goes to and fro between two sides, at each of some heights.
fn scrub(tab: BrowserTab, seen: View, side: F64, heights: [F64]) {
  pick(tab, "Eraser", 10)
  seen.draw_on_fan(tab, [(0.0, heights[0])] + heights.flat_map(y => [(-side, y), (side, y)]))
}

// Passes at these heights overlap, and cover the whole fan.
fn whole_fan() -> List<F64> { List.filled_by(14, i => 75.0 * F64(i)) }

const nib = "Draw from the left seat"

fn dab_with_nib(tab: BrowserTab) {
  for _ in 0..2 { tab.press_in(nib, "space") }
}

test "the eraser takes off its own seat's ink, down to the background" {
  tab = open_level_save()
  tab.click("Eraser")
  tab.type("Size", "10")
  level_left.draw_in_picture(tab, [(-150.0, 780.0), (150.0, 780.0)])
  expect level_left.ink_in_picture(tab, 20.0, 789.0) == "blush"
    and level_right.ink_in_picture(tab, 84.0, 770.0) == "sky"

  tab.click("Gold ink")
  expect tab.attribute("Brush", "aria-pressed") == "true"
}

test "a name that's rubbed out doesn't replace the other picture's, on Copy" {
  set_time_limit(180s)
  tab = open_first_visit()
  expect not tab.has_text(css(".guests"), no_name)
  scrub(tab, first_visit_left, 950.0, whole_fan())
  expect tab.has_text(css(".guests"), no_name)

  pick(tab, "Name", 4)
  first_visit_right.draw_on_fan(tab, [(0.0, 560.0)])
  names = printed(tab, berry)
  expect names.size == 3 and names.all(amount => amount > 5000)

  pick(tab, "Brush", 4, ink: "Gold")
  first_visit_left.draw_on_fan(tab, [(0.0, 850.0)])
  expect first_visit_right.inks_on_fan(tab, [(0.0, 850.0)]) == ["midnight"]
  tab.click(copy_to_right)
  expect tab.is_visible("The copy is on top of the right picture’s marks. Undo takes it back.")
  expect first_visit_right.inks_on_fan(tab, [(0.0, 850.0)]) == ["gold"]
    and printed(tab, berry) == names
}

test "rubbing out a short name takes the longer ones too, until that's undone" {
  set_time_limit(180s)
  tab = open_cleared_first_visit()
  tab.click("Show Theo’s peacock")
  pick(tab, "Name", 4)
  first_visit_left.draw_on_fan(tab, [(0.0, 560.0)])
  names = printed(tab, berry)
  expect names.size == 3 and names.all(amount => amount > 5000)

  scrub(tab, first_visit_left, 340.0, [620.0, 540.0, 460.0])
  tab.click("Show Amelia’s peacock")
  expect tab.has_text(css(".guests"), no_name) and printed(tab, berry) == [0]
  open_printing(tab)
  expect tab.texts(css("figcaption strong")) == ["Your peacock"]
  tab.click("Close")

  tab.click("Undo")
  expect printed(tab, berry) == names
  tab.click("Redo")
  tab.reload()
  expect printed(tab, berry) == [0]
}

// The passes only just meet, so that from another angle there'd be stripes between them.
fn make_dot_and_rub_it_out(tab: BrowserTab) {
  pick(tab, "Brush", 10)
  dab_with_nib(tab)
  expect printed(tab, berry)[0] > 5000

  pick(tab, "Eraser", 4)
  var keys: List<Str> = ["shift+left", "shift+up", "space"]
  for pass in 0..6 {
    step = if pass % 2 == 0 { "shift+down" } else { "shift+up" }
    keys.extend([step, step, "right", "right"])
  }

  for key in keys + ["space"] { tab.press_in(nib, key) }
}

test "a dot that's rubbed out with a small Eraser doesn't come back in a copy" {
  set_time_limit(120s)
  tab = open_cleared_first_visit()
  tab.type("Lean", "0")
  make_dot_and_rub_it_out(tab)
  pick(tab, "Brush", 4, ink: "Teal")
  view_of(Setup { ..first_visit_setup, lean: 0 }, :left).draw_on_fan(tab, [(-400.0, 400.0)])
  tab.click(copy_to_right)
  [page] = download_pages(tab) else panic("there's no name")
  expect amount_of(teal, page) > 0 and amount_of(berry, page) == 0
}

test "a dot that's rubbed out with a small Eraser doesn't come back when the seats move" {
  set_time_limit(120s)
  tab = open_cleared_first_visit()
  make_dot_and_rub_it_out(tab)
  tab.type("Seats", "45")
  expect printed(tab, berry) == [0]
}

test "a name that had no ink to erase stays" {
  set_time_limit(120s)
  tab = open_first_visit()
  whole = printed(tab, berry)[0]
  for _ in 0..3 { tab.click(css(".chip:first-of-type .chip-remove")) }
  tab.click("Eraser")
  first_visit_left.draw_on_fan(tab, [(0.0, 320.0)])
  add_guest(tab, "Amelia")
  expect printed(tab, berry) == [whole]
}

test "rubbing out one of a Repeat's dots leaves its others, and rubbing out all leaves their copy" {
  set_time_limit(120s)
  tab = open_cleared_first_visit()
  pick(tab, "Brush", 4, ink: "Teal")
  tab.click("Repeat")
  first_visit_left.draw_on_fan(tab, [(0.0, 650.0)])
  original = printed(tab, teal)[0]
  tab.click(copy_to_right)
  both = printed(tab, teal)[0]

  dots = List
    .filled_by(11, i => polar(650.0, (18.0 * F64(i - 5)).to_radians()))
    .map(point => (point.x, point.y))
  copies = first_visit_right.inks_on_fan(tab, dots[4..7])
  tab.click("Repeat")
  pick(tab, "Eraser", 10)
  first_visit_left.draw_on_fan(tab, [dots[5]])
  expect first_visit_left.inks_on_fan(tab, dots[4..7]) == ["teal", "white", "teal"]

  first_visit_left.draw_on_fan(tab, dots)
  expect first_visit_left.inks_on_fan(tab, dots[4..7]) == ["white", "white", "white"]
  expect first_visit_right.inks_on_fan(tab, dots[4..7]) == copies and not copies.has("white")
  copied = printed(tab, teal)[0]
  tab.click("Clear the left picture")
  expect printed(tab, teal) == [copied] and both - original <= copied < both
}

test "the Eraser reaches the other seat's faces, even with Own faces only" {
  set_time_limit(120s)
  tab = open_cleared_first_visit()
  tab.type("Seats", "25")
  pick(tab, "Brush", 6)
  dab_with_nib(tab)
  expect printed(tab, berry)[0] > 1000

  tab.click("Own faces only")
  pick(tab, "Eraser", 10)
  dab_with_nib(tab)
  expect printed(tab, berry) == [0]
}

test "a dot that was copied twice is rubbed out of both copies, until that's undone" {
  set_time_limit(180s)
  tab = open_cleared_first_visit()
  dot = [(0.0, 650.0)]
  pick(tab, "Brush", 4)
  first_visit_left.draw_on_fan(tab, dot)
  for _ in 0..2 { tab.click(copy_to_right) }
  tab.click("Clear the left picture")
  copied = printed(tab, berry)

  scrub(tab, first_visit_right, 950.0, whole_fan())
  tab.type("Seats", "25")
  expect printed(tab, berry) == [0]

  for _ in 0..2 { tab.click("Undo") }
  expect first_visit_right.inks_on_fan(tab, dot) == ["berry"] and printed(tab, berry) == copied
}
