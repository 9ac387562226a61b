import random
import test_tabs { BrowserTab, css, wait }
import ../draw/folding { Peacock, fold }
import ../draw/png { Picture }
import ../rules/geometry { Point }
import ../rules/helpers { Eye }
import ../testing/aiming { color_on_flat_sheet, draw_level_overlap, level_left, level_right }
import ../testing/colors { as_pixel, berry, gold, ink_name, printed_ink_name }
import ../testing/tabs { download_pages, open_cleared_level_save, open_level_save, open_printing }

with test_tabs

const paper = css(".paper-only")

// A long dash covers the first of these two points and not the second, and dots do the opposite.
fn line_on_paper(tab: BrowserTab, crease: Int) -> Text {
  colors = [306.0, 330.0].map(distance => color_on_flat_sheet(tab, paper, distance, F64(crease)))
  match colors.map(color => color.g < 200) {
    [true, true] => "cut"
    [true, false] => "ridge"
    [false, true] => "valley"
    else => "none"
  }
}

test "the printed fold lines take turns between ridge and valley" {
  set_time_limit(120s)
  tab = open_cleared_level_save()
  tab.set_printing(true)
  expect List.filled_by(37, crease => line_on_paper(tab, crease)).join(" ")
    == "cut {"ridge valley ".repeat(17)}ridge cut"

  // The page is 190 mm wide, and none of the controls are on it.
  expect tab.bounding_box(paper).width.is_near(190.0 * 96.0 / 25.4, 0.1)
  expect not tab.is_visible("Brush")
}

// The dot is 60 mm from the hub, in the middle of face 36.
test "the printed sheet has the ink that's in front, and no hatching" {
  tab = open_cleared_level_save()
  draw_level_overlap(tab)
  tab.set_printing(true)
  expect [590.0, 596.0, 602.0, 608.0, 614.0].all(distance => {
    color_on_flat_sheet(tab, paper, distance, 35.5) == as_pixel(gold)
  })

  expect ink_name(color_on_flat_sheet(tab, paper, 680.0, 35.5)) == "teal"
}

test "each guest gets a different sheet, to print or download" {
  set_time_limit(120s)
  tab = open_level_save()
  open_printing(tab)
  titles: List<Text> = ["Amelia’s peacock", "Theo’s peacock", "Noor’s peacock"]
  expect tab.texts(css("figcaption strong")) == titles
  expect tab.has_text(css(".printing hgroup"), "3 sheets for A4")
  expect tab.count(css("figcaption .warning")) == 0

  for title in titles { tab.click("Download {title}") }
  wait(1s)
  files = tab.downloads()
  expect files.map(file => file.name) == titles.map(title => "{title}.png")
  expect files.all(file => file.body.be32(16) == 1900 and file.body.be32(20) == 2560)
  expect Set.of(files.map(file => file.body)).size == 3

  tab.set_printing(true)
  expect tab.bounding_boxes(css(".printed-pages img")).map(box => box.width.round())
    == [718.0, 718.0, 718.0]
  expect not tab.is_visible("Print now")
}

test "a design with no name is one sheet, which says if some of its ink is covered" {
  tab = open_cleared_level_save()
  draw_level_overlap(tab)
  open_printing(tab)
  expect tab.texts(css("figcaption strong")) == ["Your peacock"]
  expect tab.texts(css("figcaption .warning"))
    == ["19 mm² of the left picture is under the right one."]
}

test "closing the dialog before it's ready, and opening it again, repeats no sheet" {
  set_time_limit(120s)
  tab = open_level_save()
  tab.store(:unsent, "guests", `{"names":["A","B","C","D","E","F","G","H"]}`)
  tab.reload()
  tab.press("ctrl+p")
  expect tab.is_disabled("Print now")
  tab.click("Close")
  open_printing(tab)
  expect tab.count(css(".printed-pages img")) == 8
}

// The dot is under the middle of a solid block, and between a pair of brackets.
test "a warning is given for just the guest whose name runs into the other picture" {
  set_time_limit(120s)
  tab = open_cleared_level_save()
  tab.store(:unsent, "guests", `{"names":["[     ]","███"]}`)
  tab.reload()
  level_right.draw_in_picture(tab, [(0.0, 600.0)])
  tab.click("Name")
  level_left.draw_in_picture(tab, [(0.0, 600.0)])
  tab.type("Seats", "25")
  open_printing(tab)
  expect tab.count(css("figure:first-child .warning")) == 0
  expect tab.has_text(
    css("figure:last-child .warning"),
    "of the left picture is under the right one.",
  )
}

test "the stand has a white line for each valley, at the angle that the fan was drawn for" {
  tab = open_cleared_level_save()
  tab.set_printing(true)
  scale = tab.bounding_box(paper).width / 1900.0
  for crease in 1..36 {
    angle = (150.0 * F64(crease) / 36.0 - 75.0).to_radians()
    (x, y) = (410.0 + 350.0 * angle.sin(), 2215.0 - 350.0 * angle.cos())
    expect (tab.color_at(paper, x * scale, y * scale).r > 128) == (crease % 2 == 0)
  }
}

// In any font, the block is at the start, in the middle and at the end of these names.
const block_names = ["█____", "__█__", "____█"]

// Which part of its picture a seat sees most of the berry ink in.
fn part_with_block(peacock: Peacock, degrees: F64) -> Text {
  var inked = List<Int>()
  for x in -300..=300 by 12 {
    for y in 450..=750 by 12 {
      speck = peacock.look(Point { x: F64(x), y: F64(y) }, Eye { degrees }) else continue
      if peacock.color(speck) == berry { inked.push(x) }
    }
  }

  median = inked.get(inked.size / 2) else return "none"
  if median < -100 { "start" } else if median > 100 { "end" } else { "middle" }
}

// Where the first solid dark patch is in the page's title.
fn block_in_title(page: Picture) -> Int? {
  List.filled_by(900, i => 900 + i).first_where(start => {
    every x in start..start + 20, y in 1975..2000 { page.at(x, y).0 < 100 }
  })
}

test "each guest's picture folds into their own name, which only its seat sees" {
  set_time_limit(180s)
  seen = [level_left, level_right][each(0..2)]
  tab = open_cleared_level_save()
  tab.store(:unsent, "guests", `{"names":["█____","__█__","____█"]}`)
  tab.reload()
  tab.click("Show __█__’s peacock")
  tab.click("Berry ink")
  tab.click("Name")
  seen.draw_in_picture(tab, [(0.0, 600.0)])

  pages = download_pages(tab)
  expect tab.downloads().map(file => file.name) == block_names.map(name => "{name}’s peacock.png")
  peacocks = pages.map(page => fold(page))
  expect peacocks.map(peacock => part_with_block(peacock, seen.eye.degrees))
    == ["start", "middle", "end"]
  expect peacocks.all(peacock => part_with_block(peacock, -seen.eye.degrees) == "none")

  blocks = pages.filter_map(block_in_title)
  expect blocks.size == 3 and blocks[0] < blocks[1] < blocks[2]
}

// The points keep to the top of the fan, which isn't hatched on the screen.
test "a guest's page of the sample folds into the two pictures that the screen shows for them" {
  set_time_limit(180s)
  tab = open_cleared_level_save()
  blank = fold(download_pages(tab)[0])
  for _ in 0..2 { tab.click("Undo") }
  peacock = blank.with_page(download_pages(tab)[1])
  tab.click("Show Theo’s peacock")

  for (seen, inks) in [
    (level_left, "berry blush"),
    (level_right, "copper emerald gold midnight sapphire sky teal"),
  ] {
    // Reading the screen is slow, so each ink gets at most 40 points.
    var rng = random.new(1), met = Map<Text, Int>()
    for _ in 0..2000 {
      point = Point { x: 500.0 * rng.float() - 250.0, y: 490.0 + 250.0 * rng.float() }
      color = peacock.plain_color_at(point, seen.eye) else continue
      printed = printed_ink_name(color)
      met.get_or_insert(printed, 0) += 1
      if met.get(printed) is some(1..=40) {
        expect (point, seen.ink_in_picture(tab, point.x, point.y)) == (point, printed)
      }
    }

    expect met.keys().sorted().join(" ") == inks
  }
}

test "the browser's own Print gives the page of the guest who's shown" {
  set_time_limit(120s)
  tab = open_level_save()
  pages = download_pages(tab)
  tab.click("Show Noor’s peacock")
  tab.set_printing(true)
  scale = tab.bounding_box(paper).width / 1900.0

  // These are where Noor's page differs from Amelia's, who is shown at first.
  var differences = 0
  for x in 200..1700 by 30 {
    for y in 200..1000 by 30 {
      if pages[2].at(x, y) == pages[0].at(x, y) { continue }
      color = tab.color_at(paper, (F64(x) + 0.5) * scale, (F64(y) + 0.5) * scale)
      expect (color.r, color.g, color.b) == pages[2].at(x, y)
      differences += 1
    }
  }

  expect differences > 10
}
