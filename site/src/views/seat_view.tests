import test_tabs { BrowserTab, TestColor, css }
import ../draw/folding { fold }
import ../rules/geometry { Vector }
import ../rules/helpers { Eye, uneven_setup }
import ../rules/mark { Tool }
import ../rules/setup { Setup }
import ../testing/aiming { level_left, level_right, view_of }
import ../testing/colors { ink_name, printed_ink_name }
import ../testing/tabs {
  download_pages, open_cleared_level_save, open_first_visit, open_level_save, set_up,
}

with test_tabs

fn press_keys(tab: BrowserTab, keys: Str) {
  for key in keys.split(' ') { tab.press(key) }
}

// The nib starts 59 mm above the hub, and a step with Shift is 8 mm.
test "a line can be drawn with the keyboard alone" {
  tab = open_cleared_level_save()
  tab.focus("Background of the left picture")
  press_keys(tab, "tab shift+left space shift+right shift+right space shift+right")
  expect [-120.0, -60.0, 50.0, 150.0].map(x => level_left.ink_in_picture(tab, x, 594.0))
    == ["white", "sapphire", "sapphire", "white"]
}

test "each tool does the same from the keyboard as from a pointer, in both views" {
  set_time_limit(180s)
  (seat, seen) = [("left", level_left), ("right", level_right)][each(0..2)]
  tab = open_level_save()
  for tool in Tool.all {
    tab.click(tool.label)
    seen.draw_in_picture(tab, [(0.0, 593.75), (78.125, 593.75), (78.125, 609.375)])
    by_pointer = tab.stored(:unsent, "design")
    tab.click("Undo")
    expect tab.stored(:unsent, "design") != by_pointer

    tab.focus("Draw from the {seat} seat")
    press_keys(tab, "enter shift+right up enter down shift+left")
    expect tab.stored(:unsent, "design") == by_pointer
    tab.click("Undo")
  }
}

test "leaving the nib keeps its stroke, Escape drops it, and a pointer takes over from it" {
  set_time_limit(120s)
  tab = open_cleared_level_save()
  tab.focus("Draw from the left seat")
  press_keys(tab, "space shift+right escape shift+down space shift+left tab")
  tab.reload()
  expect [594.0, 516.0].map(y => level_left.ink_in_picture(tab, 20.0, y)) == ["white", "sapphire"]

  tab.focus("Draw from the left seat")
  press_keys(tab, "space shift+right")
  level_right.draw_in_picture(tab, [(-200.0, 600.0), (200.0, 600.0)])
  expect level_left.ink_in_picture(tab, 20.0, 594.0) == "sapphire"
    and level_right.ink_in_picture(tab, 150.0, 600.0) == "sapphire"
}

test "every tool marks where it's pointed from a raised eye, with a pointer or the nib" {
  set_time_limit(180s)
  seat = Seat.all[each(0..2)]
  seen = view_of(uneven_setup, seat)
  tab = open_cleared_level_save()
  tab.store(:unsent, "guests", `{"names":["███"]}`)
  set_up(tab, uneven_setup)

  // The nib is taken to the middle of the fan, where a name goes.
  width = tab.bounding_box(seen.canvas).width
  middle = seen.picture_of((0.0, 560.0))
  (column, row) = seen.pixel_for_picture(tab, middle.x, middle.y)
  (across, down) = ((100.0 * column / width - 50.0).round(), (100.0 * row / width - 26.0).round())
  tab.focus("Draw from the {seat.name} seat")
  for _ in 0..across.abs().to_int_clamped() {
    tab.press(if across < 0.0 { "left" } else { "right" })
  }

  for _ in 0..down.abs().to_int_clamped() {
    tab.press(if down < 0.0 { "up" } else { "down" })
  }

  (x, y) = ((50.0 + across) * width / 100.0, (26.0 + down) * width / 100.0)

  // A feather's dark middle is a little below where it's stamped.
  for (tool, ink) in [
    ("Brush", "sapphire"), ("Eraser", "white"), ("Name", "sapphire"), ("Feather", "midnight"),
  ] {
    tab.click(tool)
    tab.point_at(seen.canvas, x, y)
    tab.pointer_down()
    tab.pointer_up()
    expect (tool, ink_name(tab.color_at(seen.canvas, x, y + 1.0))) == (tool, ink)
    by_pointer = tab.stored(:unsent, "design")
    tab.click("Undo")
    tab.focus("Draw from the {seat.name} seat")
    press_keys(tab, "space space")
    expect tab.stored(:unsent, "design") == by_pointer
  }
}

test "from the steepest eye, a straight line is under the pointer, and folds back straight" {
  set_time_limit(180s)
  steep = Setup { pleats: 8, spread: 180, seat_angle: 25, left_height: 45, right_height: 45 }
  seen = view_of(steep, :left)
  tab = open_cleared_level_save()
  set_up(tab, steep)
  tab.click("Berry ink")
  seen.draw_in_picture(tab, [(-900.0, 330.0), (900.0, 330.0)])
  peacock = fold(download_pages(tab)[0])

  // The brush reaches 1.8 mm to each side. On the screen, stripes cover up to 30% of shared paper.
  var on_paper = 0, on_screen = List<Text>()
  for x in -900..900 by 10 {
    for (y, ink) in [
      (305.0, "white"), (318.0, "berry"), (330.0, "berry"), (342.0, "berry"), (355.0, "white"),
    ] {
      point = Point { x: F64(x), y }
      speck = peacock.look(point, seen.eye, slack: -6.0) else continue
      if not 0.03 < speck.share < 0.97 { continue }
      expect (point, printed_ink_name(peacock.color(speck))) == (point, ink)
      on_paper += 1
      if y == 330.0 {
        shown = seen.ink_in_picture(tab, point.x, point.y)
        expect shown == ink or [2, 4, 6, 8, 9, 11, 13, 15].has(speck.face + 1)
        on_screen.push(shown)
      }
    }
  }

  expect on_paper > 400 and on_screen.size > 80
  expect not on_screen.has("white")
    and 10 * on_screen.count(ink => ink == "berry") > 7 * on_screen.size
}

test "each view shows the whole leaning peacock, with its stand on the table" {
  set_time_limit(120s)
  setup = Setup { pleats: 24, spread: 110, seat_angle: 60, left_height: 45, lean: 40 }
  tab = open_cleared_level_save()
  set_up(tab, setup)
  fan = setup.fan()
  for seat in Seat.all {
    seen = view_of(setup, seat)
    for face in [0, 12, 24, 36, 47] {
      tip = seen.eye.picture_of(fan.faces[face].at(Point { x: 850.0, y: 20.0 }))
      expect seen.ink_in_picture(tab, tip.x, tip.y) == "white"
    }

    // The stand's bottom corners are green, and are nearer than the table's far edge.
    style = tab.attribute(seen.canvas, "style") else ""
    table_edge = style.cut(':').1?.cut('%').0.trim().to_float() else panic("the table has an edge")
    for x in [-225.0, 225.0] {
      corner = seen.eye.picture_of(Vector { x, y: -180.0, z: 390.0 * fan.creases[0].direction.z })
      expect seen.color_in_picture(tab, corner.x, corner.y)
        == TestColor { r: 11, g: 79, b: 77, a: 255 }
      expect seen.pixel_for_picture(tab, corner.x, corner.y).1
        > tab.bounding_box(seen.canvas).height * table_edge / 100.0
    }
  }
}

// The point is on the prop, 3 mm above the table and 33 mm back, where the stand doesn't hide it.
test "both seats see the prop behind a leaning stand, and an upright one has none" {
  set_time_limit(120s)
  tab = open_cleared_level_save()
  for lean in [30, 0] {
    setup = Setup { seat_angle: 55, left_height: 10, right_height: 10, lean }
    set_up(tab, setup)
    for seat in Seat.all {
      seen = view_of(setup, seat)
      base =
        seen.eye.picture_of(Vector { y: -200.0, z: 390.0 * setup.fan().creases[0].direction.z })
      behind = Eye { ..seen.eye, lean: 0.0 }.picture_of(Vector { y: 30.0, z: -330.0 })
      point = base + behind
      expect (lean, seen.color_in_picture(tab, point.x, point.y).a == 255) == (lean, lean > 0)
    }
  }
}

test "each view's heading and controls are whole and apart, from a phone up" {
  set_time_limit(120s)
  tab = open_first_visit()
  for width in [320, 390, 770, 1200, 1360, 1440] {
    tab.resize(width, 1400)
    expect not tab.overflows_horizontally(css("html"))
    for seat in Seat.all {
      header = tab.bounding_box(css(".seat-{seat.name} > header"))
      boxes = tab.bounding_boxes(css(".seat-{seat.name} > header > *"))
      expect boxes.size == 4 and boxes[0].height < 30.0 and boxes[1].y.is_near(boxes[3].y, 2.0)
      for i, box in boxes {
        expect header.x <= box.x and box.x + box.width <= header.x + header.width
        expect boxes[..i].all(
          earlier => earlier.x + earlier.width <= box.x or earlier.y + earlier.height <= box.y
        )
      }

      for part in ["h2", "select", "button:first-of-type", "button:last-of-type"] {
        expect not tab.overflows_horizontally(css(".seat-{seat.name} > header > {part}"))
      }
    }
  }

  tab.resize(390, 800)
  for seat in Seat.all {
    tab.type("Background of the {seat.name} picture", "On sky")
    tab.click("Copy the {seat.name} picture to the {seat.other().name}")
    tab.click("Clear the {seat.name} picture")
    expect tab.is_disabled("Clear the {seat.name} picture")
  }
}
