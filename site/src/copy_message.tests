import test_tabs { BrowserTab }
import ./testing/aiming { level_left }
import ./testing/tabs { copy_to_right, open_first_visit }

with test_tabs

pub const on_top = "The copy is on top of the right picture’s marks. Undo takes it back."

test "Copy's message goes when the copy is undone" {
  set_time_limit(120s)
  tab = open_first_visit()
  tab.click(copy_to_right)
  expect tab.is_visible(on_top)
  tab.click("Undo")
  expect not tab.is_visible(on_top)
}

test "OK takes the message down and leaves the copy, and Redo doesn't bring the message back" {
  set_time_limit(120s)
  tab = open_first_visit()
  tab.click(copy_to_right)
  copied = tab.stored(:unsent, "design")
  expect copied is not none and tab.is_visible(on_top)
  tab.click("OK")
  expect not tab.is_visible(on_top) and tab.stored(:unsent, "design") == copied

  tab.click("Undo")
  expect tab.stored(:unsent, "design") != copied
  tab.click("Redo")
  expect not tab.is_visible(on_top) and tab.stored(:unsent, "design") == copied
}

type Deed = copying | drawing | undo | undo_by_key | undo_in_stroke | other_tab

// Another tab saves a design with a dot in each picture.
fn save_dots(tab: BrowserTab, x: Int) {
  dots = Seat.all.map(seat => {
    "\{\"mark\":\{\"seat\":\"{seat.name}\",\"brush\":\{},\"trail\":[[{x},600]]}}"
  })

  tab.store(:unsent, "design", "\{\"setup\":\{\"pleats\":8},\"steps\":[{dots.join(",")}]}")
}

test "whatever follows a copy, its message is up just until Undo can't take the copy back" {
  set_time_limit(240s)
  first = Deed.all[each(0..Deed.all.size)]
  tab = open_first_visit()
  for second in Deed.all { check_message_through(tab, [first, second, :undo]) }
}

// Neither picture is ever blank here, so every copy has a message.
fn check_message_through(tab: BrowserTab, deeds: [Deed]) {
  save_dots(tab, -1)
  tab.click(copy_to_right)

  // This is how many steps there are to undo after the latest copy, until that's gone.
  var later_steps: Int? = 0
  for i, deed in deeds {
    match deed {
      :copying => tab.click(copy_to_right)
      :drawing => level_left.draw_on_fan(tab, [(0.0, 500.0)])
      :undo => if tab.is_enabled("Undo") { tab.click("Undo") }
      :undo_by_key => tab.press("ctrl+z")
      :undo_in_stroke => {
        tab.press_in("Draw from the left seat", "space")
        tab.press("ctrl+z")
      }
      :other_tab => save_dots(tab, i)
    }

    later_steps = match deed {
      :copying => 0
      :drawing => later_steps.map(count => count + 1)
      :undo | :undo_by_key => if later_steps == 0 {
        none
      } else {
        later_steps.map(count => count - 1)
      }
      :undo_in_stroke => later_steps
      :other_tab => none
    }

    expect (deeds[..i + 1], tab.is_visible(on_top)) == (deeds[..i + 1], later_steps is not none)
  }
}
