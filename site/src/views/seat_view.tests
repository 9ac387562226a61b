import test_tabs { BrowserTab }
import ../helpers { ink_at, left, open_blank_page, open_page, right, stroke }
import ../rules/mark { Tool }

with test_tabs

fn press_keys(tab: BrowserTab, keys: Str) {
  for key in keys.split(' ') { tab.press(key) }
}

// The nib starts 59 mm above the hub, and a step with Shift is 8 mm.
test "a line can be drawn with the keyboard alone" {
  tab = open_blank_page()
  tab.focus("Background of the left picture")
  press_keys(tab, "tab shift+left space shift+right shift+right space shift+right")
  expect [-120.0, -60.0, 50.0, 150.0].map(x => ink_at(tab, left, x, 594.0))
    == ["white", "sapphire", "sapphire", "white"]
}

test "each tool does the same from the keyboard as from a pointer, in both views" {
  set_time_limit(180s)
  (seat, canvas) = [("left", left), ("right", right)][each(0..2)]
  tab = open_page()
  for tool in Tool.all {
    tab.click(tool.label)
    stroke(tab, canvas, [(0.0, 593.75), (78.125, 593.75), (78.125, 609.375)])
    by_pointer = tab.stored(:unsent, "design")
    tab.click("Undo")
    expect tab.stored(:unsent, "design") != by_pointer

    tab.focus("Draw from the {seat} seat")
    press_keys(tab, "enter shift+right up enter down shift+left")
    expect tab.stored(:unsent, "design") == by_pointer
    tab.click("Undo")
  }
}

test "leaving the nib keeps its stroke, Escape drops it, and a pointer takes over from it" {
  set_time_limit(120s)
  tab = open_blank_page()
  tab.focus("Draw from the left seat")
  press_keys(tab, "space shift+right escape shift+down space shift+left tab")
  tab.reload()
  expect [594.0, 516.0].map(y => ink_at(tab, left, 20.0, y)) == ["white", "sapphire"]

  tab.focus("Draw from the left seat")
  press_keys(tab, "space shift+right")
  stroke(tab, right, [(-200.0, 600.0), (200.0, 600.0)])
  expect ink_at(tab, left, 20.0, 594.0) == "sapphire"
    and ink_at(tab, right, 150.0, 600.0) == "sapphire"
}
