import test_tabs { BrowserTab }
import ../helpers { ink_at, left, open_blank_page }

with test_tabs

fn press_keys(tab: BrowserTab, keys: Str) {
  for key in keys.split(' ') { tab.press(key) }
}

// The nib starts 59 mm above the hub, and a step with Shift is 8 mm.
test "a line can be drawn with the keyboard alone" {
  tab = open_blank_page()
  tab.focus("Background of the left picture")
  press_keys(tab, "tab shift+left space shift+right shift+right space shift+right")
  expect [-120.0, -60.0, 60.0, 150.0].map(x => ink_at(tab, left, x, 594.0))
    == ["white", "sapphire", "sapphire", "white"]
}
