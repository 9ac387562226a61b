import test_tabs { css }
import ../testing/tabs { open_first_visit }

with test_tabs

test "each tool has a key, and disables just the switch that it has no use for" {
  tab = open_first_visit()
  for (key, tool) in [("f", "Feather"), ("n", "Name"), ("e", "Eraser"), ("b", "Brush")] {
    tab.press(key)
    expect tab.texts(css(".toolbar .segmented [aria-pressed=true]")) == [tool]
    expect tab.is_disabled("Repeat") == (tool == "Name")
    expect tab.is_disabled("Own faces only") == (tool == "Eraser")
  }
}
