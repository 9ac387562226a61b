import test_tabs { BrowserTab, css }
import ../testing/colors { ink_name }
import ../testing/tabs { left, open_cleared_level_save, right, stroke }

with test_tabs

const flat = css(".flat canvas")

// The ink at a distance from the hub, and `faces` of the way round from the sheet's left edge.
fn ink_on_sheet(tab: BrowserTab, distance: F64, faces: F64) -> Text {
  scale = tab.bounding_box(flat).width / 1900.0
  angle = (320.0 * faces / 36.0 - 160.0).to_radians()
  (x, y) = (950.0 + distance * angle.sin(), 950.0 - distance * angle.cos())
  ink_name(tab.color_at(flat, x * scale, y * scale))
}

test "the flat sheet has each stroke in stripes, and leaves out the hidden valleys" {
  tab = open_cleared_level_save()
  tab.type("Size", "10")
  stroke(tab, left, [(-200.0, 700.0), (200.0, 700.0)])
  tab.click("Berry ink")
  stroke(tab, right, [(-200.0, 500.0), (200.0, 500.0)])

  // The ridges are at 17 and 19, and the valley between them is at the top.
  near_ridges = [16.7, 17.3, 18.7, 19.3]
  expect near_ridges.map(at => ink_on_sheet(tab, 700.0, at))
    == ["sapphire", "white", "sapphire", "white"]
  expect near_ridges.map(at => ink_on_sheet(tab, 500.0, at)) == ["white", "berry", "white", "berry"]
  expect ink_on_sheet(tab, 700.0, 18.16) == "white"
}
