import test_tabs { css }
import ../testing/aiming { color_on_flat_sheet, level_left, level_right }
import ../testing/colors { ink_name }
import ../testing/tabs { open_cleared_level_save }

with test_tabs

const flat = css(".flat canvas")

test "the flat sheet has each stroke in stripes, and leaves out the hidden valleys" {
  tab = open_cleared_level_save()
  tab.type("Size", "10")
  level_left.draw_in_picture(tab, [(-200.0, 700.0), (200.0, 700.0)])
  tab.click("Berry ink")
  level_right.draw_in_picture(tab, [(-200.0, 500.0), (200.0, 500.0)])

  // The ridges are at 17 and 19, and the valley between them is at the top.
  near_ridges = [16.7, 17.3, 18.7, 19.3]
  expect near_ridges.map(at => ink_name(color_on_flat_sheet(tab, flat, 700.0, at)))
    == ["sapphire", "white", "sapphire", "white"]
  expect near_ridges.map(at => ink_name(color_on_flat_sheet(tab, flat, 500.0, at)))
    == ["white", "berry", "white", "berry"]
  expect ink_name(color_on_flat_sheet(tab, flat, 700.0, 18.16)) == "white"
}
