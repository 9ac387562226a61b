import test_tabs { css }
import ../testing/tabs { open_first_visit_on_phone, swipe }

with test_tabs

const sliders = [
  "Size", "Pleats", "Spread", "Seats", "Left height", "Right height", "Lean", "Turn", "Open",
]

test "a touch that scrolls leaves any slider as it was, and a tap or a sideways drag sets it" {
  set_time_limit(240s)
  tab = open_first_visit_on_phone()
  expect tab.count(css("input[type=range]")) == sliders.size
  for slider in sliders {
    (was, screen) = (tab.value(slider), tab.screen())
    for (share, up) in [(0.05, 160.0), (0.95, -160.0)] {
      swipe(tab, slider, from: share, to: share, up: up)
      expect (slider, tab.value(slider)) == (slider, was)
      expect tab.screen() == screen and tab.stored(:unsent, "design") is none
    }
  }

  for slider in sliders {
    swipe(tab, slider, from: 0.5, to: 1.0)
    expect tab.value(slider) == tab.attribute(slider, "max")
    tab.finger_down(slider, 2.0, tab.bounding_box(slider).height / 2.0)
    tab.finger_up()
    expect tab.value(slider) == tab.attribute(slider, "min")

    // A scroll goes back to the latest value, and not to an earlier one.
    swipe(tab, slider, from: 0.95, to: 0.95, up: 160.0)
    expect tab.value(slider) == tab.attribute(slider, "min")
  }
}
