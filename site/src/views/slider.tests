import test_tabs { css }
import ../testing/tabs { open_first_visit, open_first_visit_on_phone, swipe }

with test_tabs

const sliders = [
  "Size", "Pleats", "Spread", "Seats", "Left height", "Right height", "Lean", "Turn", "Open",
]

test "each slider has its limits and its step, and a first visit has its readouts" {
  tab = open_first_visit()
  expect sliders.map(slider => {
    (least, most) = (tab.attribute(slider, "min") else "", tab.attribute(slider, "max") else "")
    "{least} to {most} by {tab.attribute(slider, "step") else "1"}"
  })
    == [
      "1 to 10 by 1", "8 to 24 by 1", "110 to 180 by 5", "25 to 60 by 5", "0 to 45 by 5",
      "0 to 45 by 5", "0 to 40 by 5", "-80 to 80 by 1", "0 to 100 by 1",
    ]

  expect tab.texts(css("output")) == ["18", "150°", "±55°", "25°", "25°", "30°", "front", "100%"]
}

test "a touch that scrolls leaves any slider as it was, and a tap or a sideways drag sets it" {
  set_time_limit(240s)
  tab = open_first_visit_on_phone()
  expect tab.count(css("input[type=range]")) == sliders.size
  for slider in sliders {
    (was, screen) = (tab.value(slider), tab.screen())
    for (share, up) in [(0.05, 160.0), (0.95, -160.0)] {
      swipe(tab, slider, from: share, to: share, up: up)
      expect (slider, tab.value(slider)) == (slider, was)
      expect tab.screen() == screen and tab.stored(:unsent, "design") is none
    }
  }

  for slider in sliders {
    swipe(tab, slider, from: 0.5, to: 1.0)
    expect tab.value(slider) == tab.attribute(slider, "max")
    tab.finger_down(slider, 2.0, tab.bounding_box(slider).height / 2.0)
    tab.finger_up()
    expect tab.value(slider) == tab.attribute(slider, "min")

    // A scroll goes back to the latest value, and not to an earlier one.
    swipe(tab, slider, from: 0.95, to: 0.95, up: 160.0)
    expect tab.value(slider) == tab.attribute(slider, "min")
  }
}
