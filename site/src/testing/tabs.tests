// Opening the page, and working its controls. Drawing and reading ink are in aiming.tests.
import json
import test_tabs { BrowserTab, becomes_true, css, open_blank_tab, wait }
import ../draw/png { Picture }
import ../rules/sample { sample }
import ../rules/seat { Seat }
import ../rules/setup { Setup }

pub fn open_first_visit() -> BrowserTab { visit(open_blank_tab()) }
pub fn open_cleared_first_visit() -> BrowserTab { cleared(open_first_visit()) }

pub fn open_first_visit_on_phone() -> BrowserTab {
  tab = open_blank_tab()
  tab.add_touch_screen()
  tab.resize(390, 800)
  tab.visit("/")
  tab
}

// The sample as it was saved before there were heights and a lean. Many tests start from it, since
// a point of a level eye's picture is easy to work out.
pub fn level_save() -> Text {
  setup = `{"pleats":18,"spread":150,"seat_angle":45}`
  (backdrops, steps) = (json.encode(sample().backdrops), json.encode(sample().steps))
  "\{\"setup\":{setup},\"backdrops\":{backdrops},\"steps\":{steps}}"
}

pub fn open_level_save() -> BrowserTab {
  tab = open_blank_tab()
  tab.store(:local, "design", level_save())
  visit(tab)
}

pub fn open_cleared_level_save() -> BrowserTab { cleared(open_level_save()) }

fn visit(tab: BrowserTab) -> BrowserTab {
  tab.visit("/")
  tab.resize(1440, 1200)
  wait(100ms)
  tab
}

fn cleared(tab: BrowserTab) -> BrowserTab {
  for seat in Seat.all { tab.click("Clear the {seat.name} picture") }
  tab
}

pub const copy_to_right = "Copy the left picture to the right"
pub const copy_to_left = "Copy the right picture to the left"

pub fn add_guest(tab: BrowserTab, name: Str) {
  tab.type("Add a guest", name)
  tab.press("enter")
}

// A finger goes between two shares of a slider's width, and `up` pixels up the screen.
pub fn swipe(tab: BrowserTab, slider: Str, from: F64, to: F64, up: F64 = 0.0) {
  tab.hover(slider)
  tab.scroll_by(slider, 0.0, tab.bounding_box(slider).y - 400.0)
  box = tab.bounding_box(slider)
  tab.finger_down(slider, from * box.width, box.height / 2.0)
  tab.finger_move(slider, to * box.width, box.height / 2.0 - up)
  tab.finger_up()
}

fn sliders_for(setup: Setup) -> List<(Text, Text)> {
  [
    ("Pleats", "{setup.pleats}"), ("Spread", "{setup.spread}"), ("Seats", "{setup.seat_angle}"),
    ("Left height", "{setup.left_height}"), ("Right height", "{setup.right_height}"),
    ("Lean", "{setup.lean}"),
  ]
}

pub fn shows_setup(tab: BrowserTab, setup: Setup) -> Bool {
  sliders_for(setup).all(((slider, value)) => tab.value(slider) == value)
}

pub fn set_up(tab: BrowserTab, setup: Setup) {
  for (slider, value) in sliders_for(setup) {
    if tab.value(slider) != value { tab.type(slider, value) }
  }

  tab.focus("Size")
}

pub fn open_printing(tab: BrowserTab) {
  tab.set_frame_rate(5)
  tab.click("Print…")
  expect becomes_true(20s, () => tab.is_enabled("Print now"))
}

// The Print dialog's pictures, in its own order.
pub fn download_pages(tab: BrowserTab) -> List<Picture> {
  earlier = tab.downloads().size
  open_printing(tab)
  for title in tab.texts(css("figcaption strong")) { tab.click("Download {title}") }
  wait(1s)
  tab.click("Close")
  tab.downloads()[earlier..].map(file => png.decode(file.body))
}
