import test_tabs { BrowserTab, css }
import ../testing/aiming { level_left, level_right }
import ../testing/tabs {
  add_guest, download_pages, open_cleared_level_save, open_first_visit, open_level_save,
}

with test_tabs

// In any font, a solid block has ink in its middle, and a pair of brackets has none there.
const block = "███"
const gap = "[     ]"

test "the name follows the guest who's shown, even after an undo" {
  set_time_limit(120s)
  tab = open_level_save()
  add_guest(tab, block)
  expect level_left.ink_in_picture(tab, 20.0, 590.0) == "berry"
  level_right.draw_in_picture(tab, [(0.0, 600.0)])

  add_guest(tab, gap)
  expect level_left.ink_in_picture(tab, 20.0, 590.0) == "blush"
  tab.click("Undo")
  expect level_left.ink_in_picture(tab, 20.0, 590.0) == "blush"

  tab.click("Show {block}’s peacock")
  expect level_left.ink_in_picture(tab, 20.0, 590.0) == "berry"
  expect tab.has_text(css(".guests .hint"), "You’re looking at {block}’s.")
}

test "the Name tool puts the name in a picture, and then moves it" {
  tab = open_cleared_level_save()
  expect tab.has_text(css(".guests .hint"), "Neither picture has a name in it.")
  add_guest(tab, block)
  tab.click("Name")
  tab.type("Size", "1")
  level_right.draw_in_picture(tab, [(0.0, 450.0)])
  expect [450.0, 660.0].map(y => level_right.ink_in_picture(tab, 20.0, y)) == ["sapphire", "white"]
  level_right.draw_in_picture(tab, [(0.0, 660.0)])
  expect [450.0, 660.0].map(y => level_right.ink_in_picture(tab, 20.0, y)) == ["white", "sapphire"]
  expect level_left.ink_in_picture(tab, 20.0, 660.0) == "white"
}

test "the list is saved, and with nobody on it the Name tool says what's missing" {
  tab = open_level_save()
  for _ in 0..3 { tab.click(css(".chip:first-of-type .chip-remove")) }
  tab.reload()
  expect tab.has_text(css(".guests .hint"), "Add your guests")
  tab.click("Name")
  level_left.draw_in_picture(tab, [(0.0, 600.0)])
  expect tab.is_visible("Add a guest first, so that there’s a name to put here.")
  expect tab.is_disabled("Undo")
}

test "typing a name doesn't pick tools" {
  tab = open_level_save()
  add_guest(tab, "Stefan")
  expect tab.attribute("Brush", "aria-pressed") == "true"
}

test "a name that's typed twice, or is blank, adds nobody" {
  tab = open_level_save()
  add_guest(tab, "Theo")
  add_guest(tab, "   ")
  expect tab.count(css(".chip")) == 3
  expect tab.has_text(css(".guests .hint"), "If two guests share a name, print it twice.")
}

test "erasing counts for every guest, even where the name that's shown has no ink" {
  tab = open_level_save()
  add_guest(tab, block)
  add_guest(tab, gap)
  tab.click("Eraser")
  level_left.draw_in_picture(tab, [(20.0, 590.0)])

  tab.click("Show {block}’s peacock")
  expect [20.0, -60.0].map(x => level_left.ink_in_picture(tab, x, 590.0)) == ["blush", "berry"]
}

// The guests who were added to a first visit's three.
fn added_guests(tab: BrowserTab) -> List<Text> {
  tab.texts(css(".chip"))[3..].map(chip => chip.strip_suffix(" ×") else chip)
}

test "a semicolon separates guests, and changing the list isn't a step to undo" {
  tab = open_first_visit()
  add_guest(tab, "Al; Bo")
  expect added_guests(tab) == ["Al", "Bo"]
  expect tab.has_text(css(".guests .hint"), "You’re looking at Bo’s.")

  tab.click(css(".chip:nth-of-type(5) .chip-remove"))
  expect added_guests(tab) == ["Al"] and tab.is_disabled("Undo")
  expect tab.has_text(css(".guests .hint"), "You’re looking at Amelia’s.")
}

test "double quotes keep a name whole, and are neither shown nor printed" {
  set_time_limit(120s)
  tab = open_first_visit()
  tab.paste("Add a guest", `Ann, "King, Jr.", Robert "Bob" Lee`)
  expect added_guests(tab) == ["Ann", "King, Jr.", `Robert "Bob" Lee`]
  expect tab.has_text(css(".guests"), "put it in double quotes")

  tab.click("King, Jr.")
  add_guest(tab, tab.value("Add a guest").replace("Jr.", "Sr."))
  tab.reload()
  expect added_guests(tab) == ["Ann", "King, Sr.", `Robert "Bob" Lee`]

  // His page is that of a guest who never had any quotes.
  page = download_pages(tab)[4]
  tab.store(:unsent, "guests", `{"names":["King, Sr."]}`)
  is_same = download_pages(tab) == [page]
  expect is_same
}

// What's entered, and the name that it means.
const entries: List<(Text, Text)> = [
  (`"King, Jr."`, "King, Jr."),
  (`"Lee; Ann"`, "Lee; Ann"),
  (` " Zoë " `, "Zoë"),
  (`"Robert "Bob" Lee, Jr."`, `Robert "Bob" Lee, Jr.`),
  (`""Doc" Ray, MD"`, `"Doc" Ray, MD`),
  (`"Al" and "Bo"`, `"Al" and "Bo"`),
  (`Jo "Yes, Chef" Wu`, `Jo "Yes, Chef" Wu`),
  (`Di "Dee"`, `Di "Dee"`),
]

test "a name is the same however it's entered, and outlasts other changes and a correction" {
  set_time_limit(180s)
  is_pasted = each(false, true)
  tab = open_first_visit()
  if is_pasted {
    tab.paste("Add a guest", entries.map(entry => entry.0).join(","))
  } else {
    for (entry, _) in entries { add_guest(tab, entry) }
  }

  // None of these is a new name.
  for entry in [`"Theo"`, `""`, `" "`, `" King, Jr."`] { add_guest(tab, entry) }
  tab.reload()
  names = entries.map(entry => entry.1)
  expect added_guests(tab) == names

  for name in names {
    tab.click(name)
    add_guest(tab, tab.value("Add a guest"))
    tab.click("Show {name}’s peacock")
    expect added_guests(tab) == names
    expect tab.has_text(css(".guests .hint"), "You’re looking at {name}’s.")
  }
}

test "a name that an earlier version saved in quotes keeps its sheet until it's corrected" {
  tab = open_first_visit()
  tab.store(:unsent, "guests", `{"names":["Amelia","Theo","Noor","\"King, Jr.\""]}`)
  add_guest(tab, "Ann")
  expect added_guests(tab) == [`"King, Jr."`, "Ann"]
  tab.click(`"King, Jr."`)
  add_guest(tab, tab.value("Add a guest").replace("Jr.", "Sr."))
  expect added_guests(tab) == ["King, Sr.", "Ann"]
}
