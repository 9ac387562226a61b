// The guest list. Everyone gets the same design, with their own name in it.
import json { Json }
import storage

data GuestList { names: List<Text> }
GuestList is Json

// Unlike plain local storage, `:unsent` outlasts a crash. Earlier versions saved in the plain kind.
live saved_earlier = storage.slot("guests", GuestList { names: ["Amelia", "Theo", "Noor"] })
live saved = storage.slot("guests", @saved_earlier.value, area: :unsent)

var chosen = ""

pub live names = @saved.value.names

// The guest whose peacock is on the screen. It's empty if there are no guests.
pub live shown = if @names.has(@chosen) { @chosen } else { @names.first() else "" }

pub fn show(name: Str) { @chosen = name }

// Someone who has just typed a name wants to see it.
pub fn set_names(new_names: [Text]) {
  if new_names.last_where(name => not @names.has(name)) is some(added) { @chosen = added }
  @saved.set(GuestList { names: new_names })
}
