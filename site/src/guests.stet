// The guest list. Everyone gets the same design, with their own name in it.
import ./saving { saved_guests }

live saved = saved_guests()

var chosen = ""

pub live names = @saved.names

// The guest whose peacock is on the screen. It's empty if there are no guests.
pub live shown = if @names.has(@chosen) { @chosen } else { @names.first() else "" }

pub fn show(name: Str) { @chosen = name }

// Someone who has just typed a name wants to see it.
pub fn set_names(new_names: [Text]) {
  if new_names.last_where(name => not @names.has(name)) is some(added) { @chosen = added }
  @saved.set(new_names)
}
