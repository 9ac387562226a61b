// All that's saved in the browser. Each value goes in the `:unsent` area, which outlasts a crash.
// Earlier versions saved in plain local storage, so what's there stands in until the first new
// save.
//
// The two don't share a helper, since the compiler only protects a key that's written in the call.
import json { Json }
import storage
import ./rules/design { Design }
import ./rules/sample { sample }

pub helper saved_design(on.outside_change) {
  live earlier = storage.slot("design", sample())

  live slot =
    storage.slot("design", @earlier.value, area: :unsent, on.outside_change: on.outside_change())

  pub live value = @slot.value

  pub fn set(design: Design) { @slot.set(design) }
}

data GuestList { names: List<Text> }
GuestList is Json

pub helper saved_guests() {
  live earlier = storage.slot("guests", GuestList { names: ["Amelia", "Theo", "Noor"] })
  live slot = storage.slot("guests", @earlier.value, area: :unsent)

  pub live names = @slot.value.names

  pub fn set(names: [Text]) { @slot.set(GuestList { names }) }
}
