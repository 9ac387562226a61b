import icons { Icon }
import widgets/combobox { MultiSelect, Option }
import ../guests
import ../rules/quoting { entry_for, name_in, names_in }
import ../studio

// The field only lets a chip be corrected if its label is its value, so both are the name's entry.
fn chip_for(name: Str) -> Option { Option { value: entry_for(name), label: entry_for(name) } }

pub view GuestPanel() {
  live hint = if guests.names.is_empty() {
    "Add your guests, and each gets a peacock with their name on it."
  } else if not studio.design.has_name() {
    "Neither picture has a name in it. Pick the Name tool, and click where it should go."
  } else {
    "Each name gets a sheet. You’re looking at {guests.shown}’s. "
      + "If two guests share a name, print it twice."
  }

  <section class="panel guests" aria-label="Guests">
    <header><h2>"Guests"</h2></header>
    <MultiSelect
      aria-label="Add a guest"
      placeholder="Add a name"
      allows_custom={true}
      options={[]}
      chosen={guests.names.map(name => chip_for(name))}
      on.change={guests.set_names(names_in(value.map(chip => chip.value), guests.names))}
    >
      view chip(guest) { {name_in(guest.value, guests.names)} }
      view buttons(guest) {
        name = name_in(guest.value, guests.names)

        <button
          type="button"
          class="plain peek"
          aria-label="Show {name}’s peacock"
          aria-pressed={guests.shown == name}
          on.click={guests.show(name)}
        >
          <Icon name={icons.eye}/>
        </button>
      }
    </MultiSelect>
    <p class="hint">{@hint}</p>
    <p class="hint">
      "Commas separate guests. To keep a name whole, put it in double quotes, as in \"Ray, Jr.\""
    </p>
  </section>
}
