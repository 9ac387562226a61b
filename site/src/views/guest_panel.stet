import icons { Icon }
import widgets/combobox { MultiSelect, Option }
import ../guests
import ../studio

pub view GuestPanel() {
  live hint = if guests.names.is_empty() {
    "Add your guests, and each gets a peacock with their name on it."
  } else if not studio.design.has_name() {
    "Neither picture has a name in it. Pick the Name tool, and click where it should go."
  } else {
    "Each name gets a sheet. You’re looking at {guests.shown}’s. "
      + "If two guests share a name, print it twice."
  }

  <section class="panel guests" aria-label="Guests">
    <header><h2>"Guests"</h2></header>
    <MultiSelect
      aria-label="Add a guest"
      placeholder="Add a name"
      allows_custom={true}
      options={[]}
      chosen={guests.names.map(name => Option { value: name, label: name })}
      on.change={guests.set_names(value.map(option => option.value))}
    >
      view buttons(guest) {
        <button
          type="button"
          class="plain peek"
          aria-label="Show {guest.value}’s peacock"
          aria-pressed={guests.shown == guest.value}
          on.click={guests.show(guest.value)}
        >
          <Icon name={icons.eye}/>
        </button>
      }
    </MultiSelect>
    <p class="hint">{@hint}</p>
  </section>
}
