part of overlay

// An overlay with no name in it leaves the same ink for every guest.
pub proof fn nameless_ink_is_fixed(
  overlay: Overlay,
  setup: Setup,
  one: Stencil,
  other: Stencil,
  at: Address,
) {
  require not overlay.has_any(mark => mark.brush.tool == :name)
  claim overlay.ink(setup, one, at) == overlay.ink(setup, other, at)
}

// Taking a name out puts no ink where there was none.
pub proof fn removing_name_adds_no_ink(overlay: Overlay, setup: Setup, name: Stencil, at: Address) {
  claim if overlay.ink(setup, name, at) is none {
    overlay.without(mark => mark.brush.tool == :name).ink(setup, name, at) is none
  }
}
