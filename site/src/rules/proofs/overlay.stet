part of overlay

// Marks with no name among them leave the same ink for every guest.
pub proof fn nameless_ink_is_fixed(
  marks: [Mark],
  setup: Setup,
  one: Stencil,
  other: Stencil,
  at: Address,
) {
  require not marks.any(mark => mark.brush.tool == :name)
  claim ink_left_by(marks, setup, one, at) == ink_left_by(marks, setup, other, at)

  if marks.size > 0 {
    nameless_ink_is_fixed(marks[..marks.size - 1], setup, one, other, at)
  }
}

// Taking a name out puts no ink where there was none.
pub proof fn removing_name_adds_no_ink(marks: [Mark], setup: Setup, name: Stencil, at: Address) {
  claim if ink_left_by(marks, setup, name, at) is none {
    ink_left_by(marks.filter(mark => mark.brush.tool != :name), setup, name, at) is none
  }

  if marks.size > 0 {
    removing_name_adds_no_ink(marks[..marks.size - 1], setup, name, at)
  }
}
