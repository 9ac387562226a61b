part of overlay

// An overlay with no name in it leaves the same ink for every guest.
pub proof fn nameless_ink_is_fixed(
  overlay: Overlay,
  setup: Setup,
  one: Stencil,
  other: Stencil,
  at: Address,
) {
  require not overlay.has_any(:names)
  claim overlay.ink(setup, one, at) == overlay.ink(setup, other, at)

  nameless_films_are_fixed(overlay.films, setup, one, other, at)
}

proof fn nameless_films_are_fixed(
  films: [Film],
  setup: Setup,
  one: Stencil,
  other: Stencil,
  at: Address,
) {
  require every film in films, mark in film.marks { mark.brush.tool != :name }
  claim inks_of(films, setup, one, at) == inks_of(films, setup, other, at)

  if films.last() is some(last) {
    nameless_films_are_fixed(films[..films.size - 1], setup, one, other, at)
    spec under = top_ink(last.under, inks_of(films[..films.size - 1], setup, one, at))
    nameless_marks_are_fixed(last.marks, under, setup, one, other, at)
  }
}

proof fn nameless_marks_are_fixed(
  marks: [Mark],
  under: Ink?,
  setup: Setup,
  one: Stencil,
  other: Stencil,
  at: Address,
) {
  require every mark in marks { mark.brush.tool != :name }
  claim ink_left_by(marks, under, setup, one, at) == ink_left_by(marks, under, setup, other, at)

  if marks.size > 0 {
    nameless_marks_are_fixed(marks[..marks.size - 1], under, setup, one, other, at)
  }
}

// Taking marks out puts no ink where there was none, as long as the erasers stay.
pub proof fn removing_adds_no_ink(
  overlay: Overlay,
  gone: MarkSet,
  i: Int,
  setup: Setup,
  name: Stencil,
  at: Address,
) {
  require 0 <= i < overlay.films.size
  decreases i
  require every mark: Mark { not gone.has(mark) or mark.brush.tool != :eraser }

  spec was = inks_of(overlay.films, setup, name, at)
  spec now = inks_of(overlay.without(gone).films, setup, name, at)
  claim if was[i] is none { now[i] is none }

  spec film = overlay.films[i]
  films_have_their_inks(overlay.films, setup, name, at)
  films_have_their_inks(overlay.without(gone).films, setup, name, at)
  prove every index in film.under {
    if was[index] is none { now[index] is none }
  } by {
    removing_adds_no_ink(overlay, gone, index, setup, name, at)
  }

  bare_pile(film.under, was)
  fewer_marks_add_no_ink(
    film.marks,
    gone,
    top_ink(film.under, was),
    top_ink(film.under, now),
    setup,
    name,
    at,
  )
}

proof fn fewer_marks_add_no_ink(
  marks: [Mark],
  gone: MarkSet,
  was: Ink?,
  now: Ink?,
  setup: Setup,
  name: Stencil,
  at: Address,
) {
  require every mark: Mark { not gone.has(mark) or mark.brush.tool != :eraser }
  require was is not none or now is none
  claim if ink_left_by(marks, was, setup, name, at) is none {
    ink_left_by(marks.filter(mark => not gone.has(mark)), now, setup, name, at) is none
  }

  if marks.size > 0 {
    fewer_marks_add_no_ink(marks[..marks.size - 1], gone, was, now, setup, name, at)
  }
}
