// The ink that films and piles have on a spot. overlay.stet says how they fit together.
import json { Json }
import ./ink { Ink }
import ./lettering { Stencil }
import ./mark { Mark }
import ./setup { Setup }
import ./sheet { Address }

part proofs/film

pub type Pile = List<Size>
pub data Film { under: Pile = [], marks: List<Mark> = [] }

Film is Json

pub spec fn on_top(ink: Ink?, under: Ink?) -> Ink? {
  if ink is none { under } else { ink }
}

// The ink that some marks would leave on a spot that had `under`.
pub spec fn ink_left_by(
  marks: [Mark],
  under: Ink?,
  setup: Setup,
  name: Stencil,
  at: Address,
) -> Ink? {
  last = marks.last() else return under
  touch = last.touch_at(setup, name, 0, at)
    else return ink_left_by(marks[..marks.size - 1], under, setup, name, at)
  if touch is :paint(ink) { ink } else { none }
}

// The ink of the top film in a pile that has any, given each film's ink.
pub spec fn top_ink(pile: [Size], inks: [Ink?]) -> Ink? {
  top = pile.last() else return none
  on_top(if top < inks.size { inks[top] } else { none }, top_ink(pile[..pile.size - 1], inks))
}

pub spec fn Film.ink(self, inks: [Ink?], setup: Setup, name: Stencil, at: Address) -> Ink? {
  ink_left_by(@marks, top_ink(@under, inks), setup, name, at)
}

// The ink that each film has on a spot.
pub spec fn inks_of(films: [Film], setup: Setup, name: Stencil, at: Address) -> [Ink?] {
  claim result.size == films.size

  last = films.last() else return []
  earlier = inks_of(films[..films.size - 1], setup, name, at)
  earlier + [last.ink(earlier, setup, name, at)]
}

pub spec fn are_in_order(films: [Film]) -> Bool {
  every i, film in films {
    every index in film.under { index < i }
  }
}

// Whether each film has the ink that's listed for it. This stays true if later films are left out.
pub spec fn have_inks(
  films: [Film],
  inks: [Ink?],
  setup: Setup,
  name: Stencil,
  at: Address,
) -> Bool {
  films.size <= inks.size and every i, film in films { inks[i] == film.ink(inks, setup, name, at) }
}
