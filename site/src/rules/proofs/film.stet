part of film

// A pile's ink depends only on the films that are in it.
pub proof fn same_inks_pile_alike(pile: [Size], one: [Ink?], other: [Ink?]) {
  require every index in pile {
    index < one.size and index < other.size and one[index] == other[index]
  }

  claim top_ink(pile, one) == top_ink(pile, other)

  if pile.size > 0 { same_inks_pile_alike(pile[..pile.size - 1], one, other) }
}

pub proof fn films_have_their_inks(films: [Film], setup: Setup, name: Stencil, at: Address) {
  require are_in_order(films)
  claim have_inks(films, inks_of(films, setup, name, at), setup, name, at)

  if films.size > 0 {
    spec earlier = films[..films.size - 1]
    films_have_their_inks(earlier, setup, name, at)
    prove every film in films {
      top_ink(film.under, inks_of(earlier, setup, name, at))
        == top_ink(film.under, inks_of(films, setup, name, at))
    } by {
      same_inks_pile_alike(
        film.under,
        inks_of(earlier, setup, name, at),
        inks_of(films, setup, name, at),
      )
    }
  }
}

// A pile has no ink just when none of its films has.
pub proof fn bare_pile(pile: [Size], inks: [Ink?]) {
  claim (top_ink(pile, inks) is none)
    == every index in pile { index >= inks.size or inks[index] is none }

  if pile.size > 0 { bare_pile(pile[..pile.size - 1], inks) }
}
