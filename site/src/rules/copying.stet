// Copying one seat's picture to the other. overlay.stet says what overlays, films and piles are.
import ./design { Step }
import ./film { Film, Pile, bare_pile, films_have_their_inks, have_inks, inks_of, on_top, top_ink }
import ./ink { Ink }
import ./lettering { Stencil }
import ./overlay { Overlay }
import ./seat { Seat }
import ./setup { Setup }
import ./sheet { Address }

part proofs/copying

// The plain meaning of a copy: the ink that a seat's steps would leave on a bare spot, if they were
// made in the same order from the other seat.
pub spec fn copied_ink(
  steps: [Frozen<Step>],
  from: Seat,
  setup: Setup,
  name: Stencil,
  at: Address,
) -> Ink? {
  last = steps.last() else return none
  under = copied_ink(steps[..steps.size - 1], from, setup, name, at)
  if last.value.seat() != from { return under }
  match last.value {
    :mark(mark) => match mark.copied_to(from.other()).touch_at(setup, name, 0, at) {
      some(:paint(ink)) => ink
      some(_) => none
      none => under
    }
    :bring_forward(_) => under
    :overlay(overlay) => on_top(overlay.copied_to(from.other()).ink(setup, name, at), under)
  }
}

// A seat's marks as an overlay for the other seat.
pub fn copy_of(steps: [Frozen<Step>], from: Seat) -> Overlay {
  claim result.seat == from.other()
  claim every setup: Setup, name: Stencil, at: Address {
    result.ink(setup, name, at) == copied_ink(steps, from, setup, name, at)
  }

  seat = from.other()
  var films = List<Film>(), latest = Film {}
  for i, step in steps {
    invariant every inks: List<Ink?>, setup: Setup, name: Stencil, at: Address {
      if have_inks(films, inks, setup, name, at) {
        latest.ink(inks, setup, name, at) == copied_ink(steps[..i], from, setup, name, at)
      }
    }

    if step.value.seat() != from { continue }
    match step.value {
      :mark(mark) => latest.marks.push(mark.copied_to(seat))
      :bring_forward(_) => continue
      :overlay(overlay) => {
        var under = add_film_as_pile(edit films, latest)
        put_on_top(edit under, add_overlay_as_pile(edit films, overlay.copied_to(seat)))
        latest = Film { under }
      }
    }
  }

  copied = Overlay { seat, films: films + [latest] }
  prove every setup: Setup, name: Stencil, at: Address {
    copied.ink(setup, name, at) == copied_ink(steps, from, setup, name, at)
  } by {
    films_have_their_inks(copied.films, setup, name, at)
  }

  copied
}

// Adds any of the overlay's films that `films` lacks, and gives a pile that looks like the overlay.
fn add_overlay_as_pile(edit films: List<Film>, overlay: Overlay) -> Pile {
  claim every inks: List<Ink?>, setup: Setup, name: Stencil, at: Address {
    if have_inks(films, inks, setup, name, at) {
      have_inks(old films, inks, setup, name, at)
        and top_ink(result, inks) == overlay.ink(setup, name, at)
    }
  }

  prove every setup: Setup, name: Stencil, at: Address {
    have_inks(overlay.films, inks_of(overlay.films, setup, name, at), setup, name, at)
  } by {
    films_have_their_inks(overlay.films, setup, name, at)
  }

  var piles = List<Pile>()
  for i, film in overlay.films {
    invariant piles.size == i
    invariant every inks: List<Ink?>, setup: Setup, name: Stencil, at: Address {
      if have_inks(films, inks, setup, name, at) {
        have_inks(old films, inks, setup, name, at) and every done in 0..i {
          top_ink(piles[done], inks) == inks_of(overlay.films, setup, name, at)[done]
        }
      }
    }

    var under = Pile()
    for k, index in film.under {
      invariant every inks: List<Ink?>, setup: Setup, name: Stencil, at: Address {
        if have_inks(films, inks, setup, name, at) {
          top_ink(under, inks) == top_ink(film.under[..k], inks_of(overlay.films, setup, name, at))
        }
      }

      put_on_top(edit under, piles[index])
    }

    piles.push(add_film_as_pile(edit films, Film { under, marks: film.marks }))
  }

  piles[piles.size - 1]
}

// Adds the film if it's needed, and gives a pile that looks like it. If equal films weren't shared,
// the design would grow by half or more each time that it was copied.
fn add_film_as_pile(edit films: List<Film>, film: Film) -> Pile {
  claim every inks: List<Ink?>, setup: Setup, name: Stencil, at: Address {
    if have_inks(films, inks, setup, name, at) {
      have_inks(old films, inks, setup, name, at)
        and top_ink(result, inks) == film.ink(inks, setup, name, at)
    }
  }

  if film.marks.is_empty() { return film.under }
  if films.find(film) is some(index) { return [index] }
  films.push(film)
  [films.size - 1]
}

// A film hides itself completely, so it's only needed once in a pile.
fn put_on_top(edit pile: Pile, top: [Size]) {
  claim every inks: List<Ink?> {
    top_ink(pile, inks) == on_top(top_ink(top, inks), top_ink(old pile, inks))
  } by {
    piles_join((old pile).filter(index => not top.has(index)), top, inks)
    bare_pile(top, inks)
    if top_ink(top, inks) is none { bare_films_are_not_missed(old pile, top, inks) }
  }

  pile.retain(index => not top.has(index))
  pile.extend(top)
}
