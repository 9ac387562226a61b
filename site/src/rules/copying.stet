// Copying one seat's picture to the other.
import ./design { Step }
import ./film { Film, on_top }
import ./ink { Ink }
import ./lettering { Stencil }
import ./mark { Mark }
import ./overlay { Overlay }
import ./seat { Seat }
import ./setup { Setup }
import ./sheet { Address }

part proofs/copying

// The plain meaning of a copy: the ink that a seat's steps would leave on a bare spot, if they were
// made in the same order from the other seat.
pub spec fn copied_ink(
  steps: [Frozen<Step>],
  from: Seat,
  setup: Setup,
  name: Stencil,
  at: Address,
) -> Ink? {
  last = steps.last() else return none
  under = copied_ink(steps[..steps.size - 1], from, setup, name, at)
  if last.value.seat() != from { return under }
  match last.value {
    :mark(mark) => match mark.copied_to(from.other()).touch_at(setup, name, 0, at) {
      some(:paint(ink)) => ink
      some(_) => none
      none => under
    }
    :bring_forward(_) => under
    :overlay(overlay) => on_top(overlay.copied_to(from.other()).ink(setup, name, at), under)
  }
}

// A seat's marks as an overlay for the other seat.
pub fn copy_of(steps: [Frozen<Step>], from: Seat) -> Overlay {
  claim result.seat == from.other()
  claim every setup: Setup, name: Stencil, at: Address {
    result.ink(setup, name, at) == copied_ink(steps, from, setup, name, at)
  }

  seat = from.other()
  var films = List<Film>(), latest = Film {}
  for step in steps {
    if step.value.seat() != from { continue }
    match step.value {
      :mark(mark) => latest.marks.push(mark.copied_to(seat))
      :bring_forward(_) => continue
      :overlay(overlay) => {
        var under = add(edit films, latest)
        put_on_top(edit under, add_all(edit films, overlay.copied_to(seat)))
        latest = Film { under }
      }
    }
  }

  Overlay { seat, films: films + [latest] }
}

// Gives a pile of `films` that looks like the overlay, and adds those that were missing.
fn add_all(edit films: List<Film>, overlay: Overlay) -> List<Size> {
  var piles = List<List<Size>>()
  for film in overlay.films {
    var under = List<Size>()
    for index in film.under { put_on_top(edit under, piles[index]) }
    piles.push(add(edit films, Film { under, marks: film.marks }))
  }

  piles[piles.size - 1]
}

// The same for one film. If equal films weren't shared, the design would grow by half or more each
// time that it was copied.
fn add(edit films: List<Film>, film: Film) -> List<Size> {
  if film.marks.is_empty() { return film.under }
  if films.find(film) is some(index) { return [index] }
  films.push(film)
  [films.size - 1]
}

// A film hides itself completely, so it's only needed once in a pile.
fn put_on_top(edit pile: List<Size>, top: [Size]) {
  pile.retain(index => not top.has(index))
  pile.extend(top)
}
