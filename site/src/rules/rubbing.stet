// Finds the marks that an eraser has wholly rubbed out, as rubbed_out.stet defines them.
//
// Each of the picture's inked marks starts as a suspect. The search goes from the last step back to
// the first, and keeps the spots that no eraser has reached in the steps that it has passed. A mark
// that touches one of those has ink left, which clears it. Of the suspects that remain, those that
// this eraser went over are rubbed out.
import ./design {
  Design, Step, has_mark, only_those_marks_go, other_steps_stay, steps_of, removing_is_harmless,
  spot_after, steps_keep_sight, without,
}
import ./film { Film, films_have_their_inks, ink_left_by, inks_of, same_inks_pile_alike, top_ink }
import ./ink { Ink }
import ./lettering { Stencil }
import ./mark { Mark, MarkSet }
import ./overlay { Overlay }
import ./rubbed_out {
  is_erased_by, is_rubbed_out, is_spared, is_spared_among, is_spared_in, spares,
}
import ./seat { Seat }
import ./setup { Setup }
import ./sheet { Address, blank_spot, is_on_paper }
import ./unerased { Unerased }

part proofs/rubbing, proofs/search

// `eraser` is the design's last step.
pub fn remove_rubbed_out(edit design: Design, eraser: Mark, name: Stencil) {
  require eraser.brush.tool == :eraser

  spec steps = (old design).steps
  spec setup = (old design).setup
  claim design.setup == setup and design.backdrops == old design.backdrops
  claim any marks: MarkSet { design.steps == without(steps, eraser.seat, marks) }
  claim steps_of(design.steps, eraser.seat.other()) == steps_of(steps, eraser.seat.other())
  claim every mark: Mark {
    has_mark(design.steps, mark)
      == (has_mark(steps, mark) and not is_rubbed_out(mark, eraser, steps, setup, name))
  }

  claim every at: Address {
    if is_on_paper(setup, at) {
      spot_after(design.steps, setup, name, at) == spot_after(steps, setup, name, at)
    }
  }

  gone = MarkSet.these(rubbed_out_by(eraser, design, name))
  design.remove(eraser.seat, gone)
  proof only_erased_marks_go(steps, eraser.seat, gone, setup, name)
}

// What its loops keep true is spelled out in proofs/search.stet.
fn rubbed_out_by(eraser: Mark, design: Design, name: Stencil) -> List<Mark> {
  require eraser.brush.tool == :eraser

  spec steps = design.steps
  spec setup = design.setup
  claim every mark: Mark {
    result.has(mark) == (has_mark(steps, mark) and is_rubbed_out(mark, eraser, steps, setup, name))
  }

  var suspects = design.inked_marks(eraser.seat)
  var unerased = Unerased.everywhere(design.setup, eraser.seat)
  var beside_eraser = copy unerased
  beside_eraser.erase(eraser, name)
  prove every mark in suspects, at: Address {
    if mark.touches(setup, name, at) { beside_eraser.has(at) != eraser.touches(setup, name, at) }
  }

  spec all = suspects
  for i, step in reverse design.steps {
    invariant unerased.is_for(setup, eraser.seat)
    invariant has_searched_steps(steps, i, all, suspects, unerased, name)

    if suspects.is_empty() { break }
    proof spared_by_one_more_step(steps, i, setup, name)
    if step.value.seat() != eraser.seat { continue }
    match step.value {
      :mark(mark) => clear_suspects_by_mark(mark, edit unerased, name, edit suspects)
      :bring_forward(_) => continue
      :overlay(overlay) => clear_suspects_by_overlay(overlay, unerased, name, edit suspects)
    }
  }

  prove every mark in suspects, at: Address {
    not (mark.touches(setup, name, at) and is_spared(mark, steps, setup, name, at))
  }

  var gone = List<Mark>()
  for i, mark in suspects {
    invariant every other: Mark {
      gone.has(other)
        == (suspects[..i].has(other) and is_rubbed_out(other, eraser, steps, setup, name))
    }

    if beside_eraser.lacks_some_of(mark, name) { gone.push(mark) }
  }

  gone
}

// An eraser takes its spots out of `unerased`. Any other mark clears itself if it touches one.
fn clear_suspects_by_mark(
  mark: Mark,
  edit unerased: Unerased,
  name: Stencil,
  edit suspects: List<Mark>,
) {
  require mark.seat == unerased.seat

  spec was = old unerased
  claim unerased.is_for(was.setup(), was.seat)
  claim every at: Address {
    unerased.has(at) == (was.has(at) and mark.touch_at(was.setup(), name, 0, at) != :erase)
  }

  claim every other: Mark {
    suspects.has(other)
      == ((old suspects).has(other)
        and not (other == mark
          and mark.brush.tool != :eraser
          and any at: Address { mark.touches(was.setup(), name, at) and was.has(at) }))
  }

  if mark.brush.tool == :eraser {
    unerased.erase(mark, name)
  } else if suspects.has(mark) and unerased.has_some_of(mark, name) {
    suspects.retain(other => other != mark)
  }
}

// The same for each of a film's own marks, from the last back to the first.
fn clear_suspects_by_film(
  film: Film,
  edit unerased: Unerased,
  name: Stencil,
  edit suspects: List<Mark>,
) {
  require film.marks.all(mark => mark.seat == unerased.seat)
  require suspects.all(mark => mark.brush.tool != :eraser)

  spec marks = film.marks
  claim is_left_by(marks, old unerased, unerased, name)
  claim every mark: Mark {
    suspects.has(mark)
      == ((old suspects).has(mark) and not has_ink_left_among(mark, marks, old unerased, name))
  }

  for i, mark in reverse film.marks {
    invariant has_searched_marks(marks, i, old suspects, suspects, old unerased, unerased, name)

    proof spared_by_one_more_mark(marks, i, unerased.setup(), name)
    clear_suspects_by_mark(mark, edit unerased, name, edit suspects)
  }
}

// The same for each film of a copy, from the top down. A copy's erasers only take off its own ink,
// so `unerased` stays as it is. Each film has a set of its own, with the spots that any of the
// films over it leaves unerased.
fn clear_suspects_by_overlay(
  overlay: Overlay,
  unerased: Unerased,
  name: Stencil,
  edit suspects: List<Mark>,
) {
  require unerased.seat == overlay.seat
  require suspects.all(mark => mark.brush.tool != :eraser and mark.seat == overlay.seat)

  spec films = overlay.films
  claim every mark: Mark {
    suspects.has(mark)
      == ((old suspects).has(mark) and not has_ink_left_in(mark, films, unerased, name))
  }

  proof spared_marks_are_there(films, unerased.setup(), name)
  if not overlay.has_any(:these(suspects)) { return }

  var of_film = List.filled(overlay.films.size, unerased.emptied())
  of_film[of_film.size - 1] = unerased
  for i, film in reverse overlay.films {
    invariant of_film.size == films.size and are_all_like(of_film, unerased)
    invariant has_searched_films(films, i, old suspects, suspects, unerased, of_film, name)

    spec before = of_film
    var remaining = copy of_film[i]
    clear_suspects_by_film(film, edit remaining, name, edit suspects)
    hand_down(remaining, film.under, edit of_film)
    proof search_goes_down(films, before, of_film, i, unerased.setup(), name)
  }
}

// Adds what a film leaves unerased to the set of each film that's under it.
fn hand_down(remaining: Unerased, under: [Size], edit of_film: List<Unerased>) {
  proved require are_all_like(of_film, remaining)
  claim is_handed_down(remaining, under, old of_film, of_film)

  for k, index in under {
    invariant is_handed_down(remaining, under[..k], old of_film, of_film)

    of_film[index].add_all(remaining)
  }
}
