// Why the marks that the search finds can go without any redrawing.
part of rubbing

// Taking out marks that have no ink left loses no other mark, and changes no spot.
proof fn only_erased_marks_go(
  steps: [Frozen<Step>],
  seat: Seat,
  gone: MarkSet,
  setup: Setup,
  name: Stencil,
) {
  require every mark: Mark, at: Address {
    if gone.has(mark) {
      mark.seat == seat
        and mark.brush.tool != :eraser
        and not (mark.touches(setup, name, at) and is_spared(mark, steps, setup, name, at))
    }
  }

  spec kept = without(steps, seat, gone)
  claim steps_of(kept, seat.other()) == steps_of(steps, seat.other()) by {
    other_steps_stay(steps, seat, gone)
  }

  claim every mark: Mark {
    has_mark(kept, mark) == (has_mark(steps, mark) and not (mark.seat == seat and gone.has(mark)))
  } by {
    only_those_marks_go(steps, seat, gone, mark)
  }

  claim every at: Address {
    if is_on_paper(setup, at) {
      spot_after(kept, setup, name, at) == spot_after(steps, setup, name, at)
    }
  } by {
    if is_on_paper(setup, at) {
      erased_marks_are_not_missed(steps, seat, gone, setup, name, at)
    }
  }
}

// A spot is the same without any marks that have no ink left on it.
proof fn erased_marks_are_not_missed(
  steps: [Frozen<Step>],
  seat: Seat,
  gone: MarkSet,
  setup: Setup,
  name: Stencil,
  at: Address,
) {
  require is_on_paper(setup, at)
  require every mark: Mark {
    if gone.has(mark) {
      mark.seat == seat
        and mark.brush.tool != :eraser
        and not (mark.touches(setup, name, at) and is_spared(mark, steps, setup, name, at))
    }
  }

  claim spot_after(without(steps, seat, gone), setup, name, at)
    == spot_after(steps, setup, name, at)

  if steps.last() is some(last) {
    spec earlier = steps[..steps.size - 1]
    steps_keep_sight(earlier, seat, setup, name, at)
    if last.value is :mark(made)
        and made.seat == seat
        and made.touch_at(setup, name, 0, at) == :erase
        and made.touches(setup, name, at) {
      removing_is_harmless(earlier, seat, gone, setup, name, at)
    } else {
      erased_marks_are_not_missed(earlier, seat, gone, setup, name, at)
      if last.value is :overlay(overlay)
          and overlay.seat == seat
          and blank_spot(setup, at).is_seen_from(seat) {
        erased_marks_leave_film_alone(overlay, overlay.films.size - 1, gone, setup, name, at)
      }
    }
  }
}

proof fn erased_marks_leave_film_alone(
  overlay: Overlay,
  i: Int,
  gone: MarkSet,
  setup: Setup,
  name: Stencil,
  at: Address,
) {
  require 0 <= i < overlay.films.size
  decreases i
  require every mark: Mark {
    if gone.has(mark) {
      mark.brush.tool != :eraser
        and (mark.touch_at(setup, name, 0, at) is none
          or not is_spared_in(mark, overlay.films, i, setup, name, at))
    }
  }

  spec was = inks_of(overlay.films, setup, name, at)
  spec now = inks_of(overlay.without(gone).films, setup, name, at)
  claim now[i] == was[i]

  spec film = overlay.films[i]
  films_have_their_inks(overlay.films, setup, name, at)
  films_have_their_inks(overlay.without(gone).films, setup, name, at)
  if not is_erased_by(film.marks, setup, name, at) {
    prove every index in film.under { now[index] == was[index] } by {
      erased_marks_leave_film_alone(overlay, index, gone, setup, name, at)
    }

    same_inks_pile_alike(film.under, was, now)
  }

  erased_marks_leave_others_alone(
    film.marks,
    gone,
    top_ink(film.under, was),
    top_ink(film.under, now),
    setup,
    name,
    at,
  )
}

proof fn erased_marks_leave_others_alone(
  marks: [Mark],
  gone: MarkSet,
  was: Ink?,
  now: Ink?,
  setup: Setup,
  name: Stencil,
  at: Address,
) {
  require was == now or is_erased_by(marks, setup, name, at)
  require every mark: Mark {
    if gone.has(mark) {
      mark.brush.tool != :eraser
        and (mark.touch_at(setup, name, 0, at) is none
          or not is_spared_among(mark, marks, setup, name, at))
    }
  }

  claim ink_left_by(marks.filter(mark => not gone.has(mark)), now, setup, name, at)
    == ink_left_by(marks, was, setup, name, at)

  if marks.last() is some(last) and last.touch_at(setup, name, 0, at) is none {
    erased_marks_leave_others_alone(marks[..marks.size - 1], gone, was, now, setup, name, at)
  }
}
