part of rubbing

proof fn spared_mark_is_there(
  mark: Mark,
  films: [Film],
  i: Int,
  setup: Setup,
  name: Stencil,
  at: Address,
) {
  decreases max(i, 0)
  claim if is_spared_in(mark, films, i, setup, name, at) { films.any(film => film.marks.has(mark)) }

  if 0 <= i < films.size {
    prove every index in films[i].under {
      if index < i and is_spared_in(mark, films, index, setup, name, at) {
        films.any(film => film.marks.has(mark))
      }
    } by {
      if index < i { spared_mark_is_there(mark, films, index, setup, name, at) }
    }
  }
}

// Once film `i` has handed its paper down, the search only needs the films before it.
proof fn search_goes_down(
  mark: Mark,
  films: [Film],
  before: [Sheet],
  after: [Sheet],
  i: Int,
  setup: Setup,
  name: Stencil,
  at: Address,
) {
  require 0 <= i < films.size and before.size == after.size == films.size
  require every index in films[i].under { index < i }

  spec is_open = is_inked(before[i], mark.seat, at)

  require every j in 0..i {
    is_inked(after[j], mark.seat, at)
      == (is_inked(before[j], mark.seat, at)
        or (films[i].under.has(j)
          and is_open
          and not is_erased_by(films[i].marks, setup, name, at)))
  }

  claim is_spared_on_any(mark, films, before, i + 1, setup, name, at)
    == ((is_open and is_spared_among(mark, films[i].marks, setup, name, at))
      or is_spared_on_any(mark, films, after, i, setup, name, at))
}

// A spot is the same without any marks that have no ink left on it.
proof fn erased_marks_are_not_missed(
  steps: [Frozen<Step>],
  seat: Seat,
  gone: MarkSet,
  setup: Setup,
  name: Stencil,
  at: Address,
) {
  require is_on_paper(setup, at)
  require every mark: Mark {
    if gone.has(mark) {
      mark.seat == seat
        and mark.brush.tool != :eraser
        and not (mark.touches(setup, name, at) and is_spared(mark, steps, setup, name, at))
    }
  }

  claim spot_after(without(steps, seat, gone), setup, name, at)
    == spot_after(steps, setup, name, at)

  if steps.last() is some(last) {
    spec earlier = steps[..steps.size - 1]
    steps_keep_sight(earlier, seat, setup, name, at)
    if last.value is :mark(made)
        and made.seat == seat
        and made.touch_at(setup, name, 0, at) == :erase
        and made.touches(setup, name, at) {
      removing_is_harmless(earlier, seat, gone, setup, name, at)
    } else {
      erased_marks_are_not_missed(earlier, seat, gone, setup, name, at)
      if last.value is :overlay(overlay)
          and overlay.seat == seat
          and blank_spot(setup, at).is_seen_from(seat) {
        erased_marks_leave_film_alone(overlay, overlay.films.size - 1, gone, setup, name, at)
      }
    }
  }
}

proof fn erased_marks_leave_film_alone(
  overlay: Overlay,
  i: Int,
  gone: MarkSet,
  setup: Setup,
  name: Stencil,
  at: Address,
) {
  require 0 <= i < overlay.films.size
  decreases i
  require every mark: Mark {
    if gone.has(mark) {
      mark.brush.tool != :eraser
        and (mark.touch_at(setup, name, 0, at) is none
          or not is_spared_in(mark, overlay.films, i, setup, name, at))
    }
  }

  spec was = inks_of(overlay.films, setup, name, at)
  spec now = inks_of(overlay.without(gone).films, setup, name, at)
  claim now[i] == was[i]

  spec film = overlay.films[i]
  films_have_their_inks(overlay.films, setup, name, at)
  films_have_their_inks(overlay.without(gone).films, setup, name, at)
  if not is_erased_by(film.marks, setup, name, at) {
    prove every index in film.under { now[index] == was[index] } by {
      erased_marks_leave_film_alone(overlay, index, gone, setup, name, at)
    }

    same_inks_pile_alike(film.under, was, now)
  }

  erased_marks_leave_others_alone(
    film.marks,
    gone,
    top_ink(film.under, was),
    top_ink(film.under, now),
    setup,
    name,
    at,
  )
}

proof fn erased_marks_leave_others_alone(
  marks: [Mark],
  gone: MarkSet,
  was: Ink?,
  now: Ink?,
  setup: Setup,
  name: Stencil,
  at: Address,
) {
  require was == now or is_erased_by(marks, setup, name, at)
  require every mark: Mark {
    if gone.has(mark) {
      mark.brush.tool != :eraser
        and (mark.touch_at(setup, name, 0, at) is none
          or not is_spared_among(mark, marks, setup, name, at))
    }
  }

  claim ink_left_by(marks.filter(mark => not gone.has(mark)), now, setup, name, at)
    == ink_left_by(marks, was, setup, name, at)

  if marks.last() is some(last) and last.touch_at(setup, name, 0, at) is none {
    erased_marks_leave_others_alone(marks[..marks.size - 1], gone, was, now, setup, name, at)
  }
}
