// What each loop of the search keeps true, and the lemmas that carry that from one pass to the
// next.
part of rubbing

// `now` is what the erasers among some marks leave of `was`.
spec fn is_left_by(marks: [Mark], was: Unerased, now: Unerased, name: Stencil) -> Bool {
  now.is_for(was.setup(), was.seat) and every at: Address {
    now.has(at) == (was.has(at) and not is_erased_by(marks, was.setup(), name, at))
  }
}

// Whether some marks spare this one at a spot that's unerased after them.
spec fn has_ink_left_among(mark: Mark, marks: [Mark], after: Unerased, name: Stencil) -> Bool {
  any at: Address {
    mark.touches(after.setup(), name, at)
      and after.has(at)
      and is_spared_among(mark, marks, after.setup(), name, at)
  }
}

// The same for the films of a copy.
spec fn has_ink_left_in(mark: Mark, films: [Film], after: Unerased, name: Stencil) -> Bool {
  any at: Address {
    mark.touches(after.setup(), name, at)
      and after.has(at)
      and is_spared_in(mark, films, films.size - 1, after.setup(), name, at)
  }
}

// The steps from `i` on have been searched, and have narrowed `all` to `suspects`. Each mark that
// was cleared has ink left, and whether any other has depends only on the earlier steps and
// `unerased`.
spec fn has_searched_steps(
  steps: [Frozen<Step>],
  i: Int,
  all: [Mark],
  suspects: [Mark],
  unerased: Unerased,
  name: Stencil,
) -> Bool {
  setup = unerased.setup()
  0 <= i <= steps.size
    and (every mark in suspects {
      all.has(mark) and mark.seat == unerased.seat and mark.brush.tool != :eraser
    })
    and (every mark in suspects, at: Address {
      if mark.touches(setup, name, at) {
        is_spared(mark, steps, setup, name, at)
          == (unerased.has(at) and is_spared(mark, steps[..i], setup, name, at))
      }
    })
    and every mark in all {
      suspects.has(mark) or any at: Address {
        mark.touches(setup, name, at) and is_spared(mark, steps, setup, name, at)
      }
    }
}

// The same for a film's marks, where `start` is what was unerased when the search came to them.
spec fn has_searched_marks(
  marks: [Mark],
  i: Int,
  all: [Mark],
  suspects: [Mark],
  start: Unerased,
  unerased: Unerased,
  name: Stencil,
) -> Bool {
  setup = start.setup()
  0 <= i <= marks.size
    and (every mark in suspects { all.has(mark) })
    and (every mark in suspects, at: Address {
      if mark.touches(setup, name, at) {
        (start.has(at) and is_spared_among(mark, marks, setup, name, at))
          == (unerased.has(at) and is_spared_among(mark, marks[..i], setup, name, at))
      }
    })
    and every mark in all {
      suspects.has(mark) or has_ink_left_among(mark, marks, start, name)
    }
}

// The same for a copy's films, each of which has its own set in `of_film`.
spec fn has_searched_films(
  films: [Film],
  i: Int,
  all: [Mark],
  suspects: [Mark],
  start: Unerased,
  of_film: [Unerased],
  name: Stencil,
) -> Bool {
  setup = start.setup()
  (every mark in suspects { all.has(mark) })
    and (every mark in suspects, at: Address {
      if mark.touches(setup, name, at) {
        (start.has(at) and is_spared_in(mark, films, films.size - 1, setup, name, at))
          == is_spared_on_any(mark, films, of_film, i, setup, name, at)
      }
    })
    and every mark in all {
      suspects.has(mark) or has_ink_left_in(mark, films, start, name)
    }
}

// Whether one of the first `count` films spares the mark at a spot that's in its own set.
spec fn is_spared_on_any(
  mark: Mark,
  films: [Film],
  of_film: [Unerased],
  count: Int,
  setup: Setup,
  name: Stencil,
  at: Address,
) -> Bool {
  opaque
  any j in 0..min(count, of_film.size) {
    of_film[j].has(at) and is_spared_in(mark, films, j, setup, name, at)
  }
}

spec fn are_all_like(sets: [Unerased], one: Unerased) -> Bool {
  every set in sets { set.is_for(one.setup(), one.seat) }
}

// The sets of the films in `under` have gained `added`, and the others are as they were.
spec fn is_handed_down(added: Unerased, under: [Size], was: [Unerased], now: [Unerased]) -> Bool {
  now.size == was.size and are_all_like(now, added) and every j in 0..now.size, at: Address {
    now[j].has(at) == (was[j].has(at) or (under.has(j) and added.has(at)))
  }
}

proof fn spared_by_one_more_step(steps: [Frozen<Step>], i: Int, setup: Setup, name: Stencil) {
  require 0 <= i < steps.size
  claim every mark: Mark, at: Address {
    is_spared(mark, steps[..i + 1], setup, name, at)
      == spares(steps[i].value, mark, is_spared(mark, steps[..i], setup, name, at), setup, name, at)
  }
}

proof fn spared_by_one_more_mark(marks: [Mark], i: Int, setup: Setup, name: Stencil) {
  require 0 <= i < marks.size
  claim every mark: Mark, at: Address {
    is_spared_among(mark, marks[..i + 1], setup, name, at)
      == (marks[i] == mark
        or (marks[i].touch_at(setup, name, 0, at) != :erase
          and is_spared_among(mark, marks[..i], setup, name, at)))
  }
}

// A copy can only spare a mark that's in it.
proof fn spared_marks_are_there(films: [Film], setup: Setup, name: Stencil) {
  claim every mark: Mark, at: Address {
    if is_spared_in(mark, films, films.size - 1, setup, name, at) {
      films.any(film => film.marks.has(mark))
    }
  } by {
    spared_mark_is_there(mark, films, films.size - 1, setup, name, at)
  }
}

proof fn spared_mark_is_there(
  mark: Mark,
  films: [Film],
  i: Int,
  setup: Setup,
  name: Stencil,
  at: Address,
) {
  decreases max(i, 0)
  claim if is_spared_in(mark, films, i, setup, name, at) { films.any(film => film.marks.has(mark)) }

  if 0 <= i < films.size {
    prove every index in films[i].under {
      if index < i and is_spared_in(mark, films, index, setup, name, at) {
        films.any(film => film.marks.has(mark))
      }
    } by {
      if index < i { spared_mark_is_there(mark, films, index, setup, name, at) }
    }
  }
}

// Once film `i` has handed its spots down, the search only needs the films before it.
proof fn search_goes_down(
  films: [Film],
  before: [Unerased],
  after: [Unerased],
  i: Int,
  setup: Setup,
  name: Stencil,
) {
  require 0 <= i < films.size and before.size == after.size == films.size
  require every index in films[i].under { index < i }
  require every j in 0..i, at: Address {
    after[j].has(at)
      == (before[j].has(at)
        or (films[i].under.has(j)
          and before[i].has(at)
          and not is_erased_by(films[i].marks, setup, name, at)))
  }

  claim every mark: Mark, at: Address {
    is_spared_on_any(mark, films, before, i + 1, setup, name, at)
      == ((before[i].has(at) and is_spared_among(mark, films[i].marks, setup, name, at))
        or is_spared_on_any(mark, films, after, i, setup, name, at))
  }
}
