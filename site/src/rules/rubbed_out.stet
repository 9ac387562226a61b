// What it means for a mark to be wholly rubbed out. None of this runs. The search in rubbing.stet
// is proved to find just these marks.
import ./design { Step }
import ./film { Film }
import ./lettering { Stencil }
import ./mark { Mark }
import ./setup { Setup }
import ./sheet { Address }

// The eraser went over some of the mark, and none of the mark's ink is left, even under other ink.
pub spec fn is_rubbed_out(
  mark: Mark,
  eraser: Mark,
  steps: [Frozen<Step>],
  setup: Setup,
  name: Stencil,
) -> Bool {
  mark.seat == eraser.seat
    and mark.brush.tool != :eraser
    and (any at: Address {
      mark.touches(setup, name, at) and eraser.touches(setup, name, at)
    })
    and not any at: Address {
      mark.touches(setup, name, at) and is_spared(mark, steps, setup, name, at)
    }
}

// Whether the steps have the mark, with no eraser after it that reaches it at this spot.
pub spec fn is_spared(
  mark: Mark,
  steps: [Frozen<Step>],
  setup: Setup,
  name: Stencil,
  at: Address,
) -> Bool {
  last = steps.last() else return false
  spares(
    last.value,
    mark,
    is_spared(mark, steps[..steps.size - 1], setup, name, at),
    setup,
    name,
    at,
  )
}

// `was` is whether the earlier steps spared it.
pub spec fn spares(
  step: Step,
  mark: Mark,
  was: Bool,
  setup: Setup,
  name: Stencil,
  at: Address,
) -> Bool {
  if step.seat() != mark.seat { return was }
  match step {
    :mark(made) => made == mark or (was and made.touch_at(setup, name, 0, at) != :erase)
    :bring_forward(_) => was
    :overlay(overlay) =>
      was or is_spared_in(mark, overlay.films, overlay.films.size - 1, setup, name, at)
  }
}

// The same for film `i` of a copy, and the films that are under it.
pub spec fn is_spared_in(
  mark: Mark,
  films: [Film],
  i: Int,
  setup: Setup,
  name: Stencil,
  at: Address,
) -> Bool {
  decreases i

  if not 0 <= i < films.size { return false }
  is_spared_among(mark, films[i].marks, setup, name, at)
    or (not is_erased_by(films[i].marks, setup, name, at) and any index in films[i].under {
      index < i and is_spared_in(mark, films, index, setup, name, at)
    })
}

pub spec fn is_spared_among(
  mark: Mark,
  marks: [Mark],
  setup: Setup,
  name: Stencil,
  at: Address,
) -> Bool {
  claim if result { marks.has(mark) }

  last = marks.last() else return false
  last == mark
    or (last.touch_at(setup, name, 0, at) != :erase
      and is_spared_among(mark, marks[..marks.size - 1], setup, name, at))
}

pub spec fn is_erased_by(marks: [Mark], setup: Setup, name: Stencil, at: Address) -> Bool {
  marks.any(mark => mark.touch_at(setup, name, 0, at) == :erase)
}
