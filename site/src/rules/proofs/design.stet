part of design

// A design with no name in it is the same for every guest.
pub proof fn name_is_unused(
  steps: [Frozen<Step>],
  setup: Setup,
  one: Stencil,
  other: Stencil,
  at: Address,
) {
  require is_on_paper(setup, at) and not steps.any(step => step.value.has_name())
  claim spot_after(steps, setup, one, at) == spot_after(steps, setup, other, at)

  if steps.size > 0 {
    name_is_unused(steps[..steps.size - 1], setup, one, other, at)
    if steps[steps.size - 1].value is :overlay(overlay) {
      nameless_ink_is_fixed(overlay, setup, one, other, at)
    }
  }
}

// Once some marks are taken out, the other steps never cover ink of the other seat's that showed.
pub proof fn removing_is_harmless(
  steps: [Frozen<Step>],
  seat: Seat,
  gone: MarkSet,
  setup: Setup,
  name: Stencil,
  at: Address,
) {
  require is_on_paper(setup, at)
  require every mark: Mark { not gone.has(mark) or mark.brush.tool != :eraser }

  spec was = spot_after(steps, setup, name, at)
  spec now = spot_after(without(steps, seat, gone), setup, name, at)
  claim now.keeps_picture_of(seat.other(), was)
  claim now.is_seen_from(seat) == was.is_seen_from(seat)
    and (was.has_ink_of(seat) or not now.has_ink_of(seat))

  if steps.size > 0 {
    removing_is_harmless(steps[..steps.size - 1], seat, gone, setup, name, at)
    if steps[steps.size - 1].value is :overlay(overlay) {
      removing_adds_no_ink(overlay, gone, overlay.films.size - 1, setup, name, at)
    }
  }
}

pub proof fn other_steps_stay(steps: [Frozen<Step>], seat: Seat, gone: MarkSet) {
  claim steps_of(without(steps, seat, gone), seat.other()) == steps_of(steps, seat.other())

  if steps.size > 0 { other_steps_stay(steps[..steps.size - 1], seat, gone) }
}

pub proof fn only_those_marks_go(steps: [Frozen<Step>], seat: Seat, gone: MarkSet, mark: Mark) {
  claim has_mark(without(steps, seat, gone), mark)
    == (has_mark(steps, mark) and not (mark.seat == seat and gone.has(mark)))

  if steps.size > 0 {
    only_those_marks_go(steps[..steps.size - 1], seat, gone, mark)
  }
}

// Taking a seat's name out does nothing if it has no name.
pub proof fn no_name_is_no_change(steps: [Frozen<Step>], seat: Seat) {
  claim steps.any(step => step.value.seat() == seat and step.value.has_name())
    or identical(without(steps, seat, :names), steps)

  if steps.size > 0 { no_name_is_no_change(steps[..steps.size - 1], seat) }
}

// No step changes which spots a seat sees.
pub proof fn steps_keep_sight(
  steps: [Frozen<Step>],
  seat: Seat,
  setup: Setup,
  name: Stencil,
  at: Address,
) {
  claim spot_after(steps, setup, name, at).is_seen_from(seat)
    == blank_spot(setup, at).is_seen_from(seat)

  if steps.size > 0 {
    steps_keep_sight(steps[..steps.size - 1], seat, setup, name, at)
  }
}
