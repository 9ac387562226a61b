// A design together with the sheet that it makes for one guest. Carrying a whole design takes a
// while, so each new step is added to the sheet that's already there.
import ./copying { copied_ink, copy_of }
import ./design {
  Design, Step, name_is_unused, no_name_is_no_change, steps_of, removing_is_harmless, spot_after,
  steps_keep_sight, without, other_steps_stay, has_mark,
}
import ./lettering { Stencil }
import ./mark { Mark, MarkSet, Place, point_of, trail_grows }
import ./rubbing { is_rubbed_out, remove_rubbed_out }
import ./seat { Seat }
import ./setup { Setup }
import ./sheet { Address, Sheet, blank_spot, is_on_paper }

pub type Work {
  pub readonly design: Design,
  pub readonly name: Frozen<Stencil>,
  pub readonly sheet: Frozen<Sheet>,
}
  // However the sheet was built up, it's the one that the saved design makes for this guest.
  claim @design.makes(@sheet.value, @name.value)

pub fn Work.new(design: Design, name: Frozen<Stencil>) -> Work {
  claim result.design == design and identical(result.name, name)

  Work { design, name, sheet: Frozen.of(design.sheet(name.value)) }
}

pub fn Work.with_step(self, step: Step) -> Work {
  claim step.respects_other_seat(@sheet.value, result.sheet.value)
  claim identical(result.name, @name)
  claim result.design == Design { ..@design, steps: @design.steps + [Frozen.of(step)] }

  var design = @design, sheet = @sheet
  design.steps.push(Frozen.of(step))
  sheet.edit_value(paper => step.apply(edit paper, @name.value))
  Work { design, name: @name, sheet }
}

pub fn Work.with_design(self, design: Design) -> Work {
  claim result.design == design and identical(result.name, @name)

  if design.setup == @design.setup and design.steps == @design.steps {
    return Work { ..self, design }
  }

  Work(design, @name)
}

pub fn Work.with_setup(self, setup: Setup) -> Work {
  // No mark is lost or moved, whatever the new seats can see of it.
  claim result.design == Design { ..@design, setup } and identical(result.name, @name)

  @with_design(Design { ..copy @design, setup })
}

// After any changes of the settings, going back to the earlier ones gives the earlier sheet.
pub fn going_back_restores_sheet(work: Work, setups: [Setup]) -> ProofOnly<Bool> {
  claim result

  var changed = work
  for setup in setups { changed = changed.with_setup(setup) }
  back = changed.with_setup(work.design.setup)
  proof_only(
    every at: Address {
      if is_on_paper(work.design.setup, at) {
        back.sheet.value.spot(at) == work.sheet.value.spot(at)
      }
    }
  )
}

pub fn Work.with_name(self, name: Frozen<Stencil>) -> Work {
  claim result.design == @design and (result.name == name or identical(result.name, name))

  if name == @name { return self }
  if @design.has_name() { return Work(@design, name) }
  prove every at: Address {
    if is_on_paper(@design.setup, at) {
      @sheet.value.spot(at) == spot_after(@design.steps, @design.setup, name.value, at)
    }
  } by {
    name_is_unused(@design.steps, @design.setup, name.value, @name.value, at)
  }

  Work { ..self, name }
}

// Takes some marks out of a seat's picture. They can't be erasers, since the ink that came back
// could cover the other seat's.
pub fn Work.without(self, seat: Seat, gone: MarkSet) -> Work {
  proved require every mark: Mark { not gone.has(mark) or mark.brush.tool != :eraser }
  claim result.design == Design { ..@design, steps: without(@design.steps, seat, gone) }
  claim identical(result.name, @name)

  // The other picture keeps its marks, and all that was printed of them.
  claim steps_of(result.design.steps, seat.other()) == steps_of(@design.steps, seat.other())
  claim result.sheet.value.keeps_picture_of(seat.other(), @sheet.value)

  var design = @design
  design.remove(seat, gone)
  work = @with_design(design)
  prove every at: Address {
    if is_on_paper(design.setup, at) {
      work.sheet.value.spot(at).keeps_picture_of(seat.other(), @sheet.value.spot(at))
    }
  } by {
    removing_is_harmless(@design.steps, seat, gone, design.setup, @name.value, at)
  }

  proof other_steps_stay(@design.steps, seat, gone)
  work
}

// Lays a copy of a seat's marks over the other picture. A copied name replaces that picture's own.
pub fn Work.with_copy(self, from: Seat) -> Work {
  spec to = from.other()
  spec setup = @design.setup
  spec kept = if @design.has_name_in(from) {
    without(@design.steps, to, :names)
  } else {
    @design.steps
  }

  claim result.design.setup == setup and result.design.backdrops == @design.backdrops
  claim identical(result.name, @name)

  // Each spot gets the ink that the marks would leave there if they were made from the other seat.
  claim every at: Address {
    if is_on_paper(setup, at) {
      result.sheet.value.spot(at).layer(to)
        == spot_after(kept, setup, @name.value, at)
          .after_ink(to, copied_ink(@design.steps, from, setup, @name.value, at))
          .layer(to)
    }
  }

  // The picture that's copied keeps its marks, and all that was printed of them.
  claim steps_of(result.design.steps, from) == steps_of(@design.steps, from)
  claim result.sheet.value.keeps_picture_of(from, @sheet.value)

  // Whatever was erased, no ink is taken off the other picture, unless its name is replaced.
  claim (@design.has_name_in(from) and @design.has_name_in(to)) or every at: Address {
    if is_on_paper(setup, at) and @sheet.value.spot(at).has_ink_of(to) {
      result.sheet.value.spot(at).has_ink_of(to)
    }
  }

  work = if @design.has_name_in(from) { @without(from.other(), :names) } else { self }
  proof no_name_is_no_change(@design.steps, to)
  work.with_step(:overlay(copy_of(@design.steps, from)))
}

// A mark that's still being made. `base` is the work without it, and `sheet` is how it looks so
// far.
pub type Gesture { pub readonly mark: Mark, base: Work, pub readonly sheet: Frozen<Sheet> }
  // However the pointer moves, the other seat's picture is as it was.
  claim @sheet.value.keeps_picture_of(@mark.seat.other(), @base.sheet.value)
  // Drawing it a piece at a time gives what drawing it all at once does.
  claim every at: Address {
    if is_on_paper(@base.design.setup, at) {
      @sheet.value.spot(at) == Step.mark(@mark)
        .after(@base.sheet.value.spot(at), @base.design.setup, @base.name.value, at)
    }
  }

// A picture has one name, so placing it again moves it.
pub fn Gesture.new(work: Work, mark: Mark) -> Gesture {
  claim result.mark == mark and identical(result.base.name, work.name)
  claim result.base.design == Design {
    ..work.design,
    steps: if mark.brush.tool == :name {
      without(work.design.steps, mark.seat, :names)
    } else {
      work.design.steps
    },
  }

  // Taking the old name away leaves the other seat's picture as it was too.
  claim result.base.sheet.value.keeps_picture_of(mark.seat.other(), work.sheet.value)

  base = if mark.brush.tool == :name { work.without(mark.seat, :names) } else { work }
  Gesture { mark, base, sheet: base.with_step(:mark(mark)).sheet }
}

// A shorter move than this is just a hand's tremor.
const shortest_move = 4.0

pub fn Gesture.move_to(edit self, place: Place) {
  claim @mark.seat == old @mark.seat
    and @mark.brush == old @mark.brush
    and identical(@base, old @base)

  // Only a tremor is ignored.
  spec moved = point_of(place) - point_of((old @mark).trail[(old @mark).trail.size - 1])
  claim @mark.trail
    == if moved.length() < shortest_move {
      old @mark.trail
    } else if @mark.brush.tool.leaves_trail {
      old @mark.trail + [place]
    } else {
      [place]
    }

  last = @mark.trail[@mark.trail.size - 1]
  if (point_of(place) - point_of(last)).length() < shortest_move { return }

  if @mark.brush.tool.leaves_trail {
    mark = Mark { ..@mark, trail: @mark.trail + [place] }
    proof trail_grows(@mark, mark, place, @base.design.setup, @base.name.value)
    @sheet.edit_value(
      sheet => mark.draw_on(edit sheet, @base.name.value, drawn: mark.trail.size - 1)
    )
    @mark = mark
  } else {
    @mark = Mark { ..@mark, trail: [place] }
    @sheet = @base.with_step(:mark(@mark)).sheet
  }
}

// Whether the mark can be thrown away.
pub fn Gesture.is_idle(self) -> Bool {
  // No guest's sheet would miss it, whoever is shown. A name is never idle, since it replaces one.
  spec design = @base.design
  claim if result { @mark.brush.tool != :name }
  claim every name: Stencil, at: Address {
    if result and is_on_paper(design.setup, at) {
      was = spot_after(design.steps, design.setup, name, at)
      Step.mark(@mark).after(was, design.setup, name, at) == was
    }
  }

  prove every name: Stencil, at: Address {
    spot_after(design.steps, design.setup, name, at).is_seen_from(@mark.seat)
      == blank_spot(design.setup, at).is_seen_from(@mark.seat)
  } by {
    steps_keep_sight(design.steps, @mark.seat, design.setup, name, at)
  }

  // Most marks show at once, which saves trying them on a blank sheet.
  @sheet == @base.sheet and @mark.misses_paper(@base.design.setup)
}

// An eraser takes the marks that it has wholly rubbed out with it.
pub fn Gesture.finish(self) -> Work {
  spec setup = @base.design.setup
  spec steps = @base.design.steps + [Frozen.of(Step.mark(@mark))]
  spec is_erasing = @mark.brush.tool == :eraser
  claim result.sheet.value.keeps_picture_of(@mark.seat.other(), @base.sheet.value)
  claim result.design.setup == setup and result.design.backdrops == @base.design.backdrops
  claim is_erasing or result.design.steps == steps

  // Just the marks that are wholly rubbed out are gone, and the others stay in their order.
  claim every mark: Mark {
    has_mark(result.design.steps, mark)
      == (has_mark(steps, mark)
        and not (is_erasing and is_rubbed_out(mark, @mark, steps, setup, @base.name.value)))
  }

  claim not is_erasing
    or any gone: MarkSet { result.design.steps == without(steps, @mark.seat, gone) }

  // That changes no spot of the sheet, and none of the other picture's steps.
  claim identical(result.sheet, @sheet)
  claim steps_of(result.design.steps, @mark.seat.other())
    == steps_of(@base.design.steps, @mark.seat.other())

  var design = @base.design
  design.steps.push(Frozen.of(:mark(@mark)))
  if @mark.brush.tool == :eraser { remove_rubbed_out(edit design, @mark, @base.name.value) }
  Work { design, name: @base.name, sheet: @sheet }
}

// The rule from the press to the release, for any path that the pointer takes.
pub fn gesture_keeps_other_picture(work: Work, mark: Mark, path: [Place]) -> ProofOnly<Bool> {
  claim result

  var gesture = Gesture(work, mark)
  for place in path { gesture.move_to(place) }
  done = gesture.finish()
  proof_only(done.sheet.value.keeps_picture_of(mark.seat.other(), work.sheet.value))
}
