// A design together with the sheet that it makes for one guest. Carrying a whole design takes a
// while, so each new step is added to the sheet that's already there.
import ./copying { copied_ink, copy_of }
import ./design {
  Design, Step, name_is_unused, no_name_is_no_change, other_steps_stay, removing_is_harmless,
  spot_after, steps_of, without,
}
import ./lettering { Stencil }
import ./mark { Mark, MarkSet }
import ./seat { Seat }
import ./setup { Setup }
import ./sheet { Address, Sheet, is_on_paper }

pub type Work {
  pub readonly design: Design,
  pub readonly name: Frozen<Stencil>,
  pub readonly sheet: Frozen<Sheet>,
}
  // However the sheet was built up, it's the one that the saved design makes for this guest.
  claim @design.makes(@sheet.value, @name.value)

pub fn Work.new(design: Design, name: Frozen<Stencil>) -> Work {
  claim result.design == design and identical(result.name, name)

  Work { design, name, sheet: Frozen.of(design.sheet(name.value)) }
}

// This is for a gesture, which draws the sheet as it goes.
internal fn Work.already_drawn(
  take design: Design,
  name: Frozen<Stencil>,
  sheet: Frozen<Sheet>,
) -> Work {
  proved require design.makes(sheet.value, name.value)

  Work { design, name, sheet }
}

pub fn Work.with_step(self, step: Step) -> Work {
  claim step.respects_other_seat(@sheet.value, result.sheet.value)
  claim identical(result.name, @name)
  claim result.design == Design { ..@design, steps: @design.steps + [Frozen.of(step)] }

  var design = @design, sheet = @sheet
  design.steps.push(Frozen.of(step))
  sheet.edit_value(paper => step.apply(edit paper, @name.value))
  Work { design, name: @name, sheet }
}

pub fn Work.with_design(self, design: Design) -> Work {
  claim result.design == design and identical(result.name, @name)

  if design.setup == @design.setup and design.steps == @design.steps {
    return Work { ..self, design }
  }

  Work(design, @name)
}

pub fn Work.with_setup(self, setup: Setup) -> Work {
  // No mark is lost or moved, whatever the new seats can see of it.
  claim result.design == Design { ..@design, setup } and identical(result.name, @name)

  @with_design(Design { ..copy @design, setup })
}

pub fn Work.with_name(self, name: Frozen<Stencil>) -> Work {
  claim result.design == @design and (result.name == name or identical(result.name, name))

  if name == @name { return self }
  if @design.has_name() { return Work(@design, name) }
  prove every at: Address {
    if is_on_paper(@design.setup, at) {
      @sheet.value.spot(at) == spot_after(@design.steps, @design.setup, name.value, at)
    }
  } by {
    name_is_unused(@design.steps, @design.setup, name.value, @name.value, at)
  }

  Work { ..self, name }
}

// Takes some marks out of a seat's picture. They can't be erasers, since the ink that came back
// could cover the other seat's.
pub fn Work.without(self, seat: Seat, gone: MarkSet) -> Work {
  proved require every mark: Mark { not gone.has(mark) or mark.brush.tool != :eraser }
  claim result.design == Design { ..@design, steps: without(@design.steps, seat, gone) }
  claim identical(result.name, @name)

  // The other picture keeps its marks, and all that was printed of them.
  claim steps_of(result.design.steps, seat.other()) == steps_of(@design.steps, seat.other())
  claim result.sheet.value.keeps_picture_of(seat.other(), @sheet.value)

  var design = @design
  design.remove(seat, gone)
  work = @with_design(design)
  prove every at: Address {
    if is_on_paper(design.setup, at) {
      work.sheet.value.spot(at).keeps_picture_of(seat.other(), @sheet.value.spot(at))
    }
  } by {
    removing_is_harmless(@design.steps, seat, gone, design.setup, @name.value, at)
  }

  proof other_steps_stay(@design.steps, seat, gone)
  work
}

// Lays a copy of a seat's marks over the other picture. A copied name replaces that picture's own.
pub fn Work.with_copy(self, from: Seat) -> Work {
  spec to = from.other()
  spec setup = @design.setup
  spec kept = if @design.has_name_in(from) {
    without(@design.steps, to, :names)
  } else {
    @design.steps
  }

  claim result.design.setup == setup and result.design.backdrops == @design.backdrops
  claim identical(result.name, @name)

  // Each spot gets the ink that the marks would leave there if they were made from the other seat.
  claim every at: Address {
    if is_on_paper(setup, at) {
      result.sheet.value.spot(at).layer(to)
        == spot_after(kept, setup, @name.value, at)
          .after_ink(to, copied_ink(@design.steps, from, setup, @name.value, at))
          .layer(to)
    }
  }

  // The picture that's copied keeps its marks, and all that was printed of them.
  claim steps_of(result.design.steps, from) == steps_of(@design.steps, from)
  claim result.sheet.value.keeps_picture_of(from, @sheet.value)

  // Whatever was erased, no ink is taken off the other picture, unless its name is replaced.
  claim (@design.has_name_in(from) and @design.has_name_in(to)) or every at: Address {
    if is_on_paper(setup, at) and @sheet.value.spot(at).has_ink_of(to) {
      result.sheet.value.spot(at).has_ink_of(to)
    }
  }

  work = if @design.has_name_in(from) { @without(from.other(), :names) } else { self }
  proof no_name_is_no_change(@design.steps, to)
  work.with_step(:overlay(copy_of(@design.steps, from)))
}
