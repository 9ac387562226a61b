// A design together with the sheet that it makes for one guest. Carrying a whole design takes a
// while, so each new step is added to the sheet that's already there.
import ./design { Design, Step }
import ./lettering { Stencil }
import ./mark { Mark, Place, point_of }
import ./sheet { Sheet }

pub type Work {
  pub readonly design: Design,
  pub readonly name: Frozen<Stencil>,
  pub readonly sheet: Frozen<Sheet>,
}

pub fn Work.new(design: Design, name: Frozen<Stencil>) -> Work {
  Work { design, name, sheet: Frozen.of(design.sheet(name.value)) }
}

pub fn Work.with_step(self, step: Step) -> Work {
  claim step.respects_other_seat(@sheet.value, result.sheet.value)
  claim result.design == Design { ..@design, steps: @design.steps + [Frozen.of(step)] }

  var next = self
  next.design.steps.push(Frozen.of(step))
  next.sheet.edit_value(sheet => step.apply(edit sheet, @name.value))
  next
}

pub fn Work.with_design(self, design: Design) -> Work {
  if design.setup == @design.setup and design.steps == @design.steps {
    return Work { ..self, design }
  }

  Work(design, @name)
}

pub fn Work.with_name(self, name: Frozen<Stencil>) -> Work {
  if name == @name or not @design.has_name() { Work { ..self, name } } else { Work(@design, name) }
}

// A mark that's still being made. `base` is the work without it, and `sheet` is how it looks so
// far.
pub type Gesture { pub readonly mark: Mark, base: Work, pub readonly sheet: Frozen<Sheet> }
  // However the pointer moves, the other seat's picture is as it was.
  claim @sheet.value.keeps_picture_of(@mark.seat.other(), @base.sheet.value)

// A picture has one name, so placing it again moves it.
pub fn Gesture.new(work: Work, mark: Mark) -> Gesture {
  var design = work.design
  if mark.brush.tool == :name { design.remove_name(mark.seat) }
  base = work.with_design(design)
  Gesture { mark, base, sheet: base.with_step(:mark(mark)).sheet }
}

// A shorter move than this is just a hand's tremor.
const shortest_move = 4.0

pub fn Gesture.move_to(edit self, place: Place) {
  claim @mark.seat == old @mark.seat
    and @mark.brush == old @mark.brush
    and identical(@base, old @base)

  last = @mark.trail[@mark.trail.size - 1]
  if (point_of(place) - point_of(last)).length() < shortest_move { return }

  if @mark.brush.tool.leaves_trail {
    mark = Mark { ..@mark, trail: @mark.trail + [place] }
    @sheet.edit_value(sheet => mark.draw_on(edit sheet, Stencil {}, drawn: mark.trail.size - 1))
    @mark = mark
  } else {
    @mark = Mark { ..@mark, trail: [place] }
    @sheet = @base.with_step(:mark(@mark)).sheet
  }
}

pub fn Gesture.finish(self) -> Work {
  claim result.sheet.value.keeps_picture_of(@mark.seat.other(), @base.sheet.value)
  claim result.design
    == Design { ..@base.design, steps: @base.design.steps + [Frozen.of(:mark(@mark))] }

  var work = Work { ..@base, sheet: @sheet }
  work.design.steps.push(Frozen.of(:mark(@mark)))
  work
}
