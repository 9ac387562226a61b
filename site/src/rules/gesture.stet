// A mark that's still being made, from the press to the release.
import ./design { Design, Step, has_mark, spot_after, steps_keep_sight, steps_of, without }
import ./lettering { Stencil }
import ./mark { Mark, MarkSet, Place, point_of, trail_grows }
import ./rubbed_out { is_rubbed_out }
import ./rubbing { remove_rubbed_out }
import ./sheet { Address, Sheet, blank_spot, is_on_paper }
import ./work { Work }

// `base` is the work without the mark, and `sheet` is how it looks so far.
pub type Gesture { pub readonly mark: Mark, base: Work, pub readonly sheet: Frozen<Sheet> }
  // However the pointer moves, the other seat's picture is as it was.
  claim @sheet.value.keeps_picture_of(@mark.seat.other(), @base.sheet.value)
  // Drawing it a piece at a time gives what drawing it all at once does.
  claim every at: Address {
    if is_on_paper(@base.design.setup, at) {
      @sheet.value.spot(at) == Step.mark(@mark)
        .after(@base.sheet.value.spot(at), @base.design.setup, @base.name.value, at)
    }
  }

// A picture has one name, so placing it again moves it.
pub fn Gesture.new(work: Work, mark: Mark) -> Gesture {
  claim result.mark == mark and identical(result.base.name, work.name)
  claim result.base.design == Design {
    ..work.design,
    steps: if mark.brush.tool == :name {
      without(work.design.steps, mark.seat, :names)
    } else {
      work.design.steps
    },
  }

  // Taking the old name away leaves the other seat's picture as it was too.
  claim result.base.sheet.value.keeps_picture_of(mark.seat.other(), work.sheet.value)

  base = if mark.brush.tool == :name { work.without(mark.seat, :names) } else { work }
  Gesture { mark, base, sheet: base.with_step(:mark(mark)).sheet }
}

// A shorter move than this is just a hand's tremor.
const shortest_move = 4.0

pub fn Gesture.move_to(edit self, place: Place) {
  claim @mark.seat == old @mark.seat
    and @mark.brush == old @mark.brush
    and identical(@base, old @base)

  // Only a tremor is ignored.
  spec moved = point_of(place) - point_of((old @mark).trail[(old @mark).trail.size - 1])
  claim @mark.trail
    == if moved.length() < shortest_move {
      old @mark.trail
    } else if @mark.brush.tool.leaves_trail {
      old @mark.trail + [place]
    } else {
      [place]
    }

  last = @mark.trail[@mark.trail.size - 1]
  if (point_of(place) - point_of(last)).length() < shortest_move { return }

  if @mark.brush.tool.leaves_trail {
    mark = Mark { ..@mark, trail: @mark.trail + [place] }
    proof trail_grows(@mark, mark, place, @base.design.setup, @base.name.value)
    @sheet.edit_value(
      sheet => mark.draw_on(edit sheet, @base.name.value, drawn: mark.trail.size - 1)
    )
    @mark = mark
  } else {
    @mark = Mark { ..@mark, trail: [place] }
    @sheet = @base.with_step(:mark(@mark)).sheet
  }
}

// Whether the mark can be thrown away.
pub fn Gesture.is_idle(self) -> Bool {
  // No guest's sheet would miss it, whoever is shown. A name is never idle, since it replaces one.
  spec design = @base.design
  claim if result { @mark.brush.tool != :name }
  claim every name: Stencil, at: Address {
    if result and is_on_paper(design.setup, at) {
      was = spot_after(design.steps, design.setup, name, at)
      Step.mark(@mark).after(was, design.setup, name, at) == was
    }
  }

  prove every name: Stencil, at: Address {
    spot_after(design.steps, design.setup, name, at).is_seen_from(@mark.seat)
      == blank_spot(design.setup, at).is_seen_from(@mark.seat)
  } by {
    steps_keep_sight(design.steps, @mark.seat, design.setup, name, at)
  }

  // Most marks show at once, which saves trying them on a blank sheet.
  @sheet == @base.sheet and @mark.misses_paper(@base.design.setup)
}

// An eraser takes the marks that it has wholly rubbed out with it.
pub fn Gesture.finish(self) -> Work {
  spec setup = @base.design.setup
  spec steps = @base.design.steps + [Frozen.of(Step.mark(@mark))]
  spec is_erasing = @mark.brush.tool == :eraser
  claim result.sheet.value.keeps_picture_of(@mark.seat.other(), @base.sheet.value)
  claim result.design.setup == setup and result.design.backdrops == @base.design.backdrops
  claim is_erasing or result.design.steps == steps

  // Just the marks that are wholly rubbed out are gone, and the others stay in their order.
  claim every mark: Mark {
    has_mark(result.design.steps, mark)
      == (has_mark(steps, mark)
        and not (is_erasing and is_rubbed_out(mark, @mark, steps, setup, @base.name.value)))
  }

  claim not is_erasing
    or any gone: MarkSet { result.design.steps == without(steps, @mark.seat, gone) }

  // That changes no spot of the sheet, and none of the other picture's steps.
  claim identical(result.sheet, @sheet)
  claim steps_of(result.design.steps, @mark.seat.other())
    == steps_of(@base.design.steps, @mark.seat.other())

  var design = @base.design
  design.steps.push(Frozen.of(:mark(@mark)))
  if @mark.brush.tool == :eraser { remove_rubbed_out(edit design, @mark, @base.name.value) }
  Work.already_drawn(design, @base.name, @sheet)
}
