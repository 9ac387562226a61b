// All that the host has decided. It's what is saved, and each guest's sheet is made from it.
import json { Json }
import ./ink { Ink }
import ./lettering { Stencil }
import ./mark { Mark, MarkSet }
import ./overlay { Overlay, nameless_ink_is_fixed, removing_adds_no_ink }
import ./seat { Seat }
import ./setup { Setup }
import ./sheet { Address, Sheet, blank_spot, is_on_paper }
import ./spot { Spot }

part proofs/design

pub type Step = mark(Mark) | bring_forward(Seat) | overlay(Overlay)

pub fn Step.seat(self) -> Seat {
  match self {
    :mark(mark) => mark.seat
    :bring_forward(seat) => seat
    :overlay(overlay) => overlay.seat
  }
}

pub fn Step.has_name(self) -> Bool {
  match self {
    :mark(mark) => mark.brush.tool == :name
    :bring_forward(_) => false
    :overlay(overlay) => overlay.has_any(:names)
  }
}

// No step changes the other seat's ink, and no mark covers it.
pub spec fn Step.respects_other_seat(self, before: Sheet, after: Sheet) -> Bool {
  match self {
    :mark(mark) => after.keeps_picture_of(mark.seat.other(), before)
    :bring_forward(seat) =>
      after.keeps_picture_of(seat, before) and after.keeps_ink_of(seat.other(), before)
    :overlay(overlay) => after.keeps_picture_of(overlay.seat.other(), before)
  }
}

// What the step makes of the spot that's at an address.
pub spec fn Step.after(self, was: Spot, setup: Setup, name: Stencil, at: Address) -> Spot {
  opaque
  match self {
    :mark(mark) => was.after_any(mark.seat, mark.touch_at(setup, name, 0, at))
    :bring_forward(seat) => was.after(seat, :bring_forward)
    :overlay(overlay) => was.after_ink(overlay.seat, overlay.ink(setup, name, at))
  }
}

pub fn Step.apply(self, edit sheet: Sheet, name: Stencil) {
  claim @respects_other_seat(old sheet, sheet)
  claim every at: Address {
    if is_on_paper(sheet.setup, at) {
      sheet.spot(at) == @after((old sheet).spot(at), sheet.setup, name, at)
    }
  }

  match self {
    :mark(mark) => mark.draw_on(edit sheet, name)
    :bring_forward(seat) => sheet.bring_forward(seat)
    :overlay(overlay) => overlay.draw_on(edit sheet, name)
  }
}

// The color behind each picture.
pub data Backdrops { left: Ink = :white, right: Ink = :white }

pub fn Backdrops.of(self, seat: Seat) -> Ink {
  if seat == :left { @left } else { @right }
}

pub fn Backdrops.set(edit self, seat: Seat, ink: Ink) {
  if seat == :left { @left = ink } else { @right = ink }
}

// The color that's printed on a spot, or none for bare paper. Where both seats see the spot, its
// backdrop is that of the seat that the face leans toward.
pub fn Backdrops.color_of(self, spot: Spot, leans_toward: Seat) -> Ink? {
  // A backdrop never hides a stroke, and is left off the paper that its seat can't see.
  claim if spot.printed_ink() is some(ink) { result == ink }
  claim (result is none) == (spot.left == :hidden and spot.right == :hidden)
  claim every seat: Seat {
    if spot.layer(seat) == :bare and spot.layer(seat.other()) == :hidden { result == @of(seat) }
  }

  if spot.printed_ink() is some(ink) { return ink }
  if spot.is_seen_from(leans_toward) { return @of(leans_toward) }
  if spot.is_seen_from(leans_toward.other()) { @of(leans_toward.other()) } else { none }
}

pub data Design {
  setup: Setup = Setup {},
  backdrops: Backdrops = Backdrops {},
  steps: List<Frozen<Step>> = [],
}

Step is Json
Backdrops is Json
Design is Json { is_saved = true }

// The plain meaning of a design: each spot starts blank, and goes through the steps in turn.
pub spec fn spot_after(steps: [Frozen<Step>], setup: Setup, name: Stencil, at: Address) -> Spot {
  last = steps.last() else return blank_spot(setup, at)
  last.value.after(spot_after(steps[..steps.size - 1], setup, name, at), setup, name, at)
}

// Whether every spot of the sheet is as the design means it to be, with this name.
pub spec fn Design.makes(self, sheet: Sheet, name: Stencil) -> Bool {
  sheet.setup == @setup and every at: Address {
    if is_on_paper(@setup, at) { sheet.spot(at) == spot_after(@steps, @setup, name, at) }
  }
}

pub fn Design.sheet(self, name: Stencil) -> Sheet {
  claim @makes(result, name)

  var sheet = Sheet(@setup)
  for step in @steps { step.value.apply(edit sheet, name) }
  sheet
}

pub fn Design.has_name(self) -> Bool { @steps.any(step => step.value.has_name()) }

pub fn Design.has_name_in(self, seat: Seat) -> Bool {
  @steps.any(step => step.value.seat() == seat and step.value.has_name())
}

pub fn Design.has_marks(self, seat: Seat) -> Bool {
  @steps.any(step => step.value.seat() == seat and step.value is not :bring_forward(_))
}

// A picture's marks apart from its erasing, and those of the copies in it.
pub fn Design.inked_marks(self, seat: Seat) -> List<Mark> {
  claim every mark: Mark {
    result.has(mark)
      == (mark.seat == seat and mark.brush.tool != :eraser and has_mark(@steps, mark))
  }

  var marks = List<Mark>()
  for i, step in @steps {
    invariant every mark: Mark {
      marks.has(mark) == (mark.seat == seat and has_mark(@steps[..i], mark))
    }

    if step.value.seat() != seat { continue }
    match step.value {
      :mark(mark) => marks.push(mark)
      :bring_forward(_) => continue
      :overlay(overlay) => marks.append(overlay.films.flat_map(film => film.marks))
    }
  }

  marks.filter(mark => mark.brush.tool != :eraser)
}

pub fn Design.is_blank(self, seat: Seat) -> Bool {
  @backdrops.of(seat) == :white and not @steps.any(step => step.value.seat() == seat)
}

pub fn Design.clear(edit self, seat: Seat) {
  claim @is_blank(seat) and @setup == old @setup

  // The other picture is left alone.
  claim @steps == (old @steps).filter(step => step.value.seat() == seat.other())
  claim @backdrops.of(seat.other()) == (old @backdrops).of(seat.other())

  @steps.retain(step => step.value.seat() != seat)
  @backdrops.set(seat, :white)
}

// Takes some marks out of a picture, and out of the copies in it.
pub fn Design.remove(edit self, seat: Seat, gone: MarkSet) {
  claim @setup == old @setup and @backdrops == old @backdrops
  claim @steps == without(old @steps, seat, gone)

  @steps = @steps.filter_map(step => {
    if step.value.seat() != seat { return step }
    if step.value is :mark(mark) and gone.has(mark) { return none }
    if step.value is :overlay(overlay) and overlay.has_any(gone) {
      return Frozen.of(Step.overlay(overlay.without(gone)))
    }

    step
  })
}

pub spec fn without(steps: [Frozen<Step>], seat: Seat, gone: MarkSet) -> [Frozen<Step>] {
  steps.filter_map(step => match step.value {
    :mark(mark) if mark.seat == seat and gone.has(mark) => none
    :overlay(overlay) if overlay.seat == seat and overlay.has_any(gone) =>
      Frozen.of(Step.overlay(overlay.without(gone)))
    else => step
  })
}

pub spec fn has_mark(steps: [Frozen<Step>], mark: Mark) -> Bool {
  steps.any(step => match step.value {
    :mark(made) => made == mark
    :bring_forward(_) => false
    :overlay(overlay) => overlay.films.any(film => film.marks.has(mark))
  })
}

pub spec fn steps_of(steps: [Frozen<Step>], seat: Seat) -> [Frozen<Step>] {
  steps.filter(step => step.value.seat() == seat)
}
