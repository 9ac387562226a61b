// Marks that were copied from the other picture. They're drawn on a blank sheet, and the ink that
// they leave there is laid over the real one. So an eraser among them takes off only their own ink.
import json { Json }
import ./ink { Ink }
import ./lettering { Stencil }
import ./mark { Mark }
import ./seat { Seat }
import ./setup { Setup }
import ./sheet { Address, Sheet, is_on_paper }

part proofs/overlay

pub data Overlay { seat: Seat, marks: List<Mark> } where marks.all(mark => mark.seat == seat)

Overlay is Json

// The ink that some marks would leave on a bare spot.
pub spec fn ink_left_by(marks: [Mark], setup: Setup, name: Stencil, at: Address) -> Ink? {
  last = marks.last() else return none
  touch = last.touch_at(setup, name, 0, at)
    else return ink_left_by(marks[..marks.size - 1], setup, name, at)
  if touch is :paint(ink) { ink } else { none }
}

pub fn Overlay.draw_on(self, edit sheet: Sheet, name: Stencil) {
  claim sheet.keeps_picture_of(@seat.other(), old sheet)
  claim every at: Address {
    if is_on_paper(sheet.setup, at) {
      sheet.spot(at)
        == (old sheet).spot(at).after_ink(@seat, ink_left_by(@marks, sheet.setup, name, at))
    }
  }

  var alone = Sheet(sheet.setup)
  for i, mark in @marks {
    invariant alone.setup == sheet.setup
    invariant every at: Address {
      if is_on_paper(sheet.setup, at) {
        alone.spot(at).is_seen_from(@seat) == sheet.spot(at).is_seen_from(@seat)
          and (not alone.spot(at).is_seen_from(@seat)
            or alone.spot(at).ink_of(@seat) == ink_left_by(@marks[..i], sheet.setup, name, at))
      }
    }

    mark.draw_on(edit alone, name)
  }

  sheet.lay_over(@seat, alone)
}

pub fn Overlay.copied_to(self, seat: Seat) -> Overlay {
  claim result.seat == seat and result.marks == @marks.map(mark => mark.copied_to(seat))

  Overlay { seat, marks: @marks.map(mark => mark.copied_to(seat)) }
}

pub fn Overlay.has_name(self) -> Bool { @marks.any(mark => mark.brush.tool == :name) }

pub fn Overlay.without_name(self) -> Overlay {
  Overlay { seat: @seat, marks: @marks.filter(mark => mark.brush.tool != :name) }
}
