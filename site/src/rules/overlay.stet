// Marks that were copied from the other picture. They're drawn on a blank sheet, and the ink that
// they leave there is laid over the real one. So an eraser among them takes off only their own ink.
import json { Json }
import ./ink { Ink }
import ./lettering { Stencil }
import ./mark { Mark }
import ./seat { Seat }
import ./setup { Setup }
import ./sheet { Address, Sheet, blank_spot, is_on_paper }

pub data Overlay { seat: Seat, marks: List<Mark> } where marks.all(mark => mark.seat == seat)

Overlay is Json

// The ink that some marks would leave on a bare spot.
pub spec fn ink_left_by(marks: [Mark], setup: Setup, name: Stencil, at: Address) -> Ink? {
  last = marks.last() else return none
  touch = last.touch_at(setup, name, 0, at)
    else return ink_left_by(marks[..marks.size - 1], setup, name, at)
  if touch is :paint(ink) { ink } else { none }
}

pub fn Overlay.draw_on(self, edit sheet: Sheet, name: Stencil) {
  claim sheet.keeps_picture_of(@seat.other(), old sheet)
  claim every at: Address {
    if is_on_paper(sheet.setup, at) {
      sheet.spot(at)
        == (old sheet).spot(at).after_ink(@seat, ink_left_by(@marks, sheet.setup, name, at))
    }
  }

  var alone = Sheet(sheet.setup)
  for mark in @marks { mark.draw_on(edit alone, name) }
  sheet.lay_over(@seat, alone)
}

pub fn Overlay.has_name(self) -> Bool { @marks.any(mark => mark.brush.tool == :name) }

pub fn Overlay.without_name(self) -> Overlay {
  Overlay { seat: @seat, marks: @marks.filter(mark => mark.brush.tool != :name) }
}
