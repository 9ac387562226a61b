// Marks that were copied from the other picture. They're drawn on a blank sheet, and the ink that
// they leave there is laid over the real one. So an eraser among them takes off only their own ink.
import json { Json }
import ./film { Film, ink_left_by, inks_of, top_ink }
import ./ink { Ink }
import ./lettering { Stencil }
import ./mark { Mark }
import ./seat { Seat }
import ./setup { Setup }
import ./sheet { Address, Sheet, is_on_paper }

part proofs/overlay

// The last film is the whole copy.
pub data Overlay { seat: Seat, films: List<Film> }
  where films.size > 0
    and (every film in films, mark in film.marks { mark.seat == seat })
    and every i, film in films {
      every index in film.under { index < i }
    }

pub Overlay is Json {
  version = 2
  fn upgrade(take old: OverlayV1) -> Overlay {
    Overlay { seat: old.seat, films: [Film { marks: old.marks }] }
  }
}

data OverlayV1 { seat: Seat, marks: List<Mark> } where marks.all(mark => mark.seat == seat)

pub OverlayV1 is Json

pub spec fn Overlay.ink(self, setup: Setup, name: Stencil, at: Address) -> Ink? {
  inks_of(@films, setup, name, at)[@films.size - 1]
}

pub fn Overlay.draw_on(self, edit sheet: Sheet, name: Stencil) {
  claim sheet.keeps_picture_of(@seat.other(), old sheet)
  claim every at: Address {
    if is_on_paper(sheet.setup, at) {
      sheet.spot(at) == (old sheet).spot(at).after_ink(@seat, @ink(sheet.setup, name, at))
    }
  }

  blank = Sheet(sheet.setup)
  var drawn = List<Sheet>()
  for film in @films {
    var alone = blank
    for i, index in film.under {
      if i == 0 { alone = drawn[index] } else { alone.lay_over(@seat, drawn[index]) }
    }

    for mark in film.marks { mark.draw_on(edit alone, name) }
    drawn.push(alone)
  }

  sheet.lay_over(@seat, drawn[drawn.size - 1])
}

pub fn Overlay.copied_to(self, seat: Seat) -> Overlay {
  Overlay {
    seat,
    films: @films.map(film => Film { ..film, marks: film.marks.map(mark => mark.copied_to(seat)) }),
  }
}

pub fn Overlay.has_any(self, is_wanted: pure fn(Mark) -> Bool) -> Bool {
  @films.any(film => film.marks.any(is_wanted))
}

pub fn Overlay.without(self, is_gone: pure fn(Mark) -> Bool) -> Overlay {
  Overlay {
    seat: @seat,
    films: @films.map(film => Film { ..film, marks: film.marks.filter(mark => not is_gone(mark)) }),
  }
}
