// Marks that were copied from the other picture. They're drawn on a blank sheet, and the ink that
// they leave there is laid over the real one. So an eraser among them takes off only their own ink.
import json { Json }
import ./film {
  Film, bare_pile, films_have_their_inks, have_inks, same_inks_pile_alike, ink_left_by, inks_of,
  top_ink,
}
import ./ink { Ink }
import ./lettering { Stencil }
import ./mark { Mark, MarkSet }
import ./seat { Seat }
import ./setup { Setup }
import ./sheet { Address, Sheet, is_on_paper }

part proofs/overlay

// The last film is the whole copy.
pub data Overlay { seat: Seat, films: List<Film> }
  where films.size > 0
    and (every film in films, mark in film.marks { mark.seat == seat })
    and every i, film in films {
      every index in film.under { index < i }
    }

pub Overlay is Json {
  version = 2
  fn upgrade(take old: OverlayV1) -> Overlay {
    Overlay { seat: old.seat, films: [Film { marks: old.marks }] }
  }
}

data OverlayV1 { seat: Seat, marks: List<Mark> } where marks.all(mark => mark.seat == seat)

pub OverlayV1 is Json

pub spec fn Overlay.ink(self, setup: Setup, name: Stencil, at: Address) -> Ink? {
  inks_of(@films, setup, name, at)[@films.size - 1]
}

pub fn Overlay.draw_on(self, edit sheet: Sheet, name: Stencil) {
  claim sheet.keeps_picture_of(@seat.other(), old sheet)
  claim every at: Address {
    if is_on_paper(sheet.setup, at) {
      sheet.spot(at) == (old sheet).spot(at).after_ink(@seat, @ink(sheet.setup, name, at))
    }
  }

  spec setup = sheet.setup
  prove every at: Address {
    have_inks(@films, inks_of(@films, setup, name, at), setup, name, at)
  } by {
    films_have_their_inks(@films, setup, name, at)
  }

  blank = Sheet(sheet.setup)
  var drawn = List<Sheet>()
  for done, film in @films {
    invariant drawn.size == done and every earlier in drawn { earlier.setup == setup }
    invariant every i in 0..done, at: Address {
      @shows(drawn[i], blank, inks_of(@films, setup, name, at)[i], at)
    }

    var alone = blank
    for i, index in film.under {
      invariant alone.setup == setup
      invariant every at: Address {
        @shows(alone, blank, top_ink(film.under[..i], inks_of(@films, setup, name, at)), at)
      }

      if i == 0 { alone = drawn[index] } else { alone.lay_over(@seat, drawn[index]) }
    }

    for i, mark in film.marks {
      invariant alone.setup == setup
      invariant every at: Address {
        under = top_ink(film.under, inks_of(@films, setup, name, at))
        @shows(alone, blank, ink_left_by(film.marks[..i], under, setup, name, at), at)
      }

      mark.draw_on(edit alone, name)
    }

    drawn.push(alone)
  }

  sheet.lay_over(@seat, drawn[drawn.size - 1])
}

// Whether a film's sheet has this ink at a spot, if the seat sees that.
spec fn Overlay.shows(self, sheet: Sheet, blank: Sheet, ink: Ink?, at: Address) -> Bool {
  not is_on_paper(blank.setup, at)
    or sheet.spot(at).layer(@seat) == blank.spot(at).after_ink(@seat, ink).layer(@seat)
}

pub fn Overlay.copied_to(self, seat: Seat) -> Overlay {
  claim result.seat == seat and result.films.size == @films.size
  claim every i, film in @films {
    result.films[i].under == film.under
      and result.films[i].marks == film.marks.map(mark => mark.copied_to(seat))
  }

  Overlay {
    seat,
    films: @films.map(film => Film { ..film, marks: film.marks.map(mark => mark.copied_to(seat)) }),
  }
}

pub fn Overlay.has_any(self, wanted: MarkSet) -> Bool {
  @films.any(film => film.marks.any(mark => wanted.has(mark)))
}

pub fn Overlay.without(self, gone: MarkSet) -> Overlay {
  claim result.seat == @seat and result.films.size == @films.size
  claim every i, film in @films {
    result.films[i].under == film.under
      and result.films[i].marks == film.marks.filter(mark => not gone.has(mark))
  }

  Overlay {
    seat: @seat,
    films: @films.map(film => Film {
      ..film,
      marks: film.marks.filter(mark => not gone.has(mark)),
    }),
  }
}
