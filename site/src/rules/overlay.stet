// An overlay is a copy of one picture, kept as one step of the other. It's made of films.
//
// - A *film* is a clear sheet. It starts with the ink of the pile that's under it, and then has its
//   own marks made on it. Its erasers take ink off this film alone.
// - A *pile* is some of the overlay's earlier films, listed by their indexes from the bottom up. At
//   each spot, it has the ink of the top film that has any.
// - An *overlay* is a list of films, whose last is the whole copy. That film's ink is laid over the
//   real sheet, so nothing that was erased in a copy comes off the picture that it's laid on.
//
// Say that a picture has a dot, then an overlay with just a feather, and then a dab of the Eraser.
// A copy of that picture has three films:
//
//     0: Film { marks: [dot] }
//     1: Film { marks: [feather] }
//     2: Film { under: [0, 1], marks: [dab] }
//
// One film can be in many piles, so what two pictures have in common is only kept and drawn once in
// each copy. film.stet defines the ink of a film and of a pile, and copying.stet builds overlays.
import json { Json }
import ./film { Film, bare_pile, films_have_their_inks, have_inks, ink_left_by, inks_of, top_ink }
import ./ink { Ink }
import ./lettering { Stencil }
import ./mark { Mark, MarkSet }
import ./seat { Seat }
import ./setup { Setup }
import ./sheet { Address, Sheet, is_on_paper }

part proofs/overlay

pub data Overlay { seat: Seat, films: List<Film> }
  where films.size > 0
    and (every film in films, mark in film.marks { mark.seat == seat })
    and every i, film in films {
      every index in film.under { index < i }
    }

pub Overlay is Json {
  version = 2
  fn upgrade(take old: OverlayV1) -> Overlay {
    Overlay { seat: old.seat, films: [Film { marks: old.marks }] }
  }
}

data OverlayV1 { seat: Seat, marks: List<Mark> } where marks.all(mark => mark.seat == seat)

pub OverlayV1 is Json

pub spec fn Overlay.ink(self, setup: Setup, name: Stencil, at: Address) -> Ink? {
  inks_of(@films, setup, name, at)[@films.size - 1]
}

pub fn Overlay.draw_on(self, edit sheet: Sheet, name: Stencil) {
  claim sheet.keeps_picture_of(@seat.other(), old sheet)
  claim every at: Address {
    if is_on_paper(sheet.setup, at) {
      sheet.spot(at) == (old sheet).spot(at).after_ink(@seat, @ink(sheet.setup, name, at))
    }
  }

  spec setup = sheet.setup
  prove every at: Address {
    have_inks(@films, inks_of(@films, setup, name, at), setup, name, at)
  } by {
    films_have_their_inks(@films, setup, name, at)
  }

  blank = Sheet(sheet.setup)
  var drawn = List<Sheet>()
  for done, film in @films {
    invariant drawn.size == done and every earlier in drawn { earlier.setup == setup }
    invariant every i in 0..done, at: Address {
      @shows(drawn[i], blank, inks_of(@films, setup, name, at)[i], at)
    }

    var alone = blank
    for i, index in film.under {
      invariant alone.setup == setup
      invariant every at: Address {
        @shows(alone, blank, top_ink(film.under[..i], inks_of(@films, setup, name, at)), at)
      }

      if i == 0 { alone = drawn[index] } else { alone.lay_over(@seat, drawn[index]) }
    }

    for i, mark in film.marks {
      invariant alone.setup == setup
      invariant every at: Address {
        under = top_ink(film.under, inks_of(@films, setup, name, at))
        @shows(alone, blank, ink_left_by(film.marks[..i], under, setup, name, at), at)
      }

      mark.draw_on(edit alone, name)
    }

    drawn.push(alone)
  }

  sheet.lay_over(@seat, drawn[drawn.size - 1])
}

// Whether a film's sheet has this ink at a spot, if the seat sees that.
spec fn Overlay.shows(self, sheet: Sheet, blank: Sheet, ink: Ink?, at: Address) -> Bool {
  not is_on_paper(blank.setup, at)
    or sheet.spot(at).layer(@seat) == blank.spot(at).after_ink(@seat, ink).layer(@seat)
}

pub fn Overlay.copied_to(self, seat: Seat) -> Overlay {
  claim result.seat == seat and result.films.size == @films.size
  claim every i, film in @films {
    result.films[i].under == film.under
      and result.films[i].marks == film.marks.map(mark => mark.copied_to(seat))
  }

  Overlay {
    seat,
    films: @films.map(film => Film { ..film, marks: film.marks.map(mark => mark.copied_to(seat)) }),
  }
}

pub fn Overlay.has_any(self, wanted: MarkSet) -> Bool {
  @films.any(film => film.marks.any(mark => wanted.has(mark)))
}

pub fn Overlay.without(self, gone: MarkSet) -> Overlay {
  claim result.seat == @seat and result.films.size == @films.size
  claim every i, film in @films {
    result.films[i].under == film.under
      and result.films[i].marks == film.marks.filter(mark => not gone.has(mark))
  }

  Overlay {
    seat: @seat,
    films: @films.map(film => Film {
      ..film,
      marks: film.marks.filter(mark => not gone.has(mark)),
    }),
  }
}
