// What one speck of paper holds. Each seat has a layer of its own, so neither can lose its ink to
// the other.
import ./ink { Ink }
import ./seat { Seat }

// A seat that can't see the spot has nowhere to put ink on it.
pub type Layer = hidden | bare | inked(Ink)

// `bring_forward` is the only way to put one seat's ink over the other's.
pub type Touch = paint(Ink) | erase | bring_forward

// `front` is the seat whose ink is printed if both have some here.
pub data Spot { left: Layer, right: Layer, front: Seat = :left }

pub const unseen = Spot { left: :hidden, right: :hidden }

pub fn Spot.layer(self, seat: Seat) -> Layer {
  if seat == :left { @left } else { @right }
}

pub fn Spot.is_seen_from(self, seat: Seat) -> Bool { @layer(seat) != :hidden }
pub fn Spot.is_shared(self) -> Bool { @left != :hidden and @right != :hidden }
pub fn Spot.has_ink_of(self, seat: Seat) -> Bool { @layer(seat) is :inked(_) }

pub fn Spot.ink_of(self, seat: Seat) -> Ink? {
  if @layer(seat) is :inked(ink) { ink } else { none }
}

pub fn Spot.shows_ink_of(self, seat: Seat) -> Bool {
  @has_ink_of(seat) and (@front == seat or not @has_ink_of(seat.other()))
}

// Whether this seat has ink here that the other's covers.
pub fn Spot.covers_ink_of(self, seat: Seat) -> Bool {
  @has_ink_of(seat) and not @shows_ink_of(seat)
}

pub fn Spot.printed_ink(self) -> Ink? {
  claim (result is none) == (@left is not :inked(_) and @right is not :inked(_))
  claim every seat: Seat, ink: Ink {
    if @shows_ink_of(seat) and @layer(seat) == :inked(ink) { result == ink }
  }

  if @layer(@front) is :inked(ink) { return ink }
  if @layer(@front.other()) is :inked(ink) { ink } else { none }
}

// The seat's ink is as it was, and if it was printed, it still is.
pub spec fn Spot.keeps_picture_of(self, seat: Seat, was: Spot) -> Bool {
  @layer(seat) == was.layer(seat)
    and (not was.shows_ink_of(seat)
      or (@shows_ink_of(seat) and @printed_ink() == was.printed_ink()))
}

pub fn Spot.with_layer(self, seat: Seat, layer: Layer) -> Spot {
  if seat == :left { Spot { ..self, left: layer } } else { Spot { ..self, right: layer } }
}

// With no touch, the spot stays as it is.
pub spec fn Spot.after_any(self, seat: Seat, touch: Touch?) -> Spot {
  if touch is some(made) { @after(seat, made) } else { self }
}

// With no ink, the spot stays as it is.
pub fn Spot.after_ink(self, seat: Seat, ink: Ink?) -> Spot {
  if ink is some(color) { @after(seat, :paint(color)) } else { self }
}

pub fn Spot.after(self, seat: Seat, touch: Touch) -> Spot {
  // A spot that's hidden from a seat stays hidden, and so stays free of its ink.
  claim result.is_seen_from(seat) == @is_seen_from(seat)

  // The other seat's ink is never changed, and is only covered on request.
  claim result.layer(seat.other()) == @layer(seat.other())
  claim if @shows_ink_of(seat.other()) and touch != :bring_forward {
    result.printed_ink() == @printed_ink()
  }

  // Each touch does its job.
  claim match touch {
    :paint(ink) => result.layer(seat) == if @is_seen_from(seat) { :inked(ink) } else { :hidden }
    :erase => not result.has_ink_of(seat)
    :bring_forward => result.layer(seat) == @layer(seat) and not result.covers_ink_of(seat)
  }

  if not @is_seen_from(seat) { return self }
  match touch {
    :paint(ink) => {
      front = if @shows_ink_of(seat.other()) { seat.other() } else { seat }
      Spot { ..@with_layer(seat, :inked(ink)), front }
    }
    // This leaves no trace of the ink, so a mark that's rubbed out can go without any redrawing.
    :erase => Spot { ..@with_layer(seat, :bare), front: seat.other() }
    :bring_forward => if @covers_ink_of(seat) { Spot { ..self, front: seat } } else { self }
  }
}
