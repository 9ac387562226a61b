// A set of the spots that one seat sees, from which erasers take spots away.
import ./lettering { Stencil }
import ./mark { Mark }
import ./seat { Seat }
import ./setup { Setup }
import ./sheet { Address, Sheet, is_on_paper }

// The set is kept as ink on a spare sheet, so that an eraser can simply be drawn on it.
pub type Unerased { pub readonly seat: Seat, sheet: Sheet }

pub spec fn Unerased.setup(self) -> Setup { @sheet.setup }

pub spec fn Unerased.has(self, at: Address) -> Bool {
  opaque
  is_on_paper(@sheet.setup, at) and @sheet.spot(at).has_ink_of(@seat)
}

pub spec fn Unerased.is_for(self, setup: Setup, seat: Seat) -> Bool {
  @setup() == setup and @seat == seat
}

pub fn Unerased.everywhere(setup: Setup, seat: Seat) -> Unerased {
  claim result.is_for(setup, seat)
  claim every mark: Mark, name: Stencil, at: Address {
    if mark.seat == seat and mark.touches(setup, name, at) { result.has(at) }
  }

  var sheet = Sheet(setup)
  sheet.flood(seat, :white)
  Unerased { seat, sheet }
}

pub fn Unerased.emptied(self) -> Unerased {
  claim result.is_for(@setup(), @seat)
  claim every at: Address { not result.has(at) }

  Unerased { seat: @seat, sheet: Sheet(@sheet.setup) }
}

pub fn Unerased.erase(edit self, eraser: Mark, name: Stencil) {
  require eraser.seat == @seat and eraser.brush.tool == :eraser
  claim @is_for(old @setup(), old @seat)
  claim every at: Address {
    @has(at) == ((old self).has(at) and eraser.touch_at(@setup(), name, 0, at) != :erase)
  }

  eraser.draw_on(edit @sheet, name)
}

pub fn Unerased.add_all(edit self, other: Unerased) {
  proved require other.is_for(@setup(), @seat)
  claim @is_for(old @setup(), old @seat)
  claim every at: Address { @has(at) == ((old self).has(at) or other.has(at)) }

  @sheet.lay_over(@seat, other.sheet)
}

pub fn Unerased.has_some_of(self, mark: Mark, name: Stencil) -> Bool {
  claim result == any at: Address { mark.touches(@setup(), name, at) and @has(at) }

  mark.meets(@sheet, name, spot => spot.has_ink_of(@seat))
}

pub fn Unerased.lacks_some_of(self, mark: Mark, name: Stencil) -> Bool {
  claim result == any at: Address { mark.touches(@setup(), name, at) and not @has(at) }

  mark.meets(@sheet, name, spot => not spot.has_ink_of(@seat))
}
