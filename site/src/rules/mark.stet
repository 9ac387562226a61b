// A mark is one gesture in one seat's view. It's kept as it was drawn, so that it can be carried
// onto the paper again when the fan or the seats change.
import json { Json }
import ./blot { Blot }
import ./feather
import ./geometry { Point, polar }
import ./ink { Ink }
import ./lettering { Stencil }
import ./seat { Seat }
import ./setup { Setup }
import ./sheet { Address, Sheet, blank_spot, is_on_paper, reaches, sight_is_fixed }
import ./spot { Spot, Touch }
import ./viewpoint { Viewpoint }

part proofs/mark

// A tool that leaves no trail is a stamp, which goes where the gesture ends.
pub table Tool | label: Str | leaves_trail: Bool {
  brush        | "Brush"    | true
  feather      | "Feather"  | false
  name         | "Name"     | false
  eraser       | "Eraser"   | true
}

pub type Scale = Int where 1 <= it <= most_scale
pub const most_scale = 10

// A point of the fan's middle plane. A mark therefore stays in its place when a seat moves.
pub type Place = (i16, i16)
pub type Trail = List<Place> where it.size > 0

pub fn place_of(point: Point) -> Place { (rounded(point.x), rounded(point.y)) }

fn rounded(length: F64) -> i16 {
  i16(length.round().to_int_clamped(i16.min_value(), i16.max_value()))
}

pub fn point_of(place: Place) -> Point { Point { x: F64(place.0), y: F64(place.1) } }

// A brush that `repeats` makes the same mark all round the fan.
pub data Brush {
  tool: Tool = :brush,
  ink: Ink = :gold,
  scale: Scale = 4,
  repeats: Bool = false,
  own_faces_only: Bool = false,
}

// Only a copy has a `first_seat`, which is the one that its original was drawn from. A steep eye
// can make a name smaller, so a copied name has to go by that seat's eye to stay in its place.
pub data Mark { seat: Seat, brush: Brush, trail: Trail, first_seat: Seat? = none }

// Which marks to look for or take out: every name, or those that are listed.
pub type MarkSet = names | these(List<Mark>)

pub fn MarkSet.has(self, mark: Mark) -> Bool {
  match self {
    :names => mark.brush.tool == :name
    :these(marks) => marks.has(mark)
  }
}

Tool is Json
Brush is Json
Mark is Json

const repeat_degrees = 18.0

pub fn Brush.line_width(self) -> F64 { 4.0 + 4.0 * F64(@scale) + F64(@scale * @scale) }

pub fn Mark.copied_to(self, seat: Seat) -> Mark {
  claim result.seat == seat and result.brush == @brush and result.trail == @trail
  claim result.first_seat == (@first_seat else @seat)

  Mark { ..self, seat, first_seat: @first_seat else @seat }
}

// `drawn` is how many places of the trail are on the sheet already.
pub fn Mark.draw_on(self, edit sheet: Sheet, name: Stencil, drawn: Size = 0) {
  claim sheet.keeps_picture_of(@seat.other(), old sheet)

  // Each spot gets the touch that the mark has for it, and nothing else.
  claim every at: Address {
    if is_on_paper(sheet.setup, at) {
      sheet.spot(at)
        == (old sheet).spot(at).after_any(@seat, @touch_at(sheet.setup, name, drawn, at))
    }
  }

  spec before = sheet
  coats = @coats(sheet.setup, name, drawn)
  for i, coat in coats {
    invariant sheet.keeps_picture_of(@seat.other(), before)
    invariant every at: Address {
      if is_on_paper(sheet.setup, at) {
        sheet.spot(at) == before.spot(at).after_any(@seat, @top_touch(coats[..i], sheet.setup, at))
      }
    }

    sheet.draw(@seat, coat.touch, coat.blots, own_faces_only: @brush.keeps_to_own_faces())
  }
}

// Whether the mark would do nothing, whatever ink the paper had. A name is made to fit the fan.
pub fn Mark.misses_paper(self, setup: Setup) -> Bool {
  claim if result { @brush.tool != :name }
  claim every name: Stencil, at: Address {
    if result and is_on_paper(setup, at) and blank_spot(setup, at).is_seen_from(@seat) {
      @touch_at(setup, name, 0, at) is none
    }
  }

  if @brush.tool == :name { return false }

  // Every coat is tried as ink on a blank sheet, even an eraser's.
  var sheet = Sheet(setup)
  coats = @coats(setup, Stencil {}, 0)
  for i, coat in coats {
    invariant every at: Address {
      if is_on_paper(setup, at) and blank_spot(setup, at).is_seen_from(@seat) {
        sheet.spot(at).is_seen_from(@seat)
          and (sheet.spot(at).has_ink_of(@seat) or @top_touch(coats[..i], setup, at) is none)
      }
    }

    sheet.draw(@seat, :paint(@brush.ink), coat.blots, own_faces_only: @brush.keeps_to_own_faces())
  }

  not sheet.strips.any(strip => strip.has_any(spot => spot.has_ink_of(@seat)))
}

// Whether the mark would touch any spot of a sheet that's wanted.
pub fn Mark.meets(self, sheet: Sheet, name: Stencil, is_wanted: pure fn(Spot) -> Bool) -> Bool {
  claim result == any at: Address {
    @touches(sheet.setup, name, at) and is_wanted(sheet.spot(at))
  }

  coats = @coats(sheet.setup, name, 0)
  prove every at: Address {
    @touches(sheet.setup, name, at)
      == (is_on_paper(sheet.setup, at)
        and sheet.spot(at).is_seen_from(@seat)
        and any coat in coats { @reaches(sheet.setup, coat.blots, at) })
  } by {
    if is_on_paper(sheet.setup, at) { sight_is_fixed(sheet, @seat, at) }
  }

  for coat in coats {
    if sheet.would_reach(@seat, coat.blots, @brush.keeps_to_own_faces(), is_wanted) { return true }
  }

  false
}

// Whether the mark inks or erases a spot, which has to be on paper that its seat sees.
pub spec fn Mark.touches(self, setup: Setup, name: Stencil, at: Address) -> Bool {
  opaque

  claim if result { is_on_paper(setup, at) }

  is_on_paper(setup, at)
    and blank_spot(setup, at).is_seen_from(@seat)
    and @touch_at(setup, name, 0, at) is not none
}

fn Brush.keeps_to_own_faces(self) -> Bool { @own_faces_only and @tool != :eraser }

// What the mark does to a spot, if anything.
pub spec fn Mark.touch_at(self, setup: Setup, name: Stencil, drawn: Size, at: Address) -> Touch? {
  opaque

  claim result != :bring_forward
  claim if result == :erase { @brush.tool == :eraser }

  match @brush.tool {
    :brush => if @trail_reaches(setup, drawn, at) { :paint(@brush.ink) } else { none }
    :eraser => if @trail_reaches(setup, drawn, at) { :erase } else { none }
    :name => if @reaches(setup, @lettering(setup, name), at) { :paint(@brush.ink) } else { none }
    :feather => @top_touch(@feather_coats(setup), setup, at)
  }
}

spec fn Mark.reaches(self, setup: Setup, blots: [Blot], at: Address) -> Bool {
  reaches(setup, @seat, blots, @brush.own_faces_only and @brush.tool != :eraser, at)
}

spec fn Mark.trail_reaches(self, setup: Setup, drawn: Size, at: Address) -> Bool {
  any turn in @brush.turns(), i in drawn..@trail.size { @line_reaches(setup, turn, i, at) }
}

// Whether a spot is behind the line that ends at place `i` of the trail, in one of its copies.
spec fn Mark.line_reaches(self, setup: Setup, turn: F64, i: Int, at: Address) -> Bool {
  0 <= i < @trail.size
    and @reaches(
      setup,
      [@brush.line(@trail[max(i - 1, 0)], @trail[i], turn, setup.viewpoint(@seat))],
      at,
    )
}

// The touch of the last coat that reaches a spot.
spec fn Mark.top_touch(self, coats: [Coat], setup: Setup, at: Address) -> Touch? {
  claim if result is some(touch) {
    any coat in coats { coat.touch == touch }
  }

  claim (result is not none) == any coat in coats { @reaches(setup, coat.blots, at) }

  top = coats.last() else return none
  if @reaches(setup, top.blots, at) {
    top.touch
  } else {
    @top_touch(coats[..coats.size - 1], setup, at)
  }
}

// One color of a mark, or what an eraser takes away.
data Coat { touch: Touch, blots: List<Blot> }

// What the mark looks like from its seat, from the bottom coat up.
fn Mark.coats(self, setup: Setup, name: Stencil, drawn: Size) -> List<Coat> {
  claim every coat in result {
    coat.touch is :paint(_) or (coat.touch == :erase and result.size == 1)
  }

  claim every at: Address {
    @top_touch(result, setup, at) == @touch_at(setup, name, drawn, at)
  }

  match @brush.tool {
    :brush => [painted(@brush.ink, @lines(setup, drawn))]
    :eraser => [Coat { touch: :erase, blots: @lines(setup, drawn) }]
    :name => [painted(@brush.ink, @lettering(setup, name))]
    :feather => @feather_coats(setup)
  }
}

fn Mark.end(self) -> Point { point_of(@trail[@trail.size - 1]) }

fn Mark.lettering(self, setup: Setup, name: Stencil) -> List<Blot> {
  name.arched(@end().y, @brush.scale, setup, @seat, first_seat: @first_seat)
}

fn Mark.feather_coats(self, setup: Setup) -> List<Coat> {
  claim every coat in result { coat.touch is :paint(_) }

  eyes = @brush.turns().map(turn => turned(@end(), turn))
  feather.parts(eyes, @brush.scale, @brush.ink, setup.viewpoint(@seat))
    .map(((ink, blots)) => painted(ink, blots))
}

fn painted(ink: Ink, take blots: List<Blot>) -> Coat { Coat { touch: :paint(ink), blots } }

// There's a dot at the trail's first place, and a line to each of the others.
fn Mark.lines(self, setup: Setup, drawn: Size) -> List<Blot> {
  claim every at: Address {
    @reaches(setup, result, at) == @trail_reaches(setup, drawn, at)
  }

  viewpoint = setup.viewpoint(@seat)
  var blots = List<Blot>()
  turns = @brush.turns()
  for done, turn in turns {
    invariant every at: Address {
      @reaches(setup, blots, at)
        == any t in 0..done, j in drawn..@trail.size { @line_reaches(setup, turns[t], j, at) }
    }

    spec before = blots
    for i in drawn..@trail.size {
      invariant every at: Address {
        @reaches(setup, blots, at)
          == (@reaches(setup, before, at)
            or any j in drawn..i { @line_reaches(setup, turn, j, at) })
      }

      blots.push(@brush.line(@trail[max(i - 1, 0)], @trail[i], turn, viewpoint))
    }
  }

  blots
}

fn Brush.line(self, from: Place, to: Place, turn: F64, viewpoint: Viewpoint) -> Blot {
  Blot.line(
    viewpoint.from_plane(turned(point_of(from), turn)),
    viewpoint.from_plane(turned(point_of(to), turn)),
    @line_width(),
  )
}

// The angles at which the mark is made, in radians. The copies go right round the hub, and those
// that miss the fan leave nothing.
fn Brush.turns(self) -> List<F64> {
  if not @repeats { return [0.0] }
  List.filled_by(20, i => (F64(i) * repeat_degrees).to_radians())
}

fn turned(point: Point, turn: F64) -> Point { polar(point.length(), point.angle() + turn) }
