// A mark is one gesture in one seat's view. It's kept as it was drawn, so that it can be carried
// onto the paper again when the fan or the seats change.
import json { Json }
import ./blot { Blot }
import ./feather
import ./geometry { Point, polar }
import ./ink { Ink }
import ./lettering { Stencil }
import ./seat { Seat }
import ./setup { Setup }
import ./sheet { Sheet }
import ./spot { Touch }
import ./viewpoint { Viewpoint }

// A tool that leaves no trail is a stamp, which goes where the gesture ends.
pub table Tool | label: Str | leaves_trail: Bool {
  brush        | "Brush"    | true
  feather      | "Feather"  | false
  name         | "Name"     | false
  eraser       | "Eraser"   | true
}

pub type Scale = Int where 1 <= it <= 10

// A point of the fan's middle plane. A mark therefore stays in its place when a seat moves.
pub type Place = (i16, i16)
pub type Trail = List<Place> where it.size > 0

pub fn place_of(point: Point) -> Place { (rounded(point.x), rounded(point.y)) }

fn rounded(length: F64) -> i16 {
  i16(length.round().to_int_clamped(i16.min_value(), i16.max_value()))
}

pub fn point_of(place: Place) -> Point { Point { x: F64(place.0), y: F64(place.1) } }

// A brush that `repeats` makes the same mark all round the fan.
pub data Brush {
  tool: Tool = :brush,
  ink: Ink = :gold,
  scale: Scale = 4,
  repeats: Bool = false,
  own_faces_only: Bool = false,
}

pub data Mark { seat: Seat, brush: Brush, trail: Trail }

Tool is Json
Brush is Json
Mark is Json

const repeat_degrees = 18.0

pub fn Brush.line_width(self) -> F64 { 4.0 + 4.0 * F64(@scale) + F64(@scale * @scale) }

// `drawn` is how many places of the trail are on the sheet already.
pub fn Mark.draw_on(self, edit sheet: Sheet, name: Stencil, drawn: Size = 0) {
  claim sheet.keeps_picture_of(@seat.other(), old sheet)

  for coat in @coats(sheet.setup, name, drawn) {
    sheet.draw(
      @seat,
      coat.touch,
      coat.blots,
      own_faces_only: @brush.own_faces_only and @brush.tool != :eraser,
    )
  }
}

// One color of a mark, or what an eraser takes away.
data Coat { touch: Touch, blots: List<Blot> }

// What the mark looks like from its seat, from the bottom coat up.
fn Mark.coats(self, setup: Setup, name: Stencil, drawn: Size) -> List<Coat> {
  claim every coat in result { coat.touch != :bring_forward }

  viewpoint = setup.viewpoint(@seat)
  end = point_of(@trail[@trail.size - 1])
  match @brush.tool {
    :brush => [painted(@brush.ink, @lines(viewpoint, drawn))]
    :eraser => [Coat { touch: :erase, blots: @lines(viewpoint, drawn) }]
    :name => [painted(@brush.ink, name.arched(end.y, @brush.scale, setup))]
    :feather => {
      eyes = @turns().map(turn => turned(end, turn))
      feather.parts(eyes, @brush.scale, @brush.ink, viewpoint)
        .map(((ink, blots)) => painted(ink, blots))
    }
  }
}

fn painted(ink: Ink, take blots: List<Blot>) -> Coat { Coat { touch: :paint(ink), blots } }

// There's a dot at the trail's first place, and a line to each of the others.
fn Mark.lines(self, viewpoint: Viewpoint, drawn: Size) -> List<Blot> {
  var blots = List<Blot>()
  for turn in @turns() {
    for i in drawn..@trail.size {
      from = viewpoint.from_plane(turned(point_of(@trail[max(i - 1, 0)]), turn))
      to = viewpoint.from_plane(turned(point_of(@trail[i]), turn))
      blots.push(Blot.line(from, to, @brush.line_width()))
    }
  }

  blots
}

// The angles at which the mark is made, in radians. The copies go right round the hub, and those
// that miss the fan leave nothing.
fn Mark.turns(self) -> List<F64> {
  if not @brush.repeats { return [0.0] }
  List.filled_by(20, i => (F64(i) * repeat_degrees).to_radians())
}

fn turned(point: Point, turn: F64) -> Point { polar(point.length(), point.angle() + turn) }
