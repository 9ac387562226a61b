// The whole piece of paper, with both pictures on it.
import ./blot { Blot, covers_of }
import ./fan { Face, Fan }
import ./ink { Ink }
import ./row { row_length }
import ./seat { Seat }
import ./setup { Setup }
import ./sight { sight_of }
import ./spot { Layer, Spot, Touch, unseen }
import ./strip { Strip, is_covered }
import ./viewpoint { Viewpoint }

pub type Sheet {
  pub readonly setup: Setup,
  pub readonly fan: Fan,
  pub readonly strips: List<Strip>,
}
  // There's a strip for each face of the setup's own fan, which has what the setup's own seats see
  // of that face.
  claim identical(@fan, @setup.fan()) and @strips.size == @fan.faces.size
  claim every i, strip in @strips {
    strip.rows.size == row_count_of(@fan)
      and strip.left.value == sight_of(@fan, i, @setup.viewpoint(:left))
      and strip.right.value == sight_of(@fan, i, @setup.viewpoint(:right))
  }

pub fn Sheet.new(setup: Setup) -> Sheet {
  claim result.setup == setup
  claim every at: Address {
    if is_on_paper(setup, at) { result.spot(at) == blank_spot(setup, at) }
  }

  claim every strip in result.strips, y in 0..strip.rows.size, x in 0..row_length {
    strip.at(x, y).printed_ink() is none
  }

  fan = setup.fan()
  row_count = row_count_of(fan)
  strips = List.filled_by(fan.faces.size, i => {
    left = sight_of(fan, i, setup.viewpoint(:left))
    right = sight_of(fan, i, setup.viewpoint(:right))
    Strip(row_count, left, right)
  })

  Sheet { setup, fan, strips }
}

fn row_count_of(fan: Fan) -> Size {
  (fan.outline.map(corner => corner.y).max() else 0.0).ceil().to_int_clamped(0, row_length)
}

// Where a spot is. It's on row `y` of a face, and faces are counted from 0.
pub data Address { face: Int, x: Int, y: Int }

pub spec fn is_on_paper(setup: Setup, at: Address) -> Bool {
  0 <= at.face < setup.fan().faces.size
    and 0 <= at.y < row_count_of(setup.fan())
    and 0 <= at.x < row_length
}

// Before anything is drawn, a spot has a bare layer for each seat that sees it.
pub spec fn blank_spot(setup: Setup, at: Address) -> Spot {
  opaque

  claim not result.has_ink_of(:left) and not result.has_ink_of(:right)

  Spot { left: blank_layer(setup, :left, at), right: blank_layer(setup, :right, at) }
}

spec fn blank_layer(setup: Setup, seat: Seat, at: Address) -> Layer {
  sight = sight_of(setup.fan(), at.face, setup.viewpoint(seat))
  if sight.sees(at.x, at.y) { :bare } else { :hidden }
}

// A sheet never changes which spots a seat sees.
pub proof fn sight_is_fixed(sheet: Sheet, seat: Seat, at: Address) {
  require is_on_paper(sheet.setup, at)
  claim sheet.spot(at).is_seen_from(seat) == blank_spot(sheet.setup, at).is_seen_from(seat)
}

pub spec fn Sheet.spot(self, at: Address) -> Spot {
  strip = @strips.get(at.face) else return unseen
  if 0 <= at.y < strip.rows.size { strip.at(at.x, at.y) } else { unseen }
}

// The seat has exactly the ink that it had before, whether that's in front or not.
pub spec fn Sheet.keeps_ink_of(self, seat: Seat, before: Sheet) -> Bool {
  @setup == before.setup and every at: Address {
    if is_on_paper(@setup, at) { @spot(at).layer(seat) == before.spot(at).layer(seat) }
  }
}

// As well, every spot that was printed in that ink still is.
pub spec fn Sheet.keeps_picture_of(self, seat: Seat, before: Sheet) -> Bool {
  @setup == before.setup and every at: Address {
    if is_on_paper(@setup, at) { @spot(at).keeps_picture_of(seat, before.spot(at)) }
  }
}

// A seat's own faces are those that lean toward it.
fn can_draw_on(face: Face, seat: Seat, viewpoint: Viewpoint, own_faces_only: Bool) -> Bool {
  viewpoint.sees_front_of(face) and (face.leans_toward == seat or not own_faces_only)
}

// Touches the paper that a seat sees behind the blots.
pub fn Sheet.draw(
  edit self,
  seat: Seat,
  touch: Touch,
  blots: [Blot],
  own_faces_only: Bool = false,
) {
  // The other seat keeps all of its ink, which is only covered if this seat asks to come forward.
  claim @keeps_ink_of(seat.other(), old self)
  claim touch == :bring_forward or @keeps_picture_of(seat.other(), old self)

  // Every spot behind a blot is touched, and no other is.
  claim every at: Address {
    was = (old self).spot(at)
    if is_on_paper(@setup, at) {
      @spot(at)
        == if reaches(@setup, seat, blots, own_faces_only, at) {
          was.after(seat, touch)
        } else {
          was
        }
    }
  }

  spec before = @strips
  viewpoint = @setup.viewpoint(seat)
  for i in 0..@strips.size {
    // Each face is touched once, so it goes straight from how it was to how it ends up.
    invariant @strips.size == before.size
    invariant every later in i..before.size { identical(@strips[later], before[later]) }
    invariant every done in 0..i, y in 0..before[done].rows.size, x in 0..row_length {
      was = before[done].at(x, y)
      is_reached = reaches(@setup, seat, blots, own_faces_only, Address { face: done, x, y })
      @strips[done].at(x, y) == if is_reached { was.after(seat, touch) } else { was }
    }

    face = @fan.faces[i]
    if not can_draw_on(face, seat, viewpoint, own_faces_only) { continue }

    covers = covers_of(blots, viewpoint.projection(face), @strips[i].rows.size)
    @strips[i].touch(seat, touch, covers)
  }
}

// Whether `draw` would reach a spot that the seat sees, and that's wanted.
pub fn Sheet.would_reach(
  self,
  seat: Seat,
  blots: [Blot],
  own_faces_only: Bool,
  is_wanted: pure fn(Spot) -> Bool,
) -> Bool {
  claim result == any at: Address {
    is_on_paper(@setup, at)
      and reaches(@setup, seat, blots, own_faces_only, at)
      and @spot(at).is_seen_from(seat)
      and is_wanted(@spot(at))
  }

  viewpoint = @setup.viewpoint(seat)
  for i, face in @fan.faces {
    invariant every at: Address {
      not (is_on_paper(@setup, at)
        and at.face < i
        and reaches(@setup, seat, blots, own_faces_only, at)
        and @spot(at).is_seen_from(seat)
        and is_wanted(@spot(at)))
    }

    if not can_draw_on(face, seat, viewpoint, own_faces_only) { continue }

    covers = covers_of(blots, viewpoint.projection(face), @strips[i].rows.size)
    prove every y in 0..@strips[i].rows.size, x in 0..row_length {
      at = Address { face: i, x, y }
      is_on_paper(@setup, at)
        and reaches(@setup, seat, blots, own_faces_only, at) == is_covered(covers, x, y)
        and @spot(at) == @strips[i].at(x, y)
    }

    if @strips[i].has_any_in(covers, spot => spot.is_seen_from(seat) and is_wanted(spot)) {
      return true
    }
  }

  false
}

// Whether a spot is in line with a blot from the seat, on a face that it may draw on.
pub spec fn reaches(
  setup: Setup,
  seat: Seat,
  blots: [Blot],
  own_faces_only: Bool,
  at: Address,
) -> Bool {
  face = setup.fan().faces.get(at.face) else return false
  projection = setup.viewpoint(seat).projection(face)
  (face.leans_toward == seat or not own_faces_only)
    and blots.any(blot => blot.is_in_line(projection, row_count_of(setup.fan()), at.x, at.y))
}

// Puts a seat's ink in front wherever both seats have some.
pub fn Sheet.bring_forward(edit self, seat: Seat) {
  // No ink is lost, and none of this seat's is left underneath.
  claim @keeps_picture_of(seat, old self) and @keeps_ink_of(seat.other(), old self)
  claim every at: Address {
    if is_on_paper(@setup, at) { not is_underneath(@spot(at), seat) }
  }

  claim every at: Address {
    if is_on_paper(@setup, at) { @spot(at) == (old self).spot(at).after(seat, :bring_forward) }
  }

  for edit strip in @strips { strip.touch_all(seat, :bring_forward) }
}

// Inks all the paper that a seat sees.
pub fn Sheet.flood(edit self, seat: Seat, ink: Ink) {
  claim @setup == old @setup
  claim every at: Address {
    if is_on_paper(@setup, at) { @spot(at) == (old self).spot(at).after(seat, :paint(ink)) }
  }

  for edit strip in @strips { strip.touch_all(seat, :paint(ink)) }
}

// Paints the sheet wherever the seat has ink on `top`, in that ink.
pub fn Sheet.lay_over(edit self, seat: Seat, top: Sheet) {
  require top.setup == @setup
  claim @keeps_picture_of(seat.other(), old self)
  claim every at: Address {
    if is_on_paper(@setup, at) {
      @spot(at) == (old self).spot(at).after_ink(seat, top.spot(at).ink_of(seat))
    }
  }

  for i in 0..@strips.size { @strips[i].lay_over(seat, top.strips[i]) }
}

// Some of the paper. Its faces are numbered from 1 at the left, as they are on the printed sheet.
pub data Extent { spot_count: Int = 0, faces: List<Int> = [] }

// Each number is that of a face, and they go up.
spec fn Sheet.are_face_numbers(self, numbers: [Int]) -> Bool {
  (every number in numbers { 1 <= number <= @strips.size })
    and every i in 1..numbers.size { numbers[i - 1] < numbers[i] }
}

// The faces that both seats see, and the number of spots that both do.
pub fn Sheet.shared(self) -> Extent {
  // A face is listed just when each seat sees some of it, even if they see different parts.
  claim @are_face_numbers(result.faces)
  claim every i, strip in @strips {
    result.faces.has(i + 1) == (strip.is_seen_from(:left) and strip.is_seen_from(:right))
  }

  // So ink can only show in both pictures on a face that's listed.
  claim every i, strip in @strips, y in 0..strip.rows.size, x in 0..row_length {
    if strip.at(x, y).left != :hidden and strip.at(x, y).right != :hidden {
      result.faces.has(i + 1)
    }
  }

  var faces = List<Int>()
  for i, strip in @strips {
    if strip.is_seen_from(:left) and strip.is_seen_from(:right) { faces.push(i + 1) }
  }

  Extent { faces, spot_count: @strips.sum(strip => strip.count(spot => spot.is_shared())) }
}

// The paper where this seat's ink is under the other's.
pub fn Sheet.covered(self, seat: Seat) -> Extent {
  // No ink goes missing from the print without its face being listed.
  claim every i, strip in @strips, y in 0..strip.rows.size, x in 0..row_length {
    if strip.at(x, y).layer(seat) is :inked(ink) and strip.at(x, y).printed_ink() != ink {
      result.faces.has(i + 1)
    }
  }

  // The notice names just the faces that have such ink, and gives its exact area.
  claim @are_face_numbers(result.faces)
  claim every i, strip in @strips {
    result.faces.has(i + 1)
      == any y in 0..strip.rows.size, x in 0..row_length { is_underneath(strip.at(x, y), seat) }
  }

  claim result.spot_count
    == @strips.sum(strip => strip.spots_where(spot => is_underneath(spot, seat)))

  @extent_of(spot => spot.covers_ink_of(seat))
}

// Both seats have ink here, and the other's is in front. It may be the same color.
spec fn is_underneath(spot: Spot, seat: Seat) -> Bool {
  spot.left is :inked(_) and spot.right is :inked(_) and spot.front != seat
}

fn Sheet.extent_of(self, is_included: pure fn(Spot) -> Bool) -> Extent {
  claim every i, strip in @strips {
    result.faces.has(i + 1)
      == any y in 0..strip.rows.size, x in 0..row_length { is_included(strip.at(x, y)) }
  }

  claim @are_face_numbers(result.faces)
  claim result.spot_count == @strips.sum(strip => strip.spots_where(is_included))

  var faces = List<Int>()
  for i, strip in @strips {
    if strip.has_any(is_included) { faces.push(i + 1) }
  }

  Extent { faces, spot_count: @strips.sum(strip => strip.count(is_included)) }
}
