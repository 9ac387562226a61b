// The paper of one face. Ink only ever reaches paper through `Spot.after`.
import ./region { Region }
import ./row { Row, Span, row_length }
import ./seat { Seat }
import ./spot { Spot, Touch }

// What a seat sees of a face. `front` is the face's outline, or none if it has its back to the
// seat. Each of the `shadows` is the part that's behind one of the other faces.
pub data Sight { front: Region?, shadows: List<Region> }

pub spec fn Sight.sees(self, x: Int, y: Int) -> Bool {
  @front is some(front) and front.has(x, y) and not @shadows.any(shadow => shadow.has(x, y))
}

// The rows run along the ridge, and row 0 is next to it.
pub type Strip {
  pub readonly left: Frozen<Sight>,
  pub readonly right: Frozen<Sight>,
  pub readonly rows: List<Frozen<Row>>,
}
  // A seat's ink is only ever on the printed side of a face, where no other face is in the way.
  // That's because a spot can only hold ink from a seat that it's seen from.
  claim every y, row in @rows { matches_sights(row.value, y, @left.value, @right.value) }

spec fn matches_sights(row: Row, y: Int, left: Sight, right: Sight) -> Bool {
  every x in 0..row_length {
    row.at(x).is_seen_from(:left) == left.sees(x, y)
      and row.at(x).is_seen_from(:right) == right.sees(x, y)
  }
}

pub fn Strip.new(row_count: Size, left: Sight, right: Sight) -> Strip {
  claim result.left.value == left and result.right.value == right and result.rows.size == row_count
  claim every y in 0..row_count, x in 0..row_length {
    result.at(x, y).printed_ink() is none and result.at(x, y).front == :left
  }

  var rows = List<Frozen<Row>>()
  for y in 0..row_count { rows.push(Frozen.of(blank_row(y, left, right))) }

  Strip { left: Frozen.of(left), right: Frozen.of(right), rows }
}

fn blank_row(y: Int, left: Sight, right: Sight) -> Row {
  claim matches_sights(result, y, left, right)
  claim every x in 0..row_length {
    result.at(x).printed_ink() is none and result.at(x).front == :left
  }

  revealed(revealed(Row(), y, :left, left), y, :right, right)
}

// Gives a seat a bare layer wherever it sees the row.
fn revealed(before: Row, y: Int, seat: Seat, sight: Sight) -> Row {
  proved require every x in 0..row_length { before.at(x).layer(seat) == :hidden }
  claim every x in 0..row_length {
    result.at(x) == before.at(x).with_layer(seat, if sight.sees(x, y) { :bare } else { :hidden })
  }

  front = sight.front else return before
  var row = before.changed(front.span(y), spot => spot.with_layer(seat, :bare))
  for shadow in sight.shadows {
    span = shadow.span(y)
    if not span.is_empty() {
      row = row.changed(span, spot => spot.with_layer(seat, :hidden))
    }
  }

  row
}

pub fn Strip.at(self, x: Int, y: Int) -> Spot { @rows[y].value.at(x) }

// A part of row `y` that's behind a mark, as the mark's seat sees it.
pub data Cover { y: Int, span: Span }

pub spec fn is_covered(covers: [Cover], x: Int, y: Int) -> Bool {
  covers.any(cover => cover.y == y and cover.span.has(x))
}

pub fn Strip.touch(edit self, seat: Seat, touch: Touch, covers: [Cover]) {
  claim @rows.size == old @rows.size and @left == old @left and @right == old @right
  claim every y in 0..@rows.size, x in 0..row_length {
    @at(x, y)
      == if is_covered(covers, x, y) {
        (old self).at(x, y).after(seat, touch)
      } else {
        (old self).at(x, y)
      }
  }

  for cover in covers {
    row = @rows[cover.y].value.changed(cover.span, spot => spot.after(seat, touch))
    @rows[cover.y] = Frozen.of(row)
  }
}

pub fn Strip.touch_all(edit self, seat: Seat, touch: Touch) {
  claim @rows.size == old @rows.size and @left == old @left and @right == old @right
  claim every y in 0..@rows.size, x in 0..row_length {
    @at(x, y) == (old self).at(x, y).after(seat, touch)
  }

  covers = List.filled_by(@rows.size, y => Cover { y, span: Span { from: 0, to: row_length } })

  @touch(seat, touch, covers)
}

pub fn Strip.lay_over(edit self, seat: Seat, top: Strip) {
  require top.rows.size == @rows.size
  claim @rows.size == old @rows.size and @left == old @left and @right == old @right
  claim every y in 0..@rows.size, x in 0..row_length {
    @at(x, y) == (old self).at(x, y).after_ink(seat, top.at(x, y).ink_of(seat))
  }

  for y, row in top.rows {
    // A row that doesn't change stays shared with the history.
    if not row.value.has_any(spot => spot.has_ink_of(seat)) { continue }
    @rows[y] = Frozen.of(
      @rows[y].value.combined(row.value, (spot, above) => spot.after_ink(seat, above.ink_of(seat)))
    )
  }
}

// Counts the spots one at a time.
pub spec fn Strip.spots_where(self, is_included: pure fn(Spot) -> Bool) -> Int {
  @rows.sum(row => range_list(0, row_length).count(x => is_included(row.value.at(x))))
}

pub fn Strip.count(self, is_included: pure fn(Spot) -> Bool) -> Int {
  claim result == @spots_where(is_included)

  @rows.sum(row => row.value.count(is_included))
}

pub fn Strip.has_any(self, is_wanted: pure fn(Spot) -> Bool) -> Bool {
  claim result == any y in 0..@rows.size, x in 0..row_length { is_wanted(@at(x, y)) }

  @rows.any(row => row.value.has_any(is_wanted))
}

pub fn Strip.has_any_in(self, covers: [Cover], is_wanted: pure fn(Spot) -> Bool) -> Bool {
  claim result == any y in 0..@rows.size, x in 0..row_length {
    is_covered(covers, x, y) and is_wanted(@at(x, y))
  }

  for cover in covers {
    if @rows[cover.y].value.has_any_in(cover.span, is_wanted) { return true }
  }

  false
}

pub fn Strip.is_seen_from(self, seat: Seat) -> Bool {
  claim result == any y in 0..@rows.size, x in 0..row_length { @at(x, y).layer(seat) != :hidden }

  @has_any(spot => spot.is_seen_from(seat))
}
