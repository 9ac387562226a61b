// A blot is a convex shape in a picture. Every mark is made of them, and they're carried onto a
// face along the lines of sight.
import math { pi, tau }
import ./geometry { Point, polar }
import ./region { Region }
import ./row { Span, row_length }
import ./strip { Cover, is_covered }
import ./viewpoint { Projection }

// No corner is farther than `reach` from `center`.
pub type Blot { pub readonly corners: List<Point>, center: Point, reach: F64 }

pub fn Blot.new(take corners: List<Point>) -> Blot {
  var center = Point {}, reach = 0.0
  for corner in corners { center += corner / F64(corners.size) }
  for corner in corners { reach = max(reach, (corner - center).length()) }
  Blot { corners, center, reach }
}

// What a round brush leaves as it goes straight from one point to another.
pub fn Blot.line(from: Point, to: Point, width: F64) -> Blot {
  sides = (width.sqrt() * 1.5).to_int_clamped(4, 16)
  heading = (to - from).angle()
  cap = List.filled_by(sides + 1, i => {
    polar(width / 2.0, heading + pi * (F64(i) / F64(sides) - 0.5))
  })

  Blot(cap.map(offset => to + offset) + cap.map(offset => from - offset))
}

// `axis` goes from the center to one end, and `sideways` to one side.
pub fn Blot.oval(center: Point, axis: Point, sideways: Point) -> Blot {
  sides = 32
  Blot(List.filled_by(sides, i => {
    on_circle = polar(1.0, tau * F64(i) / F64(sides))
    center + axis * on_circle.y + sideways * on_circle.x
  }))
}

// The rows of a face that are near enough to be in line with the blot.
fn Blot.rows_on(self, projection: Projection, rows_per_unit: F64, row_count: Size) -> Span {
  claim 0 <= result.from and result.to <= row_count

  (middle, reach) = (projection.to_face(@center).y, @reach * rows_per_unit)
  Span {
    from: (middle - reach).floor().to_int_clamped(0, row_count),
    to: (middle + reach).ceil().to_int_clamped(0, row_count),
  }
}

fn rows_per_unit_of(projection: Projection) -> F64 {
  projection.along.length() / projection.along.cross(projection.across).abs()
}

// The blot's outline, carried onto a face.
fn Blot.region_on(self, projection: Projection) -> Region? {
  Region.inside(@corners.map(corner => projection.to_face(corner)))
}

pub spec fn Blot.is_in_line(self, projection: Projection, row_count: Size, x: Int, y: Int) -> Bool {
  @rows_on(projection, rows_per_unit_of(projection), row_count).has(y)
    and @region_on(projection) is some(region)
    and region.has(x, y)
}

// The parts of a face's rows that are in line with any of the blots, whether they're hidden or not.
pub fn covers_of(blots: [Blot], projection: Projection, row_count: Size) -> List<Cover> {
  claim every y in 0..row_count, x in 0..row_length {
    is_covered(result, x, y) == blots.any(blot => blot.is_in_line(projection, row_count, x, y))
  }

  rows_per_unit = rows_per_unit_of(projection)
  var rows = List.filled(row_count, List<Span>())
  for at, blot in blots {
    invariant every y in 0..row_count, x in 0..row_length {
      is_in(rows[y], x) == blots[..at].any(done => done.is_in_line(projection, row_count, x, y))
    }

    near = blot.rows_on(projection, rows_per_unit, row_count)
    if near.is_empty() { continue }

    region = blot.region_on(projection) else continue
    spec before = rows
    for y in near.from..near.to {
      invariant every row in 0..row_count, x in 0..row_length {
        is_in(rows[row], x)
          == (is_in(before[row], x) or (near.from <= row < y and region.has(x, row)))
      }

      add_span(edit rows[y], region.span(y))
    }
  }

  flattened(rows)
}

spec fn is_in(spans: [Span], x: Int) -> Bool { spans.any(span => span.has(x)) }

fn flattened(rows: [List<Span>]) -> List<Cover> {
  claim every y in 0..rows.size, x in 0..row_length {
    is_covered(result, x, y) == is_in(rows[y], x)
  }

  var covers = List<Cover>()
  for y, spans in rows {
    invariant every row in 0..rows.size, x in 0..row_length {
      is_covered(covers, x, row) == (row < y and is_in(rows[row], x))
    }

    for span in spans { covers.push(Cover { y, span }) }
  }

  covers
}

// One blot of a stroke usually overlaps the last, and joining them saves most of the work later.
fn add_span(edit spans: List<Span>, span: Span) {
  claim every x in 0..row_length { is_in(spans, x) == (is_in(old spans, x) or span.has(x)) }

  if span.is_empty() { return }
  if spans.last() is some(last) and span.from <= last.to and last.from <= span.to {
    spans[spans.size - 1] = Span { from: min(last.from, span.from), to: max(last.to, span.to) }
  } else {
    spans.push(span)
  }
}
