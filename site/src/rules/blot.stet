// A blot is a convex shape in a picture. Every mark is made of them, and they're carried onto a
// face along the lines of sight.
import math { pi, tau }
import ./geometry { Point, polar }
import ./region { Region }
import ./row { Span }
import ./strip { Cover }
import ./viewpoint { Projection }

// No corner is farther than `reach` from `center`.
pub type Blot { pub readonly corners: List<Point>, center: Point, reach: F64 }

pub fn Blot.new(take corners: List<Point>) -> Blot {
  var center = Point {}, reach = 0.0
  for corner in corners { center += corner / F64(corners.size) }
  for corner in corners { reach = max(reach, (corner - center).length()) }
  Blot { corners, center, reach }
}

// What a round brush leaves as it goes straight from one point to another.
pub fn Blot.line(from: Point, to: Point, width: F64) -> Blot {
  sides = (width.sqrt() * 1.5).to_int_clamped(4, 16)
  heading = (to - from).angle()
  cap = List.filled_by(sides + 1, i => {
    polar(width / 2.0, heading + pi * (F64(i) / F64(sides) - 0.5))
  })

  Blot(cap.map(offset => to + offset) + cap.map(offset => from - offset))
}

// `axis` goes from the center to one end, and `sideways` to one side.
pub fn Blot.oval(center: Point, axis: Point, sideways: Point) -> Blot {
  sides = 32
  Blot(List.filled_by(sides, i => {
    on_circle = polar(1.0, tau * F64(i) / F64(sides))
    center + axis * on_circle.y + sideways * on_circle.x
  }))
}

// The parts of a face's rows that are in line with any of the blots, whether they're hidden or not.
pub fn covers_of(blots: [Blot], projection: Projection, row_count: Size) -> List<Cover> {
  rows_per_unit = projection.along.length() / projection.along.cross(projection.across).abs()
  var rows = List.filled(row_count, List<Span>())
  for blot in blots {
    (middle, reach) = (projection.to_face(blot.center).y, blot.reach * rows_per_unit)
    first = (middle - reach).floor().to_int_clamped(0, row_count)
    end = (middle + reach).ceil().to_int_clamped(0, row_count)
    if first == end { continue }

    region = Region.inside(blot.corners.map(corner => projection.to_face(corner))) else continue
    for y in first..end { add_span(edit rows[y], region.span(y)) }
  }

  var covers = List<Cover>()
  for y, spans in rows {
    for span in spans { covers.push(Cover { y, span }) }
  }

  covers
}

// One blot of a stroke usually overlaps the last, and joining them saves most of the work later.
fn add_span(edit spans: List<Span>, span: Span) {
  if span.is_empty() { return }
  if spans.last() is some(last) and span.from <= last.to and last.from <= span.to {
    spans[spans.size - 1] = Span { from: min(last.from, span.from), to: max(last.to, span.to) }
  } else {
    spans.push(span)
  }
}
