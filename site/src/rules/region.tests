fn points(pairs: [(F64, F64)]) -> List<Point> { pairs.map(((x, y)) => Point { x, y }) }

test "a polygon has the spots whose middles are inside it, whichever way round it goes" {
  triangle = points([(10.2, 0.0), (30.2, 0.0), (10.2, 10.0)])
  for corners in [triangle, triangle.reversed()] {
    region = Region.inside(corners) else panic("the triangle has an area")
    expect region.span(0) == Span { from: 10, to: 29 }
    expect region.span(9) == Span { from: 10, to: 11 }
    expect region.span(10).is_empty() and region.span(-1).is_empty()
  }
}

test "a polygon that's seen edge on has no inside" {
  expect Region.inside(points([(0.0, 0.0), (5.0, 5.0), (9.0, 9.0)])) is none
  expect Region.inside([]) is none
}
