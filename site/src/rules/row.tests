import ./seat { Seat }
import ./spot { Layer }

type Position = Int where -5 <= it <= 925

test "a row matches a plain list of spots" (steps: List<(Position, Position, Seat, Layer)>) {
  var row = Row(), plain = List.filled(920, unseen)
  for (from, to, seat, layer) in steps {
    row = row.changed(Span { from, to }, spot => spot.with_layer(seat, layer))
    for x in max(from, 0)..min(to, 920) { plain[x] = plain[x].with_layer(seat, layer) }
  }

  expect row.runs.flat_map(run => List.filled(run.to - run.from, run.spot)) == plain
}

test "spots that are alike share a run" {
  bare = Spot { left: :bare, right: :bare }
  row = Row()
    .changed(Span { from: 10, to: 20 }, _ => bare)
    .changed(Span { from: 20, to: 30 }, _ => bare)
  expect row.runs.map(run => (run.from, run.to)) == [(0, 10), (10, 30), (30, 920)]
}
