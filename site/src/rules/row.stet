// A line of spots, kept as runs of equal ones, since most of a row is alike.
import ./spot { Spot, unseen }

// Every row is as long as the fan's radius, and has one spot for each tenth of a millimeter.
pub const row_length = 920

// The positions from `from` up to `to`, which isn't included.
pub data Span { from: Int, to: Int }

pub fn Span.has(self, x: Int) -> Bool { @from <= x < @to }
pub fn Span.is_empty(self) -> Bool { @to <= @from }

pub data Run { from: Int, to: Int, spot: Spot }

pub type Row { pub readonly runs: List<Run> }
  claim end_of(@runs) == row_length and is_unbroken(@runs)

pub fn Row.new() -> Row {
  claim every x in 0..row_length { result.at(x) == unseen }

  Row { runs: [Run { from: 0, to: row_length, spot: unseen }] }
}

pub fn Row.at(self, x: Int) -> Spot { spot_in(@runs, x) }

pub fn Row.has_any(self, is_wanted: pure fn(Spot) -> Bool) -> Bool {
  claim result == any x in 0..row_length { is_wanted(@at(x)) }

  prove every run in @runs { 0 <= run.from < row_length and @at(run.from) == run.spot }
  @runs.any(run => is_wanted(run.spot))
}

pub fn Row.has_any_in(self, span: Span, is_wanted: pure fn(Spot) -> Bool) -> Bool {
  claim result == any x in 0..row_length { span.has(x) and is_wanted(@at(x)) }

  prove every run in @runs {
    x = max(run.from, span.from)
    x >= run.to or (0 <= x < row_length and @at(x) == run.spot)
  }

  @runs.any(run => max(run.from, span.from) < min(run.to, span.to) and is_wanted(run.spot))
}

pub fn Row.count(self, is_included: pure fn(Spot) -> Bool) -> Int {
  claim result == range_list(0, row_length).count(x => is_included(@at(x)))

  var total = 0
  for i, run in @runs {
    invariant total == range_list(0, end_of(@runs[..i])).count(x => is_included(@at(x)))

    prove every x in run.from..run.to { @at(x) == run.spot }
    proof range_list_join(0, run.from, run.to)
    if is_included(run.spot) { total += run.to - run.from }
  }

  total
}

// The row with `change` made to each spot in the span.
pub fn Row.changed(self, span: Span, change: pure fn(Spot) -> Spot) -> Row {
  claim every x in 0..row_length {
    result.at(x) == if span.has(x) { change(@at(x)) } else { @at(x) }
  }

  var runs = List<Run>()
  for i, run in @runs {
    invariant end_of(runs) == end_of(@runs[..i]) and is_unbroken(runs)
    invariant every x in 0..end_of(runs) {
      spot_in(runs, x) == if span.has(x) { change(@at(x)) } else { @at(x) }
    }

    prove every x in run.from..run.to { @at(x) == run.spot }
    extend(edit runs, min(run.to, span.from), run.spot)
    if end_of(runs) < min(run.to, span.to) {
      extend(edit runs, min(run.to, span.to), change(run.spot))
    }

    extend(edit runs, run.to, run.spot)
  }

  Row { runs }
}

// The row with each spot changed by the one that's at the same place in another row.
pub fn Row.combined(self, other: Row, change: pure fn(Spot, Spot) -> Spot) -> Row {
  claim every x in 0..row_length { result.at(x) == change(@at(x), other.at(x)) }

  var row = self
  for i, run in other.runs {
    invariant every x in 0..row_length {
      row.at(x) == if x < end_of(other.runs[..i]) { change(@at(x), other.at(x)) } else { @at(x) }
    }

    row = row.changed(Span { from: run.from, to: run.to }, spot => change(spot, run.spot))
  }

  row
}

// Adds copies of a spot until the runs reach `to`.
fn extend(edit runs: List<Run>, to: Int, spot: Spot) {
  proved require is_unbroken(runs)
  claim is_unbroken(runs) and end_of(runs) == max(end_of(old runs), to)
  claim every x in 0..end_of(runs) {
    spot_in(runs, x) == if x < end_of(old runs) { spot_in(old runs, x) } else { spot }
  }

  from = end_of(runs)
  if to <= from { return }
  if runs.size > 0 and runs[runs.size - 1].spot == spot {
    runs[runs.size - 1].to = to
  } else {
    runs.push(Run { from, to, spot })
  }
}

fn end_of(runs: [Run]) -> Int { runs.last()?.to else 0 }

fn spot_in(runs: [Run], x: Int) -> Spot { runs.first_where(run => x < run.to)?.spot else unseen }

// Each run starts where the one before it ends.
spec fn is_unbroken(runs: [Run]) -> Bool {
  (every i, run in runs { 0 <= run.from < run.to and run.from == end_of(runs[..i]) })
    and (every later in 0..runs.size {
      every i in 0..later { runs[i].to <= runs[later].from }
    })
}
