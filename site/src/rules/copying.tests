import json
import ./design { Design }
import ./gesture { Gesture }
import ./mark { Brush, Mark, Place }
import ./sample { sample }
import ./slow_model { Deed, blank_work, check_against_model, layers_of }
import ./work { Work }

fn drawn(work: Work, seat: Seat, brush: Brush, trail: [Place]) -> Work {
  Gesture(work, Mark { seat, brush, trail }).finish()
}

// Every stroke ends at the top of the fan, so that they all run into each other.
type Column = Int where -3 <= it <= 3
type Move = draw(Brush, Column) | draw_and_copy(Brush, Column) | copy_only | bring_forward

test "any drawing and copying leaves each picture as the model does, and as a reload would" (
  moves: [(Seat, Move); 6],
) {
  set_time_limit(180s)
  var deeds = List<Deed>()
  for (seat, move) in moves {
    if move is :draw(brush, column) | :draw_and_copy(brush, column) {
      deeds.push(:draw(Mark { seat, brush, trail: [(i16(column * 230), 300), (0, 600)] }))
    }

    if move is :draw_and_copy(_, _) | :copy_only { deeds.push(:copy_from(seat)) }
    if move == :bring_forward { deeds.push(:bring_forward(seat)) }
  }

  check_against_model(deeds)
}

test "a copy into a blank picture is just what drawing each mark again there gives" (from: Seat) {
  set_time_limit(120s)
  var original = blank_work()
  marks: List<(Brush, List<Place>)> = [
    (Brush { tool: :feather, ink: :emerald, repeats: true }, [(100, 700)]),
    (Brush { tool: :name, ink: :berry, scale: 6 }, [(0, 560)]),
    (Brush { tool: :eraser, scale: 7 }, [(-80, 900), (-80, 300)]),
    (Brush { ink: :sky, scale: 2, own_faces_only: true }, [(-800, 250), (0, 650), (800, 250)]),
  ]

  for (brush, trail) in marks { original = drawn(original, from, brush, trail) }
  var twice = original
  for (brush, trail) in marks { twice = drawn(twice, from.other(), brush, trail) }
  copied = original.with_copy(from)
  for seat in Seat.all {
    is_same = layers_of(copied.sheet.value, seat) == layers_of(twice.sheet.value, seat)
    expect is_same
  }
}

test "erasing that was copied keeps to its own ink when it's copied again" {
  var work = drawn(blank_work(), :right, Brush { ink: :teal }, [(-300, 600), (300, 600)])
  work = drawn(work, :left, Brush { tool: :eraser, scale: 10 }, [(0, 600)]).with_copy(:left)
  var design = copy work.design
  design.clear(:left)
  line = drawn(blank_work(), :left, Brush { ink: :teal }, [(-300, 600), (300, 600)])
  is_whole = layers_of(work.with_design(design).with_copy(:right).sheet.value, :left)
    == layers_of(line.sheet.value, :left)
  expect is_whole
}

fn mark_count(design: Design) -> Int {
  design.steps.sum(step => if step.value is :overlay(overlay) {
    overlay.films.sum(film => film.marks.size)
  } else {
    1
  })
}

test "copying there and back many times adds no more each time than it did at first" {
  set_time_limit(120s)
  var work = blank_work().with_design(Design { ..sample(), setup: blank_work().design.setup })
  for _ in 0..6 {
    for seat in Seat.all {
      before = mark_count(work.design)
      work = work.with_copy(seat)
      expect mark_count(work.design) - before <= 2 * sample().steps.size
    }
  }
}

// This leaves out the sheets, so that it can go on for many rounds.
test "whatever is drawn or erased between copies, a copy is in proportion to the marks made" (
  rounds: [(Brush, Bool); 24],
) {
  var design = sample(), made = json.encode(design).size
  for i, (brush, copies_twice) in rounds {
    seat = Seat.all[i % 2]
    mark = Mark { seat, brush, trail: [(i16(10 * i), 600)] }
    if brush.tool == :name { design.remove(seat, :names) }
    design.steps.push(Frozen.of(:mark(mark)))
    made += json.encode(mark).size

    for from in if copies_twice { [seat, seat.other()][..] } else { [seat][..] } {
      if design.has_name_in(from) { design.remove(from.other(), :names) }
      copied = copy_of(design.steps, from)
      expect json.encode(copied).size <= 4 * made
      design.steps.push(Frozen.of(:overlay(copied)))
    }
  }
}
