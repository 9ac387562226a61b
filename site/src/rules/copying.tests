import json
import ./design { Design }
import ./lettering { trace }
import ./mark { Brush, Place, Tool }
import ./row { row_length }
import ./sample { sample }
import ./sheet { Sheet }
import ./spot { Layer }
import ./work { Gesture, Work }

fn name() -> Frozen<Stencil> { Frozen.of(trace(20, 7, 10.0, (column, row) => column > row)) }

fn blank() -> Work {
  Work(
    Design {
      setup: Setup { pleats: 8, seat_angle: 35, left_height: 30, right_height: 10, lean: 20 },
    },
    name(),
  )
}

fn drawn(work: Work, seat: Seat, brush: Brush, trail: [Place]) -> Work {
  Gesture(work, Mark { seat, brush, trail }).finish()
}

// A seat's layer, on every fifth row.
fn layers_of(sheet: Sheet, seat: Seat) -> List<Layer> {
  var layers = List<Layer>()
  for strip in sheet.strips {
    for y in 0..strip.rows.size by 5 {
      for x in 0..row_length by 3 { layers.push(strip.at(x, y).layer(seat)) }
    }
  }

  layers
}

// A slow model, in which a picture is a tree with each copy whole inside it, and has no overlays.
type Drawing = mark(Mark) | pasted(List<Drawing>)

fn moved(picture: [Drawing], seat: Seat) -> List<Drawing> {
  picture.map(drawing => match drawing {
    :mark(mark) => Drawing.mark(Mark { ..mark, seat, first_seat: mark.first_seat else mark.seat })
    :pasted(inner) => Drawing.pasted(moved(inner, seat))
  })
}

fn without(picture: [Drawing], gone: [Mark]) -> List<Drawing> {
  picture.filter_map(drawing => match drawing {
    :mark(mark) => if gone.has(mark) { none } else { some(drawing) }
    :pasted(inner) => some(Drawing.pasted(without(inner, gone)))
  })
}

// Each mark that has ink, with the erasers that come after it and can reach it.
fn inked_in(picture: [Drawing]) -> List<(Mark, List<Mark>)> {
  var found = List<(Mark, List<Mark>)>()
  for drawing in picture {
    match drawing {
      :mark(mark) if mark.brush.tool == :eraser => for edit earlier in found {
        earlier.1.push(mark)
      }
      :mark(mark) => found.push((mark, []))
      :pasted(inner) => found.append(inked_in(inner))
    }
  }

  found
}

fn names_in(picture: [Drawing]) -> List<Mark> {
  inked_in(picture).map(found => found.0).filter(mark => mark.brush.tool == :name)
}

fn spots_left(mark: Mark, erasers: [Mark], bare: Sheet) -> Int {
  var alone = bare
  for each in [mark] + erasers { each.draw_on(edit alone, name().value) }
  alone.strips.sum(strip => strip.count(spot => spot.has_ink_of(mark.seat)))
}

// The marks that an eraser, which is the picture's last mark, went over and left nothing of.
fn rubbed_out(picture: [Drawing], eraser: Mark, bare: Sheet) -> List<Mark> {
  inked = inked_in(picture)
  left =
    inked.filter(((mark, erasers)) => spots_left(mark, erasers, bare) > 0).map(found => found.0)
  inked.map(found => found.0).filter(mark => {
    not left.has(mark) and spots_left(mark, [eraser], bare) < spots_left(mark, [], bare)
  })
}

fn model_layers(picture: [Drawing], seat: Seat, bare: Sheet) -> List<Layer> {
  var layers = layers_of(bare, seat)
  for drawing in picture {
    (top, is_eraser) = match drawing {
      :mark(mark) => {
        var alone = bare, inked = mark
        if mark.brush.tool == :eraser {
          inked.brush = Brush { ..mark.brush, tool: :brush, own_faces_only: false }
        }

        inked.draw_on(edit alone, name().value)
        (layers_of(alone, seat), mark.brush.tool == :eraser)
      }
      :pasted(inner) => (model_layers(inner, seat, bare), false)
    }

    for i, layer in top {
      if layer is :inked(_) {
        layers[i] = if is_eraser { :bare } else { layer }
      }
    }
  }

  layers
}

type Deed = draw(Mark) | copy_from(Seat) | bring_forward(Seat)

fn check_against_model(deeds: [Deed]) {
  var work = blank(), pictures: List<List<Drawing>> = [[], []]
  bare = blank().sheet.value
  for deed in deeds {
    match deed {
      :draw(mark) => {
        work = Gesture(work, mark).finish()
        edit picture = pictures[Int(mark.seat)]
        if mark.brush.tool == :name { picture = without(picture, names_in(picture)) }
        picture.push(:mark(mark))
        if mark.brush.tool == :eraser {
          picture = without(picture, rubbed_out(picture, mark, bare))
        }
      }
      :copy_from(seat) => {
        work = work.with_copy(seat)
        copied = moved(pictures[Int(seat)], seat.other())
        edit picture = pictures[Int(seat.other())]
        if not names_in(copied).is_empty() { picture = without(picture, names_in(picture)) }
        picture.push(:pasted(copied))
      }
      :bring_forward(seat) => work = work.with_step(:bring_forward(seat))
    }
  }

  expect work == Work(work.design, name())

  // From a new angle, a mark that was only covered by erasing could show again.
  elsewhere = Setup { pleats: 8, seat_angle: 60, right_height: 45 }
  for (sheet, paper) in [
    (work.sheet.value, bare),
    (work.with_setup(elsewhere).sheet.value, Sheet(elsewhere)),
  ] {
    for seat in Seat.all {
      is_right = layers_of(sheet, seat) == model_layers(pictures[Int(seat)], seat, paper)
      expect is_right
    }
  }

  for seat in Seat.all {
    expect inked_marks(work.design, seat) == Set.of(inked_in(pictures[Int(seat)]).map(it => it.0))
  }
}

fn inked_marks(design: Design, seat: Seat) -> Set<Mark> {
  marks = design.steps.flat_map(step => match step.value {
    :mark(mark) => [mark][..].list()
    :bring_forward(_) => List<Mark>()
    :overlay(overlay) => overlay.films.flat_map(film => film.marks)
  })

  Set.of(marks.filter(mark => mark.seat == seat and mark.brush.tool != :eraser))
}

// Every stroke ends at the top of the fan, so that they all run into each other.
type Column = Int where -3 <= it <= 3
type Move = draw(Brush, Column) | draw_and_copy(Brush, Column) | copy_only | bring_forward

test "any drawing and copying leaves each picture as the model does, and as a reload would" (
  moves: [(Seat, Move); 6],
) {
  set_time_limit(180s)
  var deeds = List<Deed>()
  for (seat, move) in moves {
    if move is :draw(brush, column) | :draw_and_copy(brush, column) {
      deeds.push(:draw(Mark { seat, brush, trail: [(i16(column * 230), 300), (0, 600)] }))
    }

    if move is :draw_and_copy(_, _) | :copy_only { deeds.push(:copy_from(seat)) }
    if move == :bring_forward { deeds.push(:bring_forward(seat)) }
  }

  check_against_model(deeds)
}

// Each half takes off half of the dot, and a scrub takes off everything near the top of the fan.
type Touchup = dot | feather | name | off_paper | upper_half | lower_half | scrub | copying

fn deed_of(touchup: Touchup, seat: Seat) -> Deed {
  eraser = Brush { tool: :eraser, scale: 10 }
  (brush, trail): (Brush, List<Place>) = match touchup {
    :dot => (Brush { ink: :teal, scale: 6 }, [(0, 600)])
    :feather => (Brush { tool: :feather, scale: 1 }, [(0, 500)])
    :name => (Brush { tool: :name, ink: :berry, scale: 1 }, [(0, 640)])
    :off_paper => (Brush {}, [(0, 2000)])
    :upper_half => (eraser, [(-400, 665), (400, 665)])
    :lower_half => (eraser, [(-400, 535), (400, 535)])
    :scrub => (eraser, [(-120, 900), (-120, 0), (0, 0), (0, 900), (120, 900), (120, 0)])
    :copying => return :copy_from(seat)
  }

  :draw(Mark { seat, brush, trail })
}

test "erasing drops just the marks that it leaves nothing of, from any drawing and copying" (
  touchups: [(Seat, Touchup); 10],
) {
  set_time_limit(180s)
  start = [Touchup.dot, :name, :copying].map(touchup => deed_of(touchup, :left))
  check_against_model(start + touchups.map(((seat, touchup)) => deed_of(touchup, seat)))
}

test "a copy into a blank picture is just what drawing each mark again there gives" (from: Seat) {
  set_time_limit(120s)
  var original = blank()
  marks: List<(Brush, List<Place>)> = [
    (Brush { tool: :feather, ink: :emerald, repeats: true }, [(100, 700)]),
    (Brush { tool: :name, ink: :berry, scale: 6 }, [(0, 560)]),
    (Brush { tool: :eraser, scale: 7 }, [(-80, 900), (-80, 300)]),
    (Brush { ink: :sky, scale: 2, own_faces_only: true }, [(-800, 250), (0, 650), (800, 250)]),
  ]

  for (brush, trail) in marks { original = drawn(original, from, brush, trail) }
  var twice = original
  for (brush, trail) in marks { twice = drawn(twice, from.other(), brush, trail) }
  copied = original.with_copy(from)
  for seat in Seat.all {
    is_same = layers_of(copied.sheet.value, seat) == layers_of(twice.sheet.value, seat)
    expect is_same
  }
}

test "erasing that was copied keeps to its own ink when it's copied again" {
  var work = drawn(blank(), :right, Brush { ink: :teal }, [(-300, 600), (300, 600)])
  work = drawn(work, :left, Brush { tool: :eraser, scale: 10 }, [(0, 600)]).with_copy(:left)
  var design = copy work.design
  design.clear(:left)
  line = drawn(blank(), :left, Brush { ink: :teal }, [(-300, 600), (300, 600)])
  is_whole = layers_of(work.with_design(design).with_copy(:right).sheet.value, :left)
    == layers_of(line.sheet.value, :left)
  expect is_whole
}

fn mark_count(design: Design) -> Int {
  design.steps.sum(step => if step.value is :overlay(overlay) {
    overlay.films.sum(film => film.marks.size)
  } else {
    1
  })
}

test "copying there and back many times adds no more each time than it did at first" {
  set_time_limit(120s)
  var work = blank().with_design(Design { ..sample(), setup: blank().design.setup })
  for _ in 0..6 {
    for seat in Seat.all {
      before = mark_count(work.design)
      work = work.with_copy(seat)
      expect mark_count(work.design) - before <= 2 * sample().steps.size
    }
  }
}

// This leaves out the sheets, so that it can go on for many rounds.
test "whatever is drawn or erased between copies, a copy is in proportion to the marks made" (
  rounds: [(Brush, Bool); 24],
) {
  var design = sample(), made = json.encode(design).size
  for i, (brush, copies_twice) in rounds {
    seat = Seat.all[i % 2]
    mark = Mark { seat, brush, trail: [(i16(10 * i), 600)] }
    if brush.tool == :name { design.remove_name(seat) }
    design.steps.push(Frozen.of(:mark(mark)))
    made += json.encode(mark).size

    for from in if copies_twice { [seat, seat.other()][..] } else { [seat][..] } {
      if design.has_name_in(from) { design.remove_name(from.other()) }
      copied = copy_of(design.steps, from)
      expect json.encode(copied).size <= 4 * made
      design.steps.push(Frozen.of(:overlay(copied)))
    }
  }
}
