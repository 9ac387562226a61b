// A slow model of drawing, erasing and copying, for copying.tests and rubbing.tests.
import ./design { Design }
import ./gesture { Gesture }
import ./lettering { Stencil, trace }
import ./mark { Brush, Mark }
import ./row { row_length }
import ./seat { Seat }
import ./setup { Setup }
import ./sheet { Sheet }
import ./spot { Layer }
import ./work { Work }

pub fn sloping_name() -> Frozen<Stencil> {
  Frozen.of(trace(20, 7, 10.0, (column, row) => column > row))
}

pub fn blank_work() -> Work {
  Work(
    Design {
      setup: Setup { pleats: 8, seat_angle: 35, left_height: 30, right_height: 10, lean: 20 },
    },
    sloping_name(),
  )
}

// A seat's layer, on every fifth row.
pub fn layers_of(sheet: Sheet, seat: Seat) -> List<Layer> {
  var layers = List<Layer>()
  for strip in sheet.strips {
    for y in 0..strip.rows.size by 5 {
      for x in 0..row_length by 3 { layers.push(strip.at(x, y).layer(seat)) }
    }
  }

  layers
}

// Here a picture is a tree with each copy whole inside it, and has no overlays.
type Drawing = mark(Mark) | pasted(List<Drawing>)

fn moved(picture: [Drawing], seat: Seat) -> List<Drawing> {
  picture.map(drawing => match drawing {
    :mark(mark) => Drawing.mark(Mark { ..mark, seat, first_seat: mark.first_seat else mark.seat })
    :pasted(inner) => Drawing.pasted(moved(inner, seat))
  })
}

fn without(picture: [Drawing], gone: [Mark]) -> List<Drawing> {
  picture.filter_map(drawing => match drawing {
    :mark(mark) => if gone.has(mark) { none } else { some(drawing) }
    :pasted(inner) => some(Drawing.pasted(without(inner, gone)))
  })
}

// Each mark that has ink, with the erasers that come after it and can reach it.
fn inked_in(picture: [Drawing]) -> List<(Mark, List<Mark>)> {
  var found = List<(Mark, List<Mark>)>()
  for drawing in picture {
    match drawing {
      :mark(mark) if mark.brush.tool == :eraser => for edit earlier in found {
        earlier.1.push(mark)
      }
      :mark(mark) => found.push((mark, []))
      :pasted(inner) => found.append(inked_in(inner))
    }
  }

  found
}

fn names_in(picture: [Drawing]) -> List<Mark> {
  inked_in(picture).map(found => found.0).filter(mark => mark.brush.tool == :name)
}

fn spots_left(mark: Mark, erasers: [Mark], bare: Sheet) -> Int {
  var alone = bare
  for each in [mark] + erasers { each.draw_on(edit alone, sloping_name().value) }
  alone.strips.sum(strip => strip.count(spot => spot.has_ink_of(mark.seat)))
}

// The marks that an eraser, which is the picture's last mark, went over and left nothing of.
fn rubbed_out(picture: [Drawing], eraser: Mark, bare: Sheet) -> List<Mark> {
  inked = inked_in(picture)
  left =
    inked.filter(((mark, erasers)) => spots_left(mark, erasers, bare) > 0).map(found => found.0)
  inked.map(found => found.0).filter(mark => {
    not left.has(mark) and spots_left(mark, [eraser], bare) < spots_left(mark, [], bare)
  })
}

fn model_layers(picture: [Drawing], seat: Seat, bare: Sheet) -> List<Layer> {
  var layers = layers_of(bare, seat)
  for drawing in picture {
    (top, is_eraser) = match drawing {
      :mark(mark) => {
        var alone = bare, inked = mark
        if mark.brush.tool == :eraser {
          inked.brush = Brush { ..mark.brush, tool: :brush, own_faces_only: false }
        }

        inked.draw_on(edit alone, sloping_name().value)
        (layers_of(alone, seat), mark.brush.tool == :eraser)
      }
      :pasted(inner) => (model_layers(inner, seat, bare), false)
    }

    for i, layer in top {
      if layer is :inked(_) {
        layers[i] = if is_eraser { :bare } else { layer }
      }
    }
  }

  layers
}

pub type Deed = draw(Mark) | copy_from(Seat) | bring_forward(Seat)

pub fn check_against_model(deeds: [Deed]) {
  var work = blank_work(), pictures: List<List<Drawing>> = [[], []]
  bare = blank_work().sheet.value
  for deed in deeds {
    match deed {
      :draw(mark) => {
        work = Gesture(work, mark).finish()
        edit picture = pictures[Int(mark.seat)]
        if mark.brush.tool == :name { picture = without(picture, names_in(picture)) }
        picture.push(:mark(mark))
        if mark.brush.tool == :eraser {
          picture = without(picture, rubbed_out(picture, mark, bare))
        }
      }
      :copy_from(seat) => {
        work = work.with_copy(seat)
        copied = moved(pictures[Int(seat)], seat.other())
        edit picture = pictures[Int(seat.other())]
        if not names_in(copied).is_empty() { picture = without(picture, names_in(picture)) }
        picture.push(:pasted(copied))
      }
      :bring_forward(seat) => work = work.with_step(:bring_forward(seat))
    }
  }

  expect work == Work(work.design, sloping_name())

  // From a new angle, a mark that was only covered by erasing could show again.
  elsewhere = Setup { pleats: 8, seat_angle: 60, right_height: 45 }
  for (sheet, paper) in [
    (work.sheet.value, bare),
    (work.with_setup(elsewhere).sheet.value, Sheet(elsewhere)),
  ] {
    for seat in Seat.all {
      is_right = layers_of(sheet, seat) == model_layers(pictures[Int(seat)], seat, paper)
      expect is_right
    }
  }

  for seat in Seat.all {
    expect inked_marks(work.design, seat) == Set.of(inked_in(pictures[Int(seat)]).map(it => it.0))
  }
}

fn inked_marks(design: Design, seat: Seat) -> Set<Mark> {
  marks = design.steps.flat_map(step => match step.value {
    :mark(mark) => [mark][..].list()
    :bring_forward(_) => List<Mark>()
    :overlay(overlay) => overlay.films.flat_map(film => film.marks)
  })

  Set.of(marks.filter(mark => mark.seat == seat and mark.brush.tool != :eraser))
}
