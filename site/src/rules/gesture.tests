import ./lettering { trace }
import ./mark { Brush, Tool }
import ./seat { Seat }
import ./setup { Setup }

// Few places, all over the fan, so that the marks run into each other.
type Column = Int where -3 <= it <= 3
type Height = Int where 1 <= it <= 4

data Stroke { seat: Seat, brush: Brush, from: (Column, Height), to: (Column, Height) }

fn place(cell: (Column, Height)) -> Place { (i16(cell.0 * 230), i16(cell.1 * 190)) }

fn name() -> Frozen<Stencil> { Frozen.of(trace(20, 7, 10.0, (_, _) => true)) }

fn blank() -> Work {
  Work(Design { setup: Setup { pleats: 8, seat_angle: 25 } }, name())
}

test "the sheet that gestures build up is the one that their saved design makes again" (
  strokes: [Stroke; 4],
) {
  set_time_limit(120s)
  var work = blank()
  for stroke in strokes {
    var gesture =
      Gesture(work, Mark { seat: stroke.seat, brush: stroke.brush, trail: [place(stroke.from)] })
    gesture.move_to((0, 500))
    gesture.move_to(place(stroke.to))
    work = gesture.finish()
  }

  expect work == Work(work.design, name())
}

test "placing the name again moves it, and leaves the other seat's" {
  var work = blank()
  for (seat, height) in [(Seat.left, 500), (Seat.right, 550), (Seat.left, 600)] {
    work =
      Gesture(work, Mark { seat, brush: Brush { tool: :name }, trail: [(0, i16(height))] }).finish()
  }

  expect work.design.steps.map(step => step.value.seat()) == [Seat.right, Seat.left]
}

test "a mark is idle beside the fan, and not on it, even where there's nothing to erase" (
  seat: Seat,
) {
  brush = Brush { tool: each(Tool.brush, Tool.eraser) }
  expect Gesture(blank(), Mark { seat, brush, trail: [(-900, 900), (-800, 950)] }).is_idle()
  expect not Gesture(blank(), Mark { seat, brush, trail: [(-900, 900), (0, 600)] }).is_idle()
}
