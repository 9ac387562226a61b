// The peacock that the page opens with: a name from the left, and feathers from the right.
import ./design { Backdrops, Design, Step }
import ./geometry { polar }
import ./mark { Brush, Mark, Place, place_of }
import ./seat { Seat }
import ./setup { Setup }

pub fn sample() -> Design {
  marks = [
    feathers(760.0, 9.0, Brush { ink: :emerald, scale: 6 }),
    feathers(570.0, 0.0, Brush { ink: :teal, scale: 4 }),
    feathers(400.0, 9.0, Brush { ink: :emerald, scale: 2 }),
    mark(:left, Brush { ink: :copper, scale: 1 }, arc(790.0)),
    mark(:left, Brush { ink: :copper, scale: 1 }, arc(375.0)),
    mark(:left, Brush { ink: :teal, scale: 3, repeats: true }, [at(835.0, 0.0)]),
    mark(:left, Brush { ink: :berry, scale: 2, repeats: true }, [at(835.0, 9.0)]),
    mark(:left, Brush { tool: :name, ink: :berry, scale: 8 }, [at(590.0, 0.0)]),
  ]

  Design {
    setup: Setup { seat_angle: 55, left_height: 25, right_height: 25, lean: 30 },
    backdrops: Backdrops { left: :blush, right: :midnight },
    steps: marks.map(each => Frozen.of(Step.mark(each))),
  }
}

fn feathers(distance: F64, degrees: F64, brush: Brush) -> Mark {
  stamp = Brush { ..brush, tool: :feather, repeats: true }
  mark(:right, stamp, [at(distance, degrees)])
}

fn mark(seat: Seat, brush: Brush, trail: [Place]) -> Mark {
  Mark { seat, brush: Brush { ..brush, own_faces_only: true }, trail }
}

fn arc(distance: F64) -> List<Place> { List.filled_by(91, i => at(distance, 2.0 * F64(i - 45))) }

fn at(distance: F64, degrees: F64) -> Place { place_of(polar(distance, degrees.to_radians())) }
