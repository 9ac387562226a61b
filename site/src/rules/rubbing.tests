import ./gesture { Gesture }
import ./mark { Brush, Place }
import ./slow_model { Deed, check_against_model }
import ./work { Work }

const dot = Mark { seat: :left, brush: Brush { ink: :teal, scale: 6 }, trail: [(0, 600)] }
const dab = Mark { ..dot, brush: Brush { tool: :eraser, scale: 10 } }
const upper_half = Mark { ..dab, trail: [(-400, 665), (400, 665)] }
const lower_half = Mark { ..dab, trail: [(-400, 535), (400, 535)] }

fn steps_for(marks: [Mark]) -> List<Frozen<Step>> { marks.map(mark => Frozen.of(Step.mark(mark))) }

// What's left of a saved design once some more marks are made on it.
fn after(saved: [Mark], made: [Mark]) -> List<Frozen<Step>> {
  var work = Work(Design { steps: steps_for(saved) }, Frozen.of(Stencil {}))
  for mark in made { work = Gesture(work, mark).finish() }
  work.design.steps
}

test "a mark goes with the stroke that takes the last of its ink, and the other seat's stays" {
  other = Mark { ..dot, seat: :right }
  expect after([dot, other], [upper_half]) == steps_for([dot, other, upper_half])
  expect after([dot, other], [upper_half, lower_half]) == steps_for([other, upper_half, lower_half])
}

test "ink that's only covered is still left, and ink that's drawn over a gap doesn't count" {
  cover = Mark { ..dot, brush: Brush { ink: :teal, scale: 10 } }
  expect after([dot, cover], [upper_half]) == steps_for([dot, cover, upper_half])
  expect after([dot], [upper_half, cover, lower_half]) == steps_for([upper_half, cover, lower_half])
}

test "a mark that an earlier version left under erasing stays until the Eraser goes over it" {
  elsewhere = Mark { ..dab, trail: [(400, 400)] }
  expect after([dot, dab], [elsewhere]) == steps_for([dot, dab, elsewhere])
  expect after([dot, dab], [upper_half]) == steps_for([dab, upper_half])
}

// Each half takes off half of the dot, and a scrub takes off everything near the top of the fan.
type Touchup = dot | feather | name | off_paper | upper_half | lower_half | scrub | copying

fn deed_of(touchup: Touchup, seat: Seat) -> Deed {
  eraser = Brush { tool: :eraser, scale: 10 }
  (brush, trail): (Brush, List<Place>) = match touchup {
    :dot => (Brush { ink: :teal, scale: 6 }, [(0, 600)])
    :feather => (Brush { tool: :feather, scale: 1 }, [(0, 500)])
    :name => (Brush { tool: :name, ink: :berry, scale: 1 }, [(0, 640)])
    :off_paper => (Brush {}, [(0, 2000)])
    :upper_half => (eraser, [(-400, 665), (400, 665)])
    :lower_half => (eraser, [(-400, 535), (400, 535)])
    :scrub => (eraser, [(-120, 900), (-120, 0), (0, 0), (0, 900), (120, 900), (120, 0)])
    :copying => return :copy_from(seat)
  }

  :draw(Mark { seat, brush, trail })
}

test "erasing drops just the marks that it leaves nothing of, from any drawing and copying" (
  touchups: [(Seat, Touchup); 10],
) {
  set_time_limit(180s)
  start = [Touchup.dot, :name, :copying].map(touchup => deed_of(touchup, :left))
  check_against_model(start + touchups.map(((seat, touchup)) => deed_of(touchup, seat)))
}
