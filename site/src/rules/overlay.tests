import ./mark { Brush }

const line = Mark { seat: :right, brush: Brush { ink: :teal }, trail: [(-700, 300), (700, 700)] }
const crossing = Mark { seat: :right, brush: Brush { ink: :berry }, trail: [(0, 900), (0, 0)] }
const rubbing = Mark { ..crossing, brush: Brush { tool: :eraser, scale: 8 } }

fn sheet_with(marks: [Mark]) -> Sheet {
  var sheet = Sheet(Setup { pleats: 8, seat_angle: 25 })
  for mark in marks { mark.draw_on(edit sheet, Stencil {}) }
  sheet
}

fn overlaid(under: [Mark], marks: [Mark]) -> Sheet {
  var sheet = sheet_with(under)
  Overlay { seat: :right, films: [Film { marks }] }.draw_on(edit sheet, Stencil {})
  sheet
}

test "an overlay's ink goes over its own seat's, and under the other's, as a stroke does" {
  under = Mark { ..line, seat: each(Seat.left, Seat.right) }
  expect overlaid([under], [crossing]) == sheet_with([under, crossing])
  expect overlaid([under], [crossing]).covered(:right).faces.is_empty() == (under.seat == :right)
}

test "an overlay's eraser takes off the overlay's ink, and none that was there before" {
  expect sheet_with([line, crossing, rubbing]) != sheet_with([line])
  expect overlaid([line], [crossing, rubbing]) == sheet_with([line])
}
