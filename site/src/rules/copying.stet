// Copying one seat's picture to the other.
import ./design { Step }
import ./ink { Ink }
import ./lettering { Stencil }
import ./mark { Mark }
import ./overlay { Overlay, ink_left_by }
import ./seat { Seat }
import ./setup { Setup }
import ./sheet { Address }

// The plain meaning of a copy: the ink that a seat's steps would leave on a bare spot, if they were
// made in the same order from the other seat.
pub spec fn copied_ink(
  steps: [Frozen<Step>],
  from: Seat,
  setup: Setup,
  name: Stencil,
  at: Address,
) -> Ink? {
  last = steps.last() else return none
  under = copied_ink(steps[..steps.size - 1], from, setup, name, at)
  if last.value.seat() != from { return under }
  match last.value {
    :mark(mark) => match mark.copied_to(from.other()).touch_at(setup, name, 0, at) {
      some(:paint(ink)) => ink
      some(_) => none
      none => under
    }
    :bring_forward(_) => under
    :overlay(overlay) => {
      marks = overlay.marks.map(mark => mark.copied_to(from.other()))
      if ink_left_by(marks, setup, name, at) is some(ink) { ink } else { under }
    }
  }
}

// The ink of the top overlay that has any for a spot.
pub spec fn top_ink(overlays: [Overlay], setup: Setup, name: Stencil, at: Address) -> Ink? {
  top = overlays.last() else return none
  if ink_left_by(top.marks, setup, name, at) is some(ink) { return ink }
  top_ink(overlays[..overlays.size - 1], setup, name, at)
}

// A seat's marks as overlays for the other seat, from the bottom up. There's just one, unless the
// picture has copies in it already, whose erasers still have to keep to their own ink.
pub fn copies_of(steps: [Frozen<Step>], from: Seat) -> List<Overlay> {
  claim every overlay in result { overlay.seat == from.other() }
  claim every setup: Setup, name: Stencil, at: Address {
    top_ink(result, setup, name, at) == copied_ink(steps, from, setup, name, at)
  }

  seat = from.other()
  var overlays = List<Overlay>(), latest = List<Mark>()
  for step in steps {
    if step.value.seat() != from { continue }
    match step.value {
      :mark(mark) => {
        copied = mark.copied_to(seat)
        if mark.brush.tool == :eraser {
          overlays = overlays.map(overlay => Overlay { seat, marks: overlay.marks + [copied] })
        }

        latest.push(copied)
      }
      :bring_forward(_) => continue
      :overlay(overlay) => {
        put_on_top(edit overlays, Overlay { seat, marks: replace(edit latest, []) })
        put_on_top(edit overlays, Overlay {
          seat,
          marks: overlay.marks.map(mark => mark.copied_to(seat)),
        })
      }
    }
  }

  put_on_top(edit overlays, Overlay { seat, marks: latest })
  overlays
}

// An overlay hides an equal one completely. If those were kept, the design would more than double
// each time that it was copied there and back.
fn put_on_top(edit overlays: List<Overlay>, take top: Overlay) {
  if top.marks.is_empty() { return }
  overlays.retain(overlay => overlay != top)
  overlays.push(top)
}
