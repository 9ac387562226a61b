// Copying one seat's picture to the other.
import ./design { Step }
import ./ink { Ink }
import ./lettering { Stencil }
import ./mark { Mark }
import ./overlay { Overlay, ink_left_by }
import ./seat { Seat }
import ./setup { Setup }
import ./sheet { Address }

part proofs/copying

// The plain meaning of a copy: the ink that a seat's steps would leave on a bare spot, if they were
// made in the same order from the other seat.
pub spec fn copied_ink(
  steps: [Frozen<Step>],
  from: Seat,
  setup: Setup,
  name: Stencil,
  at: Address,
) -> Ink? {
  last = steps.last() else return none
  under = copied_ink(steps[..steps.size - 1], from, setup, name, at)
  if last.value.seat() != from { return under }
  match last.value {
    :mark(mark) => match mark.copied_to(from.other()).touch_at(setup, name, 0, at) {
      some(:paint(ink)) => ink
      some(_) => none
      none => under
    }
    :bring_forward(_) => under
    :overlay(overlay) =>
      on_top(ink_left_by(overlay.copied_to(from.other()).marks, setup, name, at), under)
  }
}

// The ink of the top overlay that has any for a spot.
pub spec fn top_ink(overlays: [Overlay], setup: Setup, name: Stencil, at: Address) -> Ink? {
  top = overlays.last() else return none
  on_top(
    ink_left_by(top.marks, setup, name, at),
    top_ink(overlays[..overlays.size - 1], setup, name, at),
  )
}

spec fn on_top(ink: Ink?, under: Ink?) -> Ink? {
  if ink is none { under } else { ink }
}

// A seat's marks as overlays for the other seat, from the bottom up. There's just one, unless the
// picture has copies in it already, whose erasers still have to keep to their own ink.
pub fn copies_of(steps: [Frozen<Step>], from: Seat) -> List<Overlay> {
  claim every overlay in result { overlay.seat == from.other() }
  claim every setup: Setup, name: Stencil, at: Address {
    top_ink(result, setup, name, at) == copied_ink(steps, from, setup, name, at)
  }

  seat = from.other()
  var overlays = List<Overlay>(), latest = List<Mark>()
  for i, step in steps {
    invariant overlays.all(overlay => overlay.seat == seat)
      and latest.all(mark => mark.seat == seat)
    invariant every setup: Setup, name: Stencil, at: Address {
      on_top(ink_left_by(latest, setup, name, at), top_ink(overlays, setup, name, at))
        == copied_ink(steps[..i], from, setup, name, at)
    }

    if step.value.seat() != from { continue }
    match step.value {
      :mark(mark) => {
        copied = mark.copied_to(seat)
        if mark.brush.tool == :eraser { erase_in_each(edit overlays, copied) }
        latest.push(copied)
      }
      :bring_forward(_) => continue
      :overlay(overlay) => {
        put_on_top(edit overlays, Overlay { seat, marks: replace(edit latest, []) })
        put_on_top(edit overlays, overlay.copied_to(seat))
      }
    }
  }

  put_on_top(edit overlays, Overlay { seat, marks: latest })
  overlays
}

fn erase_in_each(edit overlays: List<Overlay>, eraser: Mark) {
  require eraser.brush.tool == :eraser and overlays.all(overlay => overlay.seat == eraser.seat)
  claim overlays.all(overlay => overlay.seat == eraser.seat)
  claim every setup: Setup, name: Stencil, at: Address {
    top_ink(overlays, setup, name, at)
      == if eraser.touch_at(setup, name, 0, at) is none {
        top_ink(old overlays, setup, name, at)
      } else {
        none
      }
  }

  spec before = overlays
  overlays = overlays.map(overlay => Overlay { seat: eraser.seat, marks: overlay.marks + [eraser] })
  prove every setup: Setup, name: Stencil, at: Address {
    top_ink(overlays, setup, name, at)
      == if eraser.touch_at(setup, name, 0, at) is none {
        top_ink(before, setup, name, at)
      } else {
        none
      }
  } by {
    erasing_each_erases_all(before, overlays, eraser, setup, name, at)
  }
}

// An overlay hides an equal one completely. If those were kept, the design would more than double
// each time that it was copied there and back.
fn put_on_top(edit overlays: List<Overlay>, top: Overlay) {
  claim every overlay in overlays { overlay == top or (old overlays).has(overlay) }
  claim every setup: Setup, name: Stencil, at: Address {
    top_ink(overlays, setup, name, at)
      == on_top(ink_left_by(top.marks, setup, name, at), top_ink(old overlays, setup, name, at))
  }

  if top.marks.is_empty() { return }
  prove every setup: Setup, name: Stencil, at: Address {
    ink_left_by(top.marks, setup, name, at) is not none
      or top_ink(overlays.filter(overlay => overlay != top), setup, name, at)
        == top_ink(overlays, setup, name, at)
  } by {
    equal_overlays_are_hidden(overlays, top, setup, name, at)
  }

  overlays.retain(overlay => overlay != top)
  overlays.push(top)
}
