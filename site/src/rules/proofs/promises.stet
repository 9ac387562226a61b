// Nothing calls these, but they aren't dead. Each is a promise in README.md that no one function
// can claim, since it spans several, and `stet prove` proves it for all of its arguments.
import ../design { Step, spot_after }
import ../gesture { Gesture }
import ../lettering { Stencil }
import ../mark { Mark, Place }
import ../seat { Seat }
import ../setup { Setup }
import ../sheet { Address, is_on_paper }
import ../work { Work }

// From the press to the release, along any path, a gesture leaves the other picture as it was.
pub fn gesture_keeps_other_picture(work: Work, mark: Mark, path: [Place]) -> ProofOnly<Bool> {
  claim result

  var gesture = Gesture(work, mark)
  for place in path { gesture.move_to(place) }
  done = gesture.finish()
  proof_only(done.sheet.value.keeps_picture_of(mark.seat.other(), work.sheet.value))
}

// The steps that `Design.clear` leaves put down none of the seat's ink, and lose none of the
// other's.
pub proof fn clearing_is_harmless(
  steps: [Frozen<Step>],
  seat: Seat,
  setup: Setup,
  name: Stencil,
  at: Address,
) {
  require is_on_paper(setup, at)

  spec was = spot_after(steps, setup, name, at)
  spec now = spot_after(steps.filter(step => step.value.seat() == seat.other()), setup, name, at)
  claim now.keeps_picture_of(seat.other(), was) and not now.has_ink_of(seat)

  if steps.size > 0 {
    clearing_is_harmless(steps[..steps.size - 1], seat, setup, name, at)
  }
}

// After any changes of the settings, going back to the earlier ones gives the earlier sheet.
pub fn going_back_restores_sheet(work: Work, setups: [Setup]) -> ProofOnly<Bool> {
  claim result

  var changed = work
  for setup in setups { changed = changed.with_setup(setup) }
  back = changed.with_setup(work.design.setup)
  proof_only(
    every at: Address {
      if is_on_paper(work.design.setup, at) {
        back.sheet.value.spot(at) == work.sheet.value.spot(at)
      }
    }
  )
}
