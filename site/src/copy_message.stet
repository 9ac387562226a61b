// A copy can cover the other picture's marks, or replace its name, and that's never done silently.
// The message says that Undo takes the copy back, so it goes early once that's no longer true.
import widgets/toasts
import ./rules/design { Design }
import ./rules/seat { Seat }

// The design just after the copy that the latest message is about.
var announced: Design? = none

pub fn on_copy(from: Seat, before: Design, after: Design) {
  message = message_for(from, before) else return
  @announced = after
  show(message)
}

// `undone` is the design that Undo is about to leave.
pub fn on_undo(undone: Design) {
  if @announced == undone { show.stop() }
}

pub fn on_history_lost() { show.stop() }

fn message_for(from: Seat, before: Design) -> Text? {
  to = from.other()
  if not before.has_marks(to) { return none }
  replaced = if before.has_name_in(from) and before.has_name_in(to) {
    ", and its name replaces the one there"
  } else {
    ""
  }

  "The copy is on top of the {to.name} picture’s marks{replaced}. Undo takes it back."
}

// Only a toast with a button can be taken down early, which is done by stopping this.
action show(message: Text) {
  restart if running

  _ = await toasts.show_with_button(message, "OK")
}
