// The design that's being worked on, and every way to change it.
import extra/undo
import widgets/toasts
import ./copy_message
import ./draw/stencils { stencil_of }
import ./guests
import ./rules/design { Design }
import ./rules/gesture { Gesture }
import ./rules/ink { Ink }
import ./rules/mark { Mark, Place }
import ./rules/seat { Seat }
import ./rules/setup { Setup }
import ./rules/work { Work }
import ./saving { saved_design }

// Each step of the history keeps its sheet, so that Undo needn't carry the design again. A sheet
// can take a few megabytes.
const undo_steps = 50

live saved = saved_design(on.outside_change: reopen())

var name = Frozen.of(stencil_of(guests.shown))
var work = Work(@saved.value, @name)
var history = undo.History<Work>.new(max_steps: undo_steps)
var gesture: Gesture? = none

pub live design = @work.design
pub live sheet = if @gesture is some(gesture) { gesture.sheet } else { @work.sheet }

// This leaves out a gesture, so that what's said about the sheet doesn't flicker during one.
pub live settled_sheet = @work.sheet
pub live is_marking = @gesture is not none
pub live can_undo = @history.can_undo()
pub live can_redo = @history.can_redo()

task follow_guest {
  restart on guests.shown

  @name = Frozen.of(stencil_of(guests.shown))
  set_work(@work.with_name(@name))
}

// A stroke that's under way goes on, over whatever has changed.
fn set_work(next: Work) {
  if @gesture is some(gesture) { @gesture = Gesture(next, gesture.mark) }
  @work = next
}

// Another tab has changed the design. Undo would now erase that tab's work.
fn reopen() {
  @history.clear()
  copy_message.on_history_lost()
  set_work(@work.with_design(@saved.value))
}

fn commit(next: Work) {
  if next.design == @work.design { return }
  @history.record(@work)
  set_work(next)
  @saved.set(next.design)
}

fn redesign(change: fn(edit Design)) {
  var next = copy @work.design
  change(edit next)
  commit(@work.with_design(next))
}

pub fn start_mark(mark: Mark) {
  if mark.brush.tool == :name and guests.names.is_empty() {
    return toasts.show("Add a guest first, so that there’s a name to put here.")
  }

  @gesture = Gesture(@work, mark)
}

pub fn move_mark(place: Place) {
  if edit @gesture is some(gesture) { gesture.move_to(place) }
}

pub fn cancel_mark() { @gesture = none }

// A mark that missed the fan isn't a step to undo.
pub fn finish_mark() {
  ended = @gesture.take() else return
  if not ended.is_idle() { commit(ended.finish()) }
}

pub fn set_backdrop(seat: Seat, ink: Ink) { redesign(next => next.backdrops.set(seat, ink)) }

pub fn set_setup(setup: Setup) { commit(@work.with_setup(setup)) }

pub fn bring_forward(seat: Seat) { commit(@work.with_step(:bring_forward(seat))) }

pub fn clear(seat: Seat) { redesign(next => next.clear(seat)) }

pub fn copy_picture(from: Seat) {
  before = @work.design
  commit(@work.with_copy(from))
  copy_message.on_copy(from, before, @work.design)
}

// In the middle of a gesture, the gesture is the thing to undo.
pub fn step_back() {
  if @is_marking { return cancel_mark() }
  copy_message.on_undo(@work.design)
  if @history.undo(edit @work) { resume() }
}

pub fn step_forward() {
  if @history.redo(edit @work) { resume() }
}

// A step from the history may have been made while another guest was shown.
fn resume() {
  set_work(@work.with_name(@name))
  @saved.set(@work.design)
}
