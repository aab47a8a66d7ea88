// The score that's being written, which is saved at every change.
import storage
import extra/undo
import ./score { Score }
import ./starter { starter_score }

live saved = storage.slot("score", starter_score, on.outside_change: forget_history())
var history = undo.History<Score>.new(max_steps: 200)

// The changes of one gesture, such as a stroke across the notes, are undone together.
var open_gesture: Text? = none

pub live score = @saved.value
pub live is_unreadable = @saved.is_unreadable
pub live is_unsaved = @saved.has_failed
pub live can_undo = @history.can_undo()
pub live can_redo = @history.can_redo()

pub fn change(make_change: fn(edit Score), gesture: Text? = none) {
  var changed = copy @score
  make_change(edit changed)
  if changed == @score { return }
  if gesture is none or gesture != @open_gesture { @history.record(@score) }
  @open_gesture = gesture
  @saved.set(changed)
}

pub fn end_gesture() { @open_gesture = none }

pub fn step_back() {
  var earlier = copy @score
  if @history.undo(edit earlier) { restore(earlier) }
}

pub fn step_forward() {
  var later = copy @score
  if @history.redo(edit later) { restore(later) }
}

fn restore(version: Score) {
  end_gesture()
  @saved.set(version)
}

// Otherwise Undo would erase what another tab has written.
fn forget_history() {
  end_gesture()
  @history.clear()
}
