// The score that's being written, which is saved at every change.
import storage
import widgets/toasts
import ./edits { Part }
import ./history { History }
import ./phrase { Phrase }
import ./score { Link, Score }
import ./starter { starter_score }

const edits_kept = 200

live saved = storage.slot("score", starter_score, on.outside_change: forget_history())
var history = History<Score>.new(edits_kept)

// The changes of one gesture, such as a stroke across the notes, are undone together.
var open_gesture: Text? = none

pub live score = @saved.value
pub live is_unreadable = @saved.is_unreadable
pub live is_unsaved = @saved.has_failed
pub live can_undo = @history.can_undo()
pub live can_redo = @history.can_redo()

// Returns true if the score was changed.
pub fn change(make_change: fn(edit Score), gesture: Text? = none) -> ignorable Bool {
  before = copy @score
  var changed = copy before
  make_change(edit changed)
  if changed == before or not save(changed) { return false }
  if gesture is none or gesture != @open_gesture { @history.record(before, is_replacement: false) }
  @open_gesture = gesture
  true
}

pub fn change_phrase(part: Part, make_change: fn(edit Phrase), gesture: Text? = none) {
  change(
    score => if edit edits.find_phrase(edit score, part) is some(found) { make_change(edit found) },
    gesture: gesture,
  )
}

pub fn change_link(id: Int, make_change: fn(edit Link)) {
  change(score => if edit edits.find_link(edit score, id) is some(found) {
    make_change(edit found)
  })
}

// Returns true if the score was still `lost`, and has been replaced.
pub fn replace(lost: Score, next: Score) -> Bool {
  if @score != lost or next == lost or not save(next) { return false }
  @history.record(lost, is_replacement: true)
  end_gesture()
  true
}

pub fn end_gesture() { @open_gesture = none }

pub fn undo() {
  var earlier = copy @score
  if @history.undo(edit earlier) { restore(earlier) }
}

pub fn redo() {
  var later = copy @score
  if @history.redo(edit later) { restore(later) }
}

fn restore(version: Score) {
  end_gesture()
  _ = save(version)
}

// A tab that was frozen may have missed another tab's work. A change that was meant for the older
// score could do anything to the newer one, so it's refused, and the newer one is shown.
fn save(next: Score) -> Bool {
  shown = copy @score
  is_up_to_date = @saved.change(newest => {
    if newest != shown { return false }
    newest = next
    true
  })

  if not is_up_to_date {
    forget_history()
    toasts.show("Another tab had changed the score, so here is its version. Please try again.")
  }

  is_up_to_date
}

// Otherwise Undo would erase what another tab has written.
fn forget_history() {
  end_gesture()
  @history = History<Score>.new(edits_kept)
}
