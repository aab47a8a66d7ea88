type Step = change | replace | undo | redo

// Every value that Undo comes to, nearest first.
fn undoable(history: History<Int>, present: Int) -> List<Int> {
  var tried = copy history, value = present, found = List<Int>()
  while tried.undo(edit value) { found.push(value) }
  for _ in found { expect tried.redo(edit value) }
  expect value == present
  found
}

test "an edit leaves Undo the latest edits in order, then all that was replaced, and no more" (
  steps: List<Step>,
) {
  kept = 3
  var history = History<Int>.new(kept), present = 0, replaced = List<Int>()
  for i, step in steps {
    match step {
      :undo => _ = history.undo(edit present)
      :redo => _ = history.redo(edit present)
      :change | :replace => {
        expected = [present] + undoable(history, present)
        if step == :replace { replaced.push(present) }
        history.record(present, step == :replace)
        present = i + 1
        found = undoable(history, present)
        recent = min(kept, expected.size)
        expect found[..recent] == expected[..recent] and not history.can_redo()
        expect replaced.all(value => found.has(value))
        expect found[recent..].all(value => replaced.has(value))
      }
    }
  }
}
