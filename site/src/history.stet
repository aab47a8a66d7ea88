// What Undo and Redo lead to. Old edits are forgotten, but a value that was replaced never is.

data Version<T> { value: T, was_replaced: Bool }

// The present value lies between the two lists, and the caller has it.
pub type History<T> {
  edits_kept: Size where it > 0,
  earlier: List<Version<T>> = [],
  later: List<Version<T>> = [],
  was_present_replaced: Bool = false,
}

pub fn History.new<T>(edits_kept: Size) -> History<T> { History { edits_kept } }

pub fn History.can_undo(self) -> Bool {
  claim result == (@earlier.size > 0)

  not @earlier.is_empty()
}

pub fn History.can_redo(self) -> Bool {
  claim result == (@later.size > 0)

  not @later.is_empty()
}

spec fn versions<T: Copy>(history: History<T>, present: T) -> [Version<T>] {
  history.earlier
    + [Version { value: present, was_replaced: history.was_present_replaced }]
    + history.later
}

// Adds a step for a change that has been made. `before` is what Undo will bring back.
pub fn History.record<T: Copy + Equal>(edit self, take before: T, is_replacement: Bool) {
  // Undo can reach whatever has been replaced, now or at any time before.
  claim if is_replacement {
    @earlier.has(Version { value: old before, was_replaced: true })
  }

  claim every version in versions(old self, old before) {
    not version.was_replaced or @earlier.has(version)
  }

  // The latest edits come off one at a time.
  claim @earlier.size > 0 and @earlier[@earlier.size - 1].value == old before
  claim every back in 1..min(@edits_kept, old @earlier.size + 1) {
    back < @earlier.size
      and @earlier[@earlier.size - 1 - back] == (old @earlier)[old @earlier.size - back]
  }

  was_replaced = replace(edit @was_present_replaced, false) or is_replacement
  @earlier.push(Version { value: before, was_replaced })
  too_old = @earlier.size - 1 - @edits_kept
  if too_old >= 0 and not @earlier[too_old].was_replaced { _ = @earlier.remove(too_old) }

  // Redo has nowhere to go now, so a replaced value that it led to goes to the far end of Undo.
  for undone in take replace(edit @later, []) {
    if undone.was_replaced { @earlier.insert(0, undone) }
  }
}

// These two return false, and do nothing, if there's no step to take.
pub fn History.undo<T: Copy + Equal>(edit self, edit present: T) -> Bool {
  claim result == old @can_undo()
  claim versions(self, present) == versions(old self, old present)
  claim @earlier.size == old @earlier.size - if result { 1 } else { 0 }

  wanted = @earlier.pop() else return false
  @later.insert(0, @go_to(wanted, edit present))
  true
}

pub fn History.redo<T: Copy + Equal>(edit self, edit present: T) -> Bool {
  claim result == old @can_redo()
  claim versions(self, present) == versions(old self, old present)
  claim @later.size == old @later.size - if result { 1 } else { 0 }

  if @later.is_empty() { return false }
  wanted = @later.remove(0)
  @earlier.push(@go_to(wanted, edit present))
  true
}

// Returns the version that has been left.
fn History.go_to<T>(edit self, take wanted: Version<T>, edit present: T) -> Version<T> {
  Version { value, was_replaced } = take wanted
  Version {
    value: replace(edit present, value),
    was_replaced: replace(edit @was_present_replaced, was_replaced),
  }
}
