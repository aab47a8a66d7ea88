// What Undo and Redo lead to. Old edits are forgotten, but a value that was replaced never is.

data Version<T> { value: T, was_replaced: Bool }

// Both lists run from oldest to newest. The present value lies between them, and the caller has it.
pub type History<T> {
  edits_kept: Size,
  earlier: List<Version<T>> = [],
  later: List<Version<T>> = [],
  was_present_replaced: Bool = false,
}

pub fn History.new<T>(edits_kept: Size) -> History<T> { History { edits_kept } }

pub fn History.can_undo(self) -> Bool {
  claim result == (@earlier.size > 0)

  not @earlier.is_empty()
}

pub fn History.can_redo(self) -> Bool {
  claim result == (@later.size > 0)

  not @later.is_empty()
}

spec fn versions<T: Copy>(history: History<T>, present: T) -> [Version<T>] {
  history.earlier
    + [Version { value: present, was_replaced: history.was_present_replaced }]
    + history.later
}

// Adds a step for a change that has been made. `before` is what Undo will bring back.
pub fn History.record<T: Copy + Equal>(edit self, take before: T, is_replacement: Bool) {
  // Undo can reach whatever has been replaced, now or at any time before.
  claim if is_replacement {
    @earlier.has(Version { value: old before, was_replaced: true })
  }

  claim every version in versions(old self, old before) {
    not version.was_replaced or @earlier.has(version)
  }

  @earlier.push(Version { value: before, was_replaced: is_replacement or @was_present_replaced })
  @later = []
  @was_present_replaced = false
  if @earlier.size > @edits_kept { _ = @earlier.remove(0) }
}

// These two return false, and do nothing, if there's no step to take.
pub fn History.undo<T: Copy + Equal>(edit self, edit present: T) -> Bool {
  claim result == old @can_undo()
  claim versions(self, present) == versions(old self, old present)
  claim @earlier.size == old @earlier.size - if result { 1 } else { 0 }

  wanted = @earlier.pop() else return false
  @later.insert(0, @go_to(wanted, edit present))
  true
}

pub fn History.redo<T: Copy + Equal>(edit self, edit present: T) -> Bool {
  claim result == old @can_redo()
  claim versions(self, present) == versions(old self, old present)
  claim @later.size == old @later.size - if result { 1 } else { 0 }

  if @later.is_empty() { return false }
  wanted = @later.remove(0)
  @earlier.push(@go_to(wanted, edit present))
  true
}

// Returns the version that has been left.
fn History.go_to<T>(edit self, take wanted: Version<T>, edit present: T) -> Version<T> {
  Version { value, was_replaced } = take wanted
  Version {
    value: replace(edit present, value),
    was_replaced: replace(edit @was_present_replaced, was_replaced),
  }
}
