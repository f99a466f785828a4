// What Undo and Redo bring back. A step is a whole school, so a chain can only be undone whole.
import extra/undo
import ./chain { Chain }
import ./school { School }

const most_steps = 200

// `made_by` describes the change that led to this school.
data Version { school: School, made_by: Text }

pub type History { versions: undo.History<Version>, pub readonly latest_change: Text }
  claim @versions.max_steps == most_steps

pub fn History.new() -> History {
  History { versions: undo.History<Version>.new(max_steps: most_steps), latest_change: "" }
}

pub fn History.can_undo(self) -> Bool { @versions.can_undo() }

pub fn History.can_redo(self) -> Bool { @versions.can_redo() }

// Adds a step for a change that has just been made to `before`.
pub fn History.record(edit self, before: School, description: Str) {
  @versions.record(Version { school: before, made_by: @latest_change })
  @latest_change = description
}

// Returns false if there's nothing to undo.
pub fn History.undo(edit self, edit school: School) -> Bool {
  var version = Version { school, made_by: @latest_change }
  if not @versions.undo(edit version) { return false }
  school = version.school
  @latest_change = version.made_by
  true
}

// Returns false if there's nothing to redo.
pub fn History.redo(edit self, edit school: School) -> Bool {
  var version = Version { school, made_by: @latest_change }
  if not @versions.redo(edit version) { return false }
  school = version.school
  @latest_change = version.made_by
  true
}

// Whatever came before it, one Undo takes back all of a chain, and one Redo makes all of it again.
pub proof fn a_chain_undoes_whole(earlier: History, chain: Chain, description: Str) {
  spec accepted = (recorded(earlier, chain.before, description), chain.after)
  claim accepted.0.can_undo() and identical(undone(accepted).1, chain.before)
  claim undone(accepted).0.can_redo() and identical(redone(undone(accepted)).1, chain.after)
}

// A claim can't edit a value, so these give what each method leaves behind.
spec fn recorded(earlier: History, before: School, description: Str) -> History {
  var history = earlier
  history.record(before, description)
  history
}

spec fn undone(state: (History, School)) -> (History, School) {
  var history = state.0, school = state.1
  _ = history.undo(edit school)
  (history, school)
}

spec fn redone(state: (History, School)) -> (History, School) {
  var history = state.0, school = state.1
  _ = history.redo(edit school)
  (history, school)
}
