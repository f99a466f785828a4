// The school, which is saved in the browser, and the history of its changes.
import locale
import storage
import time
import extra/undo
import widgets/toasts
import ../rules/calendar { Month, month_of }
import ../rules/chain { Chain }
import ../rules/child { Child }
import ../rules/edits { with_child }
import ../rules/sample { sample_school }
import ../rules/school { School }
import ../rules/sessions { first_trouble }

const overtaken = "The plan has just changed, so that wasn’t done. Have another look."

pub var this_month = month_now()

// A step of the history is a whole school, so a chain can only be undone whole.
data Version { school: School, made_by: Text }

var history = undo.History<Version>.new(max_steps: 200)
var latest_change = ""

// Undoing past another tab's change would erase it.
live store = storage.slot("school", sample_school(@this_month), on.outside_change: @history.clear())

pub live school = @store.value
pub live is_unreadable = @store.is_unreadable
pub live can_undo = @history.can_undo()
pub live can_redo = @history.can_redo()

// The first month of the year that hasn't begun. Nothing before it is offered or moved.
pub live open: Month = max(@school.first_month, @this_month + 1)

pub live has_trouble = first_trouble(@school, @open) is not none

// `description` says what the change is, for Undo to repeat.
pub fn change(after: School, description: Str) {
  before = copy @school
  if after == before { return }
  is_current = @store.change(saved => {
    if saved != before { return false }
    saved = after
    true
  })

  if is_current { remember(before, description) } else { toasts.show(overtaken, kind: :error) }
}

pub fn change_child(child: Child, what: Str) {
  change(with_child(@school, child), "the change to {child.name}’s {what}")
}

pub fn accept(chain: Chain, description: Str) {
  @this_month = month_now()
  open_now = @open
  if @store.change(saved => chain.apply(edit saved, open_now)) {
    remember(chain.before, description)
    toasts.show("Accepted {description}.")
  } else {
    toasts.show(overtaken, kind: :error)
  }
}

fn remember(before: School, description: Str) {
  @history.record(Version { school: before, made_by: @latest_change })
  @latest_change = description
}

pub fn undo_change() {
  @store.read_again()
  var version = Version { school: @school, made_by: @latest_change }
  if not @history.undo(edit version) { return }
  toasts.show("Undid {@latest_change}.")
  return_to(version)
}

pub fn redo_change() {
  @store.read_again()
  var version = Version { school: @school, made_by: @latest_change }
  if not @history.redo(edit version) { return }
  toasts.show("Redid {version.made_by}.")
  return_to(version)
}

fn return_to(version: Version) {
  @store.set(version.school)
  @latest_change = version.made_by
}

fn month_now() -> Month {
  now = Clock.now()
  month_of(locale.local_date(now) else time.date(now))
}

// The page may be left open over the end of a month.
task follow_calendar {
  loop {
    await sleep(10m)
    @this_month = month_now()
  }
}
