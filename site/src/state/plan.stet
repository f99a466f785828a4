// The school, which is saved in the browser, and the history of its changes.
import locale
import storage
import time
import widgets/toasts
import ../rules/calendar { Month, month_of }
import ../rules/chain { Chain }
import ../rules/child { Birthday, Child }
import ../rules/edits { moves_shifted, with_birthday, with_child }
import ../rules/history { History }
import ../rules/sample { sample_school }
import ../rules/school { School }
import ../rules/sessions { first_trouble }

const overtaken = "The plan has just changed, so that wasn’t done. Have another look."

pub var this_month = month_now()

var history = History()

// Earlier versions saved the plan here. It's only read, and stands in until the first change.
live old_store = storage.slot("school", sample_school(@this_month))

// This area outlasts a crash of the browser. Undoing past another tab's change would erase it.
live store =
  storage.slot("school", @old_store.value, area: :unsent, on.outside_change: @history = History())

pub live school = @store.value
pub live is_unreadable = @store.is_unreadable or (@store.found is none and @old_store.is_unreadable)
pub live has_saved_plan = @store.found is not none or @old_store.found is not none
pub live can_undo = @history.can_undo()
pub live can_redo = @history.can_redo()

// The first month of the year that hasn't begun. Nothing before it is offered or moved.
pub live open: Month = max(@school.first_month, @this_month + 1)

pub live has_trouble = first_trouble(@school, @open) is not none

// `description` says what the change is, for Undo to repeat. Returns false, and says so, if another
// tab has changed the plan first.
pub fn change(after: School, description: Str) -> ignorable Bool {
  before = copy @school
  if after == before { return true }
  is_current = @store.change(saved => {
    if saved != before { return false }
    saved = after
    true
  })

  if is_current {
    @history.record(before, description)
  } else {
    toasts.show(overtaken, kind: :error)
  }

  is_current
}

pub fn change_child(child: Child, what: Str) -> ignorable Bool {
  change(with_child(@school, child), "the change to {child.name}’s {what}")
}

pub fn correct_birthday(child: Child, born: Birthday) {
  @this_month = month_now()
  corrected = with_birthday(child, born, @this_month)
  shifted = moves_shifted(child, corrected)
  if change_child(corrected, "birthday") and shifted > 0 {
    toasts.show("Shifted {shifted.with_noun("move", "moves")} to follow {child.name}’s birthday.")
  }
}

pub fn accept(chain: Chain, description: Str) {
  @this_month = month_now()
  open_now = @open
  if @store.change(saved => chain.apply(edit saved, open_now)) {
    @history.record(chain.before, description)
    toasts.show("Accepted {description}.")
  } else {
    toasts.show(overtaken, kind: :error)
  }
}

pub fn undo_change() {
  @store.read_again()
  description = copy @history.latest_change
  var restored = copy @school
  if not @history.undo(edit restored) { return }
  @store.set(restored)
  toasts.show("Undid {description}.")
}

pub fn redo_change() {
  @store.read_again()
  var restored = copy @school
  if not @history.redo(edit restored) { return }
  @store.set(restored)
  toasts.show("Redid {@history.latest_change}.")
}

fn month_now() -> Month {
  now = Clock.now()
  month_of(locale.local_date(now) else time.date(now))
}

// The page may be left open over the end of a month.
task follow_calendar {
  loop {
    await sleep(10m)
    @this_month = month_now()
  }
}
