// What the director is looking at.
import ../rules/calendar { Month }
import ../rules/problems { holds_until }
import ../rules/school { School }
import ../rules/stays { first_room_changed }
import ./plan
import ./trial
import ./trouble

pub table Sheet | label: Str {
  year          | "Year"
  children      | "Children"
}

pub table Tab | label: Str {
  trial       | "Try a child"
  trouble     | "Trouble"
  rules       | "House rules"
}

pub type Preview = offer | blockage | mend | look_ahead_mend

// Something on the timetable that's been opened, in place of the tabs. It's known by its id.
pub type Detail = child(Int) | room(Int) | month(room: Int, month: Month)

pub var sheet = Sheet.year
pub var tab = Tab.trial
pub var detail: Detail? = none

// How far the sheet is scrolled sideways, in pixels.
pub var scrolled = 0.0

// Only the kind of preview is kept. Its plan follows the school and the question.
pub var preview: Preview? = none

pub live previewed: School? = match @preview {
  none => none
  some(:offer) => trial.offer?.chain.after
  some(:blockage) => trial.blockage?.plan
  some(:mend) => trouble.mend?.chain.after
  some(:look_ahead_mend) => trouble.look_ahead_mend?.chain.after
}

pub live blocker_id: Int? = if @preview == :blockage { trial.blockage?.blocker()?.id } else { none }

// A preview that has lost its subject shouldn't come back by surprise after some later change.
task drop_empty_preview {
  run while @preview is not none and @previewed is none
  end_preview()
}

pub fn show_sheet(chosen: Sheet) {
  @sheet = chosen
  end_preview()
  Window.scroll_into_view("main")
}

pub fn note_scroll(left: F64) { @scrolled = left }

pub fn show_tab(chosen: Tab) {
  @tab = chosen
  @detail = none
  end_preview()
}

pub fn open_detail(chosen: Detail) {
  @detail = chosen
  end_preview()
  Window.focus("back")
}

pub fn close_detail() { @detail = none }

pub fn toggle_preview(kind: Preview) {
  @preview = if @preview == kind { none } else { kind }
  @sheet = :year

  after = @previewed else return
  if after.look_ahead > 0 and month_in_question(kind) is some(month) {
    // A look-ahead month is shown with as much of the look-ahead as fits after it.
    if month >= after.end_month() { Window.scroll_into_view("month-{after.horizon() - 1}") }
    if month < after.horizon() { Window.scroll_into_view("month-{month}") }
  }

  room = first_room_changed(plan.school, after) else return
  Window.scroll_to("room-{room}")
}

fn month_in_question(kind: Preview) -> Month? {
  match kind {
    :offer => trial.offer?.start
    :blockage => trial.blockage?.stops_in
    :mend => trouble.ahead.first()?.from
    :look_ahead_mend => holds_until(plan.school)
  }
}

pub fn end_preview() { @preview = none }
