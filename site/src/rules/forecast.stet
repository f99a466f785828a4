// What would come of moving a child in a given month.
import ./ages { is_too_old, is_too_young, suits }
import ./calendar { Month }
import ./child { Child }
import ./daily { holds_all_month, holds_from, is_no_worse, is_right_age }
import ./edits { with_child, with_move }
import ./school { School }
import ./sessions { adds_to_a_look_ahead_crowd, first_trouble }

pub table Forecast | label: Str {
  works            | "works"
  trouble          | "trouble"
  too_young        | "too young"
  too_late         | "too late"
  has_left         | "has left"
}

// It's none if nothing is known against a month that isn't checked.
pub fn forecast_for(
  school: School,
  child: Child,
  room: Size,
  month: Month,
  open: Month,
) -> Forecast? {
  require room < school.rooms.size

  // A date that "works" can be promised: the child is in the room that month, and the room holds.
  // In the look-ahead it suits them, and is only crowded if they were already planned there.
  claim if result == :works {
    with_move(child, room, month) is some(moved)
      and moved.room_in(month) == room
      and (if month < school.end_month() {
        holds_all_month(with_child(school, moved), room, month)
      } else {
        month < school.horizon() and is_right_age(moved, school.rooms[room], month)
      })
      and holds_from(with_child(school, moved), open)
      and is_no_worse(school.children, with_child(school, moved))
  }

  if child.last_month is some(last) and last < month { return :has_left }
  leaving = try child.steps.last_where(step => step.room < room)
  if is_too_young(child, school.rooms[room], month) { return :too_young }
  if is_too_old(child, school.rooms[leaving.room], month - 1) { return :too_late }
  if not open <= month <= school.horizon() { return none }

  moved = try with_move(child, room, month)
  plan = with_child(school, moved)
  if first_trouble(plan, open) is not none { return :trouble }
  if adds_to_a_look_ahead_crowd(school.children, plan) { return :trouble }
  if is_misplaced_in_look_ahead(school, child, moved, month) { return :trouble }
  if month < school.horizon() { :works } else { none }
}

// Whether the child is the wrong age in a look-ahead month that has the move, or that it changes.
fn is_misplaced_in_look_ahead(
  school: School,
  child: Child,
  moved: Child,
  move_month: Month,
) -> Bool {
  claim if not result and school.end_month() <= move_month < school.horizon() {
    if moved.room_in(move_month) is some(room) {
      is_right_age(moved, school.rooms[room], move_month)
    }
  }

  any month in school.end_month()..school.horizon() {
    moved.room_in(month) is some(room)
      and (month == move_month or child.room_in(month) != room)
      and not suits(moved, school.rooms[room], month)
  }
}
