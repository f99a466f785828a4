// What would come of moving a child in a given month.
import ./ages { is_too_old, is_too_young }
import ./calendar { Month }
import ./child { Child }
import ./daily { holds_all_month, holds_from }
import ./edits { with_child, with_move }
import ./school { School }
import ./sessions { first_trouble }

pub table Forecast | label: Str {
  works            | "works"
  trouble          | "trouble"
  too_young        | "too young"
  too_late         | "too late"
  has_left         | "has left"
}

// It's none if nothing is known against a month that isn't checked.
pub fn forecast_for(
  school: School,
  child: Child,
  room: Size,
  month: Month,
  open: Month,
) -> Forecast? {
  require room < school.rooms.size

  // A date that "works" can be promised: the child is in the room that month, and the room holds.
  claim if result == :works {
    with_move(child, room, month) is some(moved)
      and moved.room_in(month) == room
      and holds_all_month(with_child(school, moved), room, month)
      and holds_from(with_child(school, moved), open)
  }

  if child.last_month is some(last) and last < month { return :has_left }
  leaving = try child.steps.last_where(step => step.room < room)
  if is_too_young(child, school.rooms[room], month) { return :too_young }
  if is_too_old(child, school.rooms[leaving.room], month - 1) { return :too_late }
  if not open <= month <= school.end_month() { return none }

  plan = with_child(school, try with_move(child, room, month))
  if first_trouble(plan, open) is not none { return :trouble }
  if month < school.end_month() { :works } else { none }
}
