// Which rooms suit a child's age, and when they would usually move up.
import time { Date }
import ./calendar { Month, age_on, first_date, last_date, month_of }
import ./child { Child, Step, Steps }
import ./daily { is_right_age, keeps_age_in, keeps_ages }
import ./school { Room, School }

pub fn is_too_young(child: Child, room: Room, month: Month) -> Bool {
  child.days.any(weekday => age_on(child.born, first_date(month, weekday)) < room.from_age)
}

pub fn is_too_old(child: Child, room: Room, month: Month) -> Bool {
  child.days.any(weekday => age_on(child.born, last_date(month, weekday)) >= room.until_age)
}

pub fn suits(child: Child, room: Room, month: Month) -> Bool {
  claim result == is_right_age(child, room, month)

  not is_too_young(child, room, month) and not is_too_old(child, room, month)
}

// Whether the child's new dates put a move in this month, or change their room for it.
pub fn is_changed_in(planned: Child, changed: Child, month: Month) -> Bool {
  changed.room_in(month) != planned.room_in(month)
    or changed.steps.any(step => step.month == month and not planned.steps.has(step))
}

// The first month, in any year, in which the child's new dates put them in a room of the wrong age.
pub fn first_misfit(rooms: [Room], planned: Child, changed: Child) -> Month? {
  require changed.steps.all(step => step.room < rooms.size)
  require changed.last_month == planned.last_month
  require changed.steps.last()?.room == planned.steps.last()?.room
  claim (result is none) == keeps_ages(rooms, planned, changed)

  if changed.steps == planned.steps { return none }
  (was, now) = (planned.steps[planned.steps.size - 1], changed.steps[changed.steps.size - 1])
  for month in changed.steps[0].month..=max(was.month, now.month) {
    invariant every earlier: Month {
      if earlier < month { keeps_age_in(rooms, planned, changed, earlier) }
    }

    room = changed.room_in(month) else continue
    if is_changed_in(planned, changed, month) and not suits(changed, rooms[room], month) {
      return month
    }
  }

  none
}

// Whether the child's room suits them in each look-ahead month that they attend.
pub fn suits_look_ahead_rooms(school: School, child: Child) -> Bool {
  every month in school.end_month()..school.horizon() {
    not (child.room_in(month) is some(room) and not suits(child, school.rooms[room], month))
  }
}

// If no room suits the child in this month, because they pass from one room's "until" age to a
// later room's equal "from" age during it, this is the first of the two. Their own is preferred.
pub fn room_to_extend(rooms: [Room], child: Child, month: Month) -> Room? {
  // The director is only told to raise an age where that's needed, and one month is enough.
  claim if result is some(room) {
    rooms.has(room)
      and not rooms.any(other => is_right_age(child, other, month))
      and room.until_age < 96
      and is_right_age(child, Room { ..room, until_age: room.until_age + 1 }, month)
  }

  if rooms.any(room => suits(child, room, month)) { return none }
  outgrown = List.filled_by(rooms.size, at => at).filter(at => {
    is_too_old(child, rooms[at], month) and rooms[at + 1..].any(later => {
      later.from_age == rooms[at].until_age and is_too_young(child, later, month)
    })
  })

  room = rooms[try outgrown.min_by(at => child.room_in(month) != at)]

  // She's just short of the until age on one of her days, and a month has only one birthday.
  prove any day in child.days { age_on(child.born, first_date(month, day)) < room.until_age }
  prove any day in child.days { age_on(child.born, last_date(month, day)) >= room.until_age }
  room
}

// A child usually moves halfway through the ages that two rooms share, which leaves the planner
// some months to spare on either side.
pub fn usual_move(born: Date, from: Room, to: Room) -> Month {
  month_of(born) + max((to.from_age + from.until_age) / 2, to.from_age) + 1
}

pub fn usual_room(school: School, born: Date, month: Month) -> Size {
  var at = 0
  while at + 1 < school.rooms.size
      and usual_move(born, school.rooms[at], school.rooms[at + 1]) <= month {
    at += 1
  }

  at
}

// A move may pass over rooms, but never goes to another class of the same age.
pub fn may_move_up(school: School, from: Size, to: Size) -> Bool {
  from < to and school.rooms[from].until_age < school.rooms[to].until_age
}

// Each move goes to a room that keeps children until they're older. This judges the paths that are
// made with `may_move_up`, so it mustn't call that.
pub fn only_moves_up(rooms: [Room], steps: [Step]) -> Bool {
  every at in 1..steps.size {
    rooms[steps[at].room].until_age > rooms[steps[at - 1].room].until_age
  }
}

// The steps of a child who starts in this room, and goes on through the older ones.
pub fn usual_path(school: School, born: Date, start: Month, first_room: Size) -> Steps {
  claim result[0] == Step { month: start, room: first_room }
  claim only_moves_up(school.rooms, result)
  claim every step in result { not step.is_promised }

  var latest = Step { month: start, room: first_room }
  var steps: List<Step> = [latest]
  for room in first_room + 1..school.rooms.size {
    invariant steps.last() == latest and only_moves_up(school.rooms, steps)

    if not may_move_up(school, latest.room, room) { continue }
    (from, to) = (school.rooms[latest.room], school.rooms[room])
    latest = Step { month: max(usual_move(born, from, to), latest.month + 1), room }
    steps.push(latest)
  }

  steps
}
