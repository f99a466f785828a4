// Which rooms suit a child's age, and when they would usually move up.
import time { Date }
import ./calendar { Month, age_on, first_date, last_date, month_of }
import ./child { Child, Step, Steps }
import ./school { Room, School }

pub fn is_too_young(child: Child, room: Room, month: Month) -> Bool {
  child.days.any(weekday => age_on(child.born, first_date(month, weekday)) < room.from_age)
}

pub fn is_too_old(child: Child, room: Room, month: Month) -> Bool {
  child.days.any(weekday => age_on(child.born, last_date(month, weekday)) >= room.until_age)
}

pub fn suits(child: Child, room: Room, month: Month) -> Bool {
  not is_too_young(child, room, month) and not is_too_old(child, room, month)
}

// A child usually moves halfway through the ages that two rooms share, which leaves the planner
// some months to spare on either side.
pub fn usual_move(born: Date, from: Room, to: Room) -> Month {
  month_of(born) + max((to.from_age + from.until_age) / 2, to.from_age) + 1
}

pub fn usual_room(school: School, born: Date, month: Month) -> Size {
  var at = 0
  while at + 1 < school.rooms.size
      and usual_move(born, school.rooms[at], school.rooms[at + 1]) <= month {
    at += 1
  }

  at
}

// A move may pass over rooms, but never goes to another class of the same age.
pub fn may_move_up(school: School, from: Size, to: Size) -> Bool {
  from < to and school.rooms[from].until_age < school.rooms[to].until_age
}

// Each move goes to a room that keeps children until they're older. This judges the paths that are
// made with `may_move_up`, so it mustn't call that.
pub fn only_moves_up(rooms: [Room], steps: [Step]) -> Bool {
  every at in 1..steps.size {
    rooms[steps[at].room].until_age > rooms[steps[at - 1].room].until_age
  }
}

// The steps of a child who starts in this room, and goes on through the older ones.
pub fn usual_path(school: School, born: Date, start: Month, first_room: Size) -> Steps {
  claim result[0] == Step { month: start, room: first_room }
  claim only_moves_up(school.rooms, result)
  claim every step in result { not step.is_promised }

  var latest = Step { month: start, room: first_room }
  var steps: List<Step> = [latest]
  for room in first_room + 1..school.rooms.size {
    invariant steps.last() == latest and only_moves_up(school.rooms, steps)

    if not may_move_up(school, latest.room, room) { continue }
    (from, to) = (school.rooms[latest.room], school.rooms[room])
    latest = Step { month: max(usual_move(born, from, to), latest.month + 1), room }
    steps.push(latest)
  }

  steps
}
