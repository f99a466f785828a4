// What "age, capacity and ratio hold" means, said plainly, one calendar day at a time. None of this
// runs in the page. The code that does run is proved to agree with it, so keep the two apart.
import time { Date }
import ./calendar { Month, Weekday, age_on, falls_on, month_of }
import ./child { Child }
import ./school { Room, School }

pub spec fn holds_on(
  school: School,
  room: Size,
  month: Month,
  weekday: Weekday,
  date: Date,
) -> Bool {
  require room < school.rooms.size

  limits = school.rooms[room]
  present = school.children.count(child => child.attends(room, month, weekday))

  // Meeting every child's own ratio is the same as meeting the youngest's.
  present <= limits.capacity and every child in school.children {
    if child.attends(room, month, weekday) {
      limits.from_age <= age_on(child.born, date) < limits.until_age
        and present <= limits.teachers[Int(weekday)] * school.ratio_at(age_on(child.born, date))
    }
  }
}

pub spec fn holds_all_month(school: School, room: Size, month: Month) -> Bool {
  require room < school.rooms.size

  every weekday: Weekday {
    every date: Date {
      if falls_on(date, month, weekday) { holds_on(school, room, month, weekday, date) }
    }
  }
}

// The rules hold in every room on every weekday, from the first of this month to the year's end.
pub spec fn holds_from(school: School, from: Month) -> Bool {
  every month in from..school.end_month() {
    every room in 0..school.rooms.size { holds_all_month(school, room, month) }
  }
}

// The rules above only judge those who `attend`, so they'd all hold if a slip there lost a child.
// On any of a child's days in the twelve months, they're counted in just one room, of their age.
pub proof fn nobody_is_overlooked(
  school: School,
  at: Size,
  date: Date,
  weekday: Weekday,
  open: Month,
) {
  require at < school.children.size and holds_from(school, open)

  spec child = school.children[at]
  spec month = month_of(date)

  require open <= month < school.first_month + 12
  require child.days.has(weekday) and date.weekday() == Int(weekday) + 1
  require child.steps[0].month <= month and not (child.last_month is some(last) and last < month)

  claim child.room_in(month) is some(room)
    and room < school.rooms.size
    and school.rooms[room].from_age <= age_on(child.born, date) < school.rooms[room].until_age
    and every other in 0..school.rooms.size {
      child.attends(other, month, weekday) == (other == room)
    }

  if child.room_in(month) is some(theirs) { prove holds_all_month(school, theirs, month) }
}

// The room is over its places or its ratio, whatever the ages that it's meant for.
pub spec fn is_crowded_on(
  school: School,
  room: Size,
  month: Month,
  weekday: Weekday,
  date: Date,
) -> Bool {
  require room < school.rooms.size

  limits = school.rooms[room]
  present = school.children.count(child => child.attends(room, month, weekday))
  present > limits.capacity or any child in school.children {
    child.attends(room, month, weekday)
      and present > limits.teachers[Int(weekday)] * school.ratio_at(age_on(child.born, date))
  }
}

// On any day that the room is crowded, everyone in it was already planned there. A child has the
// same position in both lists, and a newcomer isn't in `planned`.
pub spec fn is_no_worse_in(planned: [Child], school: School, room: Size, month: Month) -> Bool {
  require room < school.rooms.size

  every weekday: Weekday {
    every date: Date {
      if falls_on(date, month, weekday) and is_crowded_on(school, room, month, weekday, date) {
        every at, child in school.children {
          if child.attends(room, month, weekday) {
            at < planned.size and planned[at].attends(room, month, weekday)
          }
        }
      }
    }
  }
}

// Nothing gets worse in any room, in any of the months to look ahead.
pub spec fn is_no_worse(planned: [Child], school: School) -> Bool {
  every month in school.end_month()..school.horizon() {
    every room in 0..school.rooms.size { is_no_worse_in(planned, school, room, month) }
  }
}

pub spec fn is_right_age(child: Child, room: Room, month: Month) -> Bool {
  every weekday in child.days {
    every date: Date {
      if falls_on(date, month, weekday) {
        room.from_age <= age_on(child.born, date) < room.until_age
      }
    }
  }
}

// In any year, the child's room suits them in the month of each move that has a new date, and in
// each month when it isn't the room that was planned. They have no room once they've left.
pub spec fn keeps_ages(rooms: [Room], planned: Child, changed: Child) -> Bool {
  every month: Month { keeps_age_in(rooms, planned, changed, month) }
}

pub spec fn keeps_age_in(rooms: [Room], planned: Child, changed: Child, month: Month) -> Bool {
  has_new_move = any step in changed.steps { step.month == month and not planned.steps.has(step) }
  if changed.room_in(month) is some(room) and (has_new_move or planned.room_in(month) != room) {
    room < rooms.size and is_right_age(changed, rooms[room], month)
  }
}
