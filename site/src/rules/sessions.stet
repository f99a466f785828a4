// Counts heads and finds trouble. The same children come on all of a month's Thursdays, so it's
// enough to look at the first of them, when they're youngest, and the last, when they're oldest.
import time { Date }
import ./ages { suits }
import ./calendar { Month, Weekday, age_on, falls_on, first_date, last_date }
import ./child { Child }
import ./daily { holds_all_month, holds_from, holds_on, is_crowded_on, is_no_worse, is_no_worse_in }
import ./school { School }

// One room, on one weekday, for one month.
pub data Session { room: Size, month: Month, weekday: Weekday }

pub type Fault = too_young | too_old | over_capacity | over_ratio

// Past the year, a chain only answers for the age of a newcomer, or of a child whose dates it has
// changed. `misfit` is that child's id, since the others in the room aren't the chain's concern.
pub data Trouble { session: Session, fault: Fault, misfit: Int? = none }

pub fn Trouble.is_about_age(self) -> Bool { @fault is :too_young | :too_old }

// Everyone present adds to a crowd, but trouble with ages involves only those of the wrong age.
pub fn Trouble.involves(self, child: Child, school: School) -> Bool {
  @session.has(child)
    and (@misfit else child.id) == child.id
    and not (@is_about_age() and suits(child, school.rooms[@session.room], @session.month))
}

pub fn Session.has(self, child: Child) -> Bool { child.attends(@room, @month, @weekday) }

pub fn Session.first_date(self) -> Date { first_date(@month, @weekday) }

pub fn Session.last_date(self) -> Date { last_date(@month, @weekday) }

pub data Tally {
  present: Size,
  youngest: Int,  // This is an age in months, on the session's first day.
  oldest: Int,    // And this is one on its last.
}

// Returns none if nobody comes.
pub fn tally(school: School, session: Session) -> Tally? {
  claim is_tally_of(result, school.children, session)

  (first, last) = (session.first_date(), session.last_date())
  var found: Tally? = none
  for at, child in school.children {
    invariant is_tally_of(found, school.children[..at], session)

    if not session.has(child) { continue }
    (youngest, oldest) = (age_on(child.born, first), age_on(child.born, last))
    so_far = found else Tally { present: 0, youngest, oldest }
    found = Tally {
      present: so_far.present + 1,
      youngest: min(so_far.youngest, youngest),
      oldest: max(so_far.oldest, oldest),
    }
  }

  found
}

spec fn is_tally_of(found: Tally?, children: [Child], session: Session) -> Bool {
  counted = found else return children.count(child => session.has(child)) == 0
  (first, last) = (session.first_date(), session.last_date())
  counted.present == children.count(child => session.has(child))
    and any child in children {
      session.has(child) and age_on(child.born, first) == counted.youngest
    }
    and any child in children {
      session.has(child) and age_on(child.born, last) == counted.oldest
    }
    and every child in children {
      if session.has(child) {
        counted.youngest <= age_on(child.born, first) and age_on(child.born, last) <= counted.oldest
      }
    }
}

pub fn youngest_in(school: School, session: Session) -> Child? {
  school.children.filter(child => session.has(child)).max_by(child => child.born)
}

// How many children the session's teachers may take, when the youngest is this old.
pub fn staffed_places(school: School, session: Session, youngest: Int) -> Int {
  school.rooms[session.room].teachers[Int(session.weekday)] * school.ratio_at(youngest)
}

// If several things are wrong, this is the first of them.
pub fn fault_in(school: School, session: Session) -> Fault? {
  require session.room < school.rooms.size
  claim (result is none) == every date: Date {
    if falls_on(date, session.month, session.weekday) {
      holds_on(school, session.room, session.month, session.weekday, date)
    }
  }

  room = school.rooms[session.room]
  counted = try tally(school, session)
  if counted.youngest < room.from_age { return :too_young }
  if counted.oldest >= room.until_age { return :too_old }
  counted.crowding(school, session)
}

fn Tally.crowding(self, school: School, session: Session) -> Fault? {
  if @present > school.rooms[session.room].capacity { return :over_capacity }
  if @present > staffed_places(school, session, @youngest) { return :over_ratio }
  none
}

// The earliest trouble from this month to the year's end.
pub fn first_trouble(school: School, from: Month) -> Trouble? {
  claim (result is none) == holds_from(school, from)

  for month in from..school.end_month() {
    for room in 0..school.rooms.size {
      if trouble_in(school, room, month) is some(trouble) { return trouble }
    }
  }

  none
}

pub fn trouble_in(school: School, room: Size, month: Month) -> Trouble? {
  require room < school.rooms.size
  claim (result is none) == holds_all_month(school, room, month)

  for weekday in Weekday.all {
    session = Session { room, month, weekday }
    if fault_in(school, session) is some(fault) { return Trouble { session, fault } }
  }

  none
}

// Whether there are too many children, even if some are the wrong age too.
fn crowding_in(school: School, session: Session) -> Fault? {
  require session.room < school.rooms.size
  claim (result is none) == every date: Date {
    if falls_on(date, session.month, session.weekday) {
      not is_crowded_on(school, session.room, session.month, session.weekday, date)
    }
  }

  (try tally(school, session)).crowding(school, session)
}

// A crowded session that has someone who wasn't planned there.
fn new_crowd_in(planned: [Child], school: School, room: Size, month: Month) -> Trouble? {
  require room < school.rooms.size
  claim (result is none) == is_no_worse_in(planned, school, room, month)

  for weekday in Weekday.all {
    session = Session { room, month, weekday }
    has_someone_new = any at, child in school.children {
      session.has(child) and not (at < planned.size and session.has(planned[at]))
    }

    if has_someone_new and crowding_in(school, session) is some(fault) {
      return Trouble { session, fault }
    }
  }

  none
}

pub fn adds_to_a_look_ahead_crowd(planned: [Child], school: School) -> Bool {
  claim result != is_no_worse(planned, school)

  any month in school.end_month()..school.horizon() {
    any room in 0..school.rooms.size { new_crowd_in(planned, school, room, month) is not none }
  }
}

// The trouble that a change from `planned` answers for in one room and month. The year has to hold,
// and so do any look-ahead months that are to be cleared. In the rest, nothing may get worse.
pub fn trouble_that_counts(
  planned: [Child],
  school: School,
  room: Size,
  month: Month,
  months_to_clear: Size = 0,
) -> Trouble? {
  if month < school.end_month() + months_to_clear {
    trouble_in(school, room, month)
  } else {
    new_crowd_in(planned, school, room, month)
  }
}
