// The year's trouble, gathered into a list that's short enough to read, and a chain that mends it.
import ./ages { is_too_old, is_too_young }
import ./calendar { Month, Weekday, months_from }
import ./chain { Chain }
import ./child { Child }
import ./daily { holds_all_month }
import ./figures { Figures, week_of }
import ./reasons { Reason, reasons_for }
import ./school { School }
import ./search { Search }
import ./sessions { Session, trouble_in, youngest_in }

pub type Cause =
  | too_young(child: Size)
  | too_old(child: Size)
  | no_teacher
  | over_capacity(present: Int)
  | over_ratio(youngest: Child, ratio: Int, places: Int)

// `days` is empty if the cause is a child's age.
pub data Problem { room: Size, cause: Cause, days: List<Weekday>, from: Month, through: Month }

pub fn problems_in(school: School, open: Month) -> List<Problem> {
  problems_between(school, open, school.end_month())
}

// A month outside the year has none. One that's in the look-ahead is listed with the rest of that.
pub fn problems_during(school: School, month: Month) -> List<Problem> {
  if school.first_month <= month < school.end_month() { problems_of(school, month) } else { [] }
}

// The problems in the look-ahead months that aren't over.
pub fn look_ahead_problems(school: School, this_month: Month) -> List<Problem> {
  problems_between(school, max(this_month, school.end_month()), school.horizon())
}

fn problems_between(school: School, first: Month, until: Month) -> List<Problem> {
  var problems: List<Problem> = []
  for month in months_from(first, until) {
    for found in problems_of(school, month) {
      if problems.find_where(earlier => earlier.goes_on_as(found)) is some(at) {
        problems[at].through = month
      } else {
        problems.push(found)
      }
    }
  }

  problems
}

fn problems_of(school: School, month: Month) -> List<Problem> {
  var problems: List<Problem> = []
  for room in 0..school.rooms.size {
    problems += age_problems(school, room, month) + crowding_problems(school, room, month)
  }

  problems
}

fn Problem.goes_on_as(self, next: Problem) -> Bool {
  @through + 1 == next.from and @room == next.room and @cause == next.cause and @days == next.days
}

fn age_problems(school: School, room: Size, month: Month) -> List<Problem> {
  var causes: List<Cause> = []
  for at, child in school.children {
    if child.room_in(month) != room { continue }
    if is_too_young(child, school.rooms[room], month) { causes.push(:too_young(at)) }
    if is_too_old(child, school.rooms[room], month) { causes.push(:too_old(at)) }
  }

  causes.map(cause => Problem { room, cause, days: [], from: month, through: month })
}

fn crowding_problems(school: School, room: Size, month: Month) -> List<Problem> {
  var problems: List<Problem> = []
  for day in week_of(school, room, month).filter(day => day.free() < 0) {
    cause = crowding_cause(school, Session { room, month, weekday: day.weekday }, day)
    if problems.find_where(other => other.cause == cause) is some(at) {
      problems[at].days.push(day.weekday)
    } else {
      problems.push(Problem { room, cause, days: [day.weekday], from: month, through: month })
    }
  }

  problems
}

fn crowding_cause(school: School, session: Session, day: Figures) -> Cause {
  if day.places == school.rooms[session.room].capacity { return :over_capacity(day.present) }
  if day.places == 0 { return :no_teacher }

  (some(youngest), some(ratio)) =
    (youngest_in(school, session), day.ratio) else panic("a crowded room is empty")
  :over_ratio(youngest, ratio, day.places)
}

pub data Mend { chain: Chain, reasons: List<Reason> }

// It's none if the search finds no chain that clears all of the trouble.
pub fn mend_for(school: School, open: Month) -> Mend? {
  // A chain may add a child, or be checked from any month. A mend adds nobody, and covers them all.
  claim if result is some(mend) {
    mend.chain.before == school
      and mend.chain.open == open
      and mend.chain.after.children.size == school.children.size
  }

  mend_by(Search { school, open })
}

// The shortest chain that clears as many look-ahead months as any can, counting from the first.
// It's none if the search finds no chain that clears the first one with trouble.
pub fn look_ahead_mend_for(school: School, open: Month) -> Mend? {
  // No family is moved for a chain that clears nothing.
  claim if result is some(mend) {
    mend.chain.before == school
      and mend.chain.open == open
      and mend.chain.after.children.size == school.children.size
      and holds_until(mend.chain.after) > holds_until(school)
  }

  // A chain that clears a month clears those before it, so the first that fails ends the search.
  var best: Mend? = none, cleared = holds_until(school)
  while cleared < school.horizon() {
    months_to_clear = cleared + 1 - school.end_month()
    mend = mend_by(Search { school: copy school, open, months_to_clear }) else break
    reached = holds_until(mend.chain.after)
    if reached <= cleared { panic("the search's plan doesn't clear its month") }
    cleared = reached
    best = mend
  }

  best
}

fn mend_by(search: Search) -> Mend? {
  :found(links) = search.run() else return none
  Mend {
    chain: try Chain.checked(search.school, search.plan_after(links), search.open),
    reasons: reasons_for(search, links),
  }
}

// The first look-ahead month that has trouble, or else the month after them all.
pub fn holds_until(school: School) -> Month {
  claim school.end_month() <= result <= school.horizon()
  claim every month in school.end_month()..result {
    every room in 0..school.rooms.size { holds_all_month(school, room, month) }
  }

  claim if result < school.horizon() {
    any room in 0..school.rooms.size { not holds_all_month(school, room, result) }
  }

  for month in school.end_month()..school.horizon() {
    for room in 0..school.rooms.size {
      if trouble_in(school, room, month) is not none { return month }
    }
  }

  school.horizon()
}
