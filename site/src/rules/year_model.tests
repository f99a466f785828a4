// A slow, plain planner to compare the real one with. It tries every chain, and every path under
// each. It shares only the types and the calendar with the real one, so keep the two apart.
import ./calendar { Month, Weekday, age_on, first_date, last_date, months_from }
import ./child { Birthday, Child, Step }
import ./school { School }

// A plan that holds, and how many dates were changed to reach it.
pub data Plan { children: List<Child>, moves: Size }

// Every plan that a chain may lead to. Adding a child never mends a plan, so one that's in trouble
// can be dropped before the rest are added.
pub fn every_plan(school: School, open: Month) -> List<Plan> {
  var plans: List<Plan> = [Plan { children: [], moves: 0 }]
  for child in school.children {
    var longer: List<Plan> = []
    for steps in every_dating(child.steps, open, school.first_month + 12) {
      moved = Child { ..child, steps }
      if not holds(school, [moved], open) { continue }
      for plan in plans {
        moves = plan.moves + steps.count(step => not child.steps.has(step))
        if moves > school.longest_chain { continue }
        children = plan.children + [moved]
        if holds(school, children, open) { longer.push(Plan { children, moves }) }
      }
    }

    plans = longer
  }

  plans
}

// All months after the year are alike, so each move needs only one of them.
fn every_dating(steps: [Step], open: Month, end: Month) -> List<List<Step>> {
  last = steps[steps.size - 1]
  if steps.size == 1 { return [[last]] }

  var months: List<Month> = [last.month]
  if not last.is_promised and last.month >= open {
    months += months_from(open, end + steps.size - 1).filter(month => month != last.month)
  }

  every_dating(steps[..steps.size - 1], open, end).flat_map(earlier => {
    months
      .filter(month => month > earlier[earlier.size - 1].month)
      .map(month => earlier + [Step { ..last, month }])
  })
}

pub fn holds(school: School, children: [Child], open: Month) -> Bool {
  every month in open..school.first_month + 12 {
    every room in 0..school.rooms.size {
      class = children.filter(child => is_in(child, room, month))
      class.is_empty() or Weekday.all.all(day => holds_on(school, class, room, month, day))
    }
  }
}

fn is_in(child: Child, room: Size, month: Month) -> Bool {
  if child.last_month is some(last) and last < month { return false }
  child.steps.last_where(step => step.month <= month)?.room == room
}

fn holds_on(school: School, class: [Child], at: Size, month: Month, day: Weekday) -> Bool {
  room = school.rooms[at]
  present = class.count(child => child.days.has(day))
  present <= room.capacity and class.all(child => {
    if not child.days.has(day) { return true }
    age = age_on(child.born, first_date(month, day))
    band = school.bands.last_where(each => each.from_age <= age) else return false
    age >= room.from_age
      and age_on(child.born, last_date(month, day)) < room.until_age
      and present <= room.teachers[Int(day)] * band.ratio
  })
}

// The days that one plan leaves free for a newcomer, by open month and then by room.
pub data Vacancies { moves: Size, days: List<List<List<Weekday>>> }

pub fn every_vacancy(school: School, born: Birthday, open: Month) -> List<Vacancies> {
  every_plan(school, open).map(plan => Vacancies {
    moves: plan.moves,
    days: months_from(open, school.first_month + 12)
      .map(month => List.filled_by(school.rooms.size, room => free_days(school, plan, born, Step {
        month,
        room,
      }))),
  })
}

fn free_days(school: School, plan: Plan, born: Birthday, step: Step) -> List<Weekday> {
  newcomer = Child { id: -1, name: "Juno", born, days: Weekday.all, steps: [step] }
  class = plan.children.filter(child => is_in(child, step.room, step.month)) + [newcomer]
  Weekday.all.filter(day => holds_on(school, class, step.room, step.month, day))
}

// For a start this many months after the first open one. It's none if that's blocked.
pub fn fewest_moves(school: School, vacancies: [Vacancies], week: [Weekday], later: Size) -> Size? {
  vacancies
    .filter_map(free => {
      has_path = any room in 0..school.rooms.size {
        can_go_on(school, free.days[later..], week, room)
      }

      if has_path { some(free.moves) } else { none }
    })
    .min()
}

// Whether she can spend the first of these months in this room, and go on through the rest.
fn can_go_on(school: School, months: [List<List<Weekday>>], week: [Weekday], room: Size) -> Bool {
  if months.is_empty() { return true }
  week.all(day => months[0][room].has(day)) and any next in room..school.rooms.size {
    (next == room or school.rooms[next].until_age > school.rooms[room].until_age)
      and can_go_on(school, months[1..], week, next)
  }
}

// Every week that has as many days as this one, and all but one of its days.
pub fn near_weeks(week: [Weekday]) -> List<List<Weekday>> {
  List
    .filled_by(32, bits => Weekday.all.filter(day => ((bits >> Int(day)) & 1) == 1))
    .filter(other => other.size == week.size and other.count(day => not week.has(day)) == 1)
}
