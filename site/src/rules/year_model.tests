// A slow, plain planner to compare the real one with. It tries every chain, and every path under
// each. It shares only the types and the calendar with the real one, so keep the two apart.
import ./applicant { Applicant }
import ./calendar { Month, Weekday, age_on, first_date, last_date, month_of, months_from }
import ./child { Birthday, Child, Step }
import ./school { Room, School }

// A plan that holds, and how many dates were changed to reach it.
pub data Plan { children: List<Child>, moves: Size }

// Every plan that a chain may lead to. Adding a child never mends a plan, so one that's in trouble
// can be dropped before the rest are added.
pub fn every_plan(school: School, open: Month) -> List<Plan> {
  var plans: List<Plan> = [Plan { children: [], moves: 0 }]
  for child in school.children {
    var longer: List<Plan> = []
    for moved in every_year_for(school, child, open) {
      for plan in plans {
        moves = plan.moves + moves_between(child, moved)
        if moves > school.longest_chain { continue }
        children = plan.children + [moved]
        if holds(school, children, open) and is_no_worse(school, children) {
          longer.push(Plan { children, moves })
        }
      }
    }

    plans = longer
  }

  plans
}

fn moves_between(child: Child, moved: Child) -> Size {
  moved.steps.count(step => not child.steps.has(step))
}

// Children only compete for places in the year and the look-ahead. So of the datings that give a
// child the same rooms in those, one with the fewest moves stands for the rest.
fn every_year_for(school: School, child: Child, open: Month) -> List<Child> {
  var best = Map<List<Size?>, Child>()
  datings = every_dating(school, child, child.steps, open).map(steps => Child { ..child, steps })
  for moved in datings.sorted_by(moved => moves_between(child, moved)) {
    year = months_from(open, first_unchecked(school)).map(month => room_of(moved, month))
    if not best.has(year) and holds(school, [moved], open) and keeps_ages(school, child, moved) {
      best[year] = moved
    }
  }

  best.values()
}

fn every_dating(school: School, child: Child, steps: [Step], open: Month) -> List<List<Step>> {
  last = steps[steps.size - 1]
  if steps.size == 1 { return [[last]] }

  var months: List<Month> = [last.month]
  if not last.is_promised and last.month >= open {
    months += new_months(school, child, last.room, open).filter(month => month != last.month)
  }

  every_dating(school, child, steps[..steps.size - 1], open).flat_map(earlier => {
    months
      .filter(month => month > earlier[earlier.size - 1].month)
      .map(month => earlier + [Step { ..last, month }])
  })
}

// A move's new month is one that its room suits, in any year, or one after the child has left.
// Those last are all alike, so there only have to be enough for each move to have its own.
fn new_months(school: School, child: Child, room: Size, open: Month) -> List<Month> {
  outgrown: Month = month_of(child.born) + school.rooms[room].until_age + 1
  suiting = months_from(open, outgrown).filter(month => fits(child, school.rooms[room], month))
  last = child.last_month else return suiting
  suiting.filter(month => month <= last) + months_from(max(open, last + 1), last + child.steps.size)
}

// Wherever the child is in another room than was planned, it suits them.
fn keeps_ages(school: School, child: Child, moved: Child) -> Bool {
  latest = max(child.steps[child.steps.size - 1].month, moved.steps[moved.steps.size - 1].month)
  every month in child.steps[0].month..latest {
    if room_of(moved, month) is some(room) and room != room_of(child, month) {
      fits(child, school.rooms[room], month)
    }
  }
}

fn fits(child: Child, room: Room, month: Month) -> Bool {
  child.days.all(day => {
    age_on(child.born, first_date(month, day)) >= room.from_age
      and age_on(child.born, last_date(month, day)) < room.until_age
  })
}

pub fn holds(school: School, children: [Child], open: Month) -> Bool {
  every month in open..school.first_month + 12 {
    every room in 0..school.rooms.size { holds_in(school, children, room, month) }
  }
}

pub fn holds_in(school: School, children: [Child], room: Size, month: Month) -> Bool {
  class = children.filter(child => room_of(child, month) == room)
  class.is_empty() or Weekday.all.all(day => holds_on(school, class, room, month, day))
}

fn first_unchecked(school: School) -> Month { school.first_month + 12 + school.look_ahead }

// In a look-ahead month, a child is only in a crowded room if the school's plan had them there.
pub fn is_no_worse(school: School, children: [Child]) -> Bool {
  every month in school.first_month + 12..first_unchecked(school) {
    every child in children {
      if room_of(child, month) is some(room) and room != planned_room(school, child.id, month) {
        class = children.filter(other => room_of(other, month) == room)
        not child.days.any(day => is_crowded(school, class, room, month, day))
      }
    }
  }
}

fn planned_room(school: School, id: Int, month: Month) -> Size? {
  room_of(try school.children.first_where(child => child.id == id), month)
}

fn is_crowded(school: School, class: [Child], at: Size, month: Month, day: Weekday) -> Bool {
  present = class.filter(child => child.days.has(day))
  youngest = present.max_by(child => child.born) else return false
  age = max(0, age_on(youngest.born, first_date(month, day)))
  ratio = school.bands.last_where(band => band.from_age <= age)?.ratio else panic("there's no band")
  present.size > min(school.rooms[at].capacity, school.rooms[at].teachers[Int(day)] * ratio)
}

fn room_of(child: Child, month: Month) -> Size? {
  if child.last_month is some(last) and last < month { return none }
  child.steps.last_where(step => step.month <= month)?.room
}

fn holds_on(school: School, class: [Child], at: Size, month: Month, day: Weekday) -> Bool {
  room = school.rooms[at]
  present = class.count(child => child.days.has(day))
  present <= room.capacity and class.all(child => {
    if not child.days.has(day) { return true }
    age = age_on(child.born, first_date(month, day))
    band = school.bands.last_where(each => each.from_age <= age) else return false
    age >= room.from_age
      and age_on(child.born, last_date(month, day)) < room.until_age
      and present <= room.teachers[Int(day)] * band.ratio
  })
}

// How many look-ahead months hold outright, counting from the first.
pub fn months_clear(school: School, children: [Child]) -> Size {
  months = months_from(school.first_month + 12, first_unchecked(school))
  months.find_where(month => any room in 0..school.rooms.size {
    not holds_in(school, children, room, month)
  }) else months.size
}

// The days that one plan leaves free for a newcomer, by open month and then by room.
pub data Vacancies { moves: Size, days: List<List<List<Weekday>>> }

pub fn every_vacancy(school: School, born: Birthday, open: Month) -> List<Vacancies> {
  every_plan(school, open).map(plan => Vacancies {
    moves: plan.moves,
    days: months_from(open, first_unchecked(school))
      .map(month => List.filled_by(school.rooms.size, room => free_days(school, plan, born, Step {
        month,
        room,
      }))),
  })
}

fn free_days(school: School, plan: Plan, born: Birthday, step: Step) -> List<Weekday> {
  newcomer = Child { id: -1, name: "Juno", born, days: Weekday.all, steps: [step] }
  class = plan.children.filter(child => room_of(child, step.month) == step.room) + [newcomer]
  Weekday.all.filter(day => if step.month < school.first_month + 12 {
    holds_on(school, class, step.room, step.month, day)
  } else {
    fits(Child { ..newcomer, days: [day] }, school.rooms[step.room], step.month)
      and not is_crowded(school, class, step.room, step.month, day)
  })
}

// For a start this many months after the first open one. It's none if that's blocked.
pub fn fewest_moves(school: School, vacancies: [Vacancies], week: [Weekday], later: Size) -> Size? {
  vacancies
    .filter_map(free => {
      has_path = any room in 0..school.rooms.size {
        can_go_on(school, free.days[later..], week, room)
      }

      if has_path { some(free.moves) } else { none }
    })
    .min()
}

// The same, for a child who may leave: when her family says, or else before the first look-ahead
// month in which she'd be too old for every room.
pub fn fewest_moves_for(
  school: School,
  vacancies: [Vacancies],
  applicant: Applicant,
  start: Month,
  open: Month,
) -> Size? {
  outgrown = months_from(school.first_month + 12, first_unchecked(school)).first_where(month => {
    school.rooms.all(room => {
      applicant.days.any(day => age_on(applicant.born, last_date(month, day)) >= room.until_age)
    })
  })

  gone = applicant.last_month.map(last => last + 1) else outgrown else first_unchecked(school)
  if gone <= start { return none }
  while_there =
    vacancies.map(free => Vacancies { ..free, days: free.days[..min(gone - open, free.days.size)] })
  fewest_moves(school, while_there, applicant.days, start - open)
}

// Whether she can spend the first of these months in this room, and go on through the rest.
fn can_go_on(school: School, months: [List<List<Weekday>>], week: [Weekday], room: Size) -> Bool {
  if months.is_empty() { return true }
  week.all(day => months[0][room].has(day)) and any next in room..school.rooms.size {
    (next == room or school.rooms[next].until_age > school.rooms[room].until_age)
      and can_go_on(school, months[1..], week, next)
  }
}

// Every week that has as many days as this one, and all but one of its days.
pub fn near_weeks(week: [Weekday]) -> List<List<Weekday>> {
  List
    .filled_by(32, bits => Weekday.all.filter(day => ((bits >> Int(day)) & 1) == 1))
    .filter(other => other.size == week.size and other.count(day => not week.has(day)) == 1)
}
