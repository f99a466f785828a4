// Compares all that a family is told with what year_model.tests finds, over a whole year and week.
import random
import time { Date }
import ./applicant { Applicant }
import ./calendar { Month, Weekday, first_of, months_from }
import ./child { Child, Step }
import ./fixtures { school_of, sep }
import ./outlook {
  Chance, earliest_start, earliest_without_moves, may_miss_a_start, other_days, outlook_for,
}
import ./problems { mend_for, problems_in }
import ./school { Band, Room, School }
import ./search { Search }
import ./year_model { every_plan, every_vacancy, fewest_moves, fewest_moves_for, holds, near_weeks }

test "each month's mark, the earliest start and the other days are those of a plain planner" {
  set_time_limit(300s)
  var answers = Set<Size?>(), swaps = Set<Size>(), waits = Set<Int?>()
  for seed in 0..100 {
    Question { school, applicant, open } = take random_question(seed)
    months = months_from(open, school.end_month())
    vacancies = every_vacancy(school, applicant.born, open)
    fewest = months.map(month => fewest_moves(school, vacancies, applicant.days, month - open))
    outlook = outlook_for(school, applicant, open)
    expect (seed, outlook.map(prospect => prospect.chance)) == (seed, fewest.map(chance_of))

    for later, wanted in months {
      earliest = months[later..].first_where(month => fewest[month - open] is not none)
      expect earliest_start(outlook, wanted) == earliest and not may_miss_a_start(outlook, wanted)
      expect earliest_without_moves(outlook, wanted)
        == months[later..].first_where(month => fewest[month - open] == 0)
      answers.add(fewest[later])
      waits.add(earliest.map(month => month - wanted))

      // The page only suggests other days for a month that's blocked.
      if earliest == wanted { continue }
      weeks = near_weeks(applicant.days)
        .filter(week => fewest_moves(school, vacancies, week, later) is not none)
      suggested = other_days(school, applicant, wanted, open)
      expect suggested.size == weeks.size and weeks.all(week => suggested.any(days => days == week))
      swaps.add(weeks.size)
    }
  }

  // The schools are varied enough for the comparison to mean something.
  expect answers.has(none) and every moves in 0..=3 { answers.has(moves) }
  expect waits.has(none) and every months in 0..=8 { waits.has(months) }
  expect every weeks in 0..=3 { swaps.has(weeks) }
}

test "with a look-ahead and a last month, the marks and the other days are a plain planner's too" {
  set_time_limit(300s)
  var answers = Set<Size?>(), swaps = 0
  for seed in 0..200 {
    question = random_question(seed)
    (school, open) = (School { ..question.school, look_ahead: 1 + seed % 12 }, question.open)
    last_month: Month? = if seed % 3 == 0 { school.first_month + 6 + seed % 14 } else { none }
    applicant = Applicant { ..question.applicant, last_month }
    vacancies = every_vacancy(school, applicant.born, open)
    months = months_from(open, school.end_month())
    fewest = months.map(month => fewest_moves_for(school, vacancies, applicant, month, open))
    expect (seed, outlook_for(school, applicant, open).map(prospect => prospect.chance))
      == (seed, fewest.map(chance_of))

    for later, wanted in months {
      answers.add(fewest[later])
      if fewest[later] is not none { continue }
      weeks = near_weeks(applicant.days).filter(days => {
        fewest_moves_for(school, vacancies, Applicant { ..applicant, days }, wanted, open)
          is not none
      })

      suggested = other_days(school, applicant, wanted, open)
      expect suggested.size == weeks.size and weeks.all(week => suggested.any(days => days == week))
      swaps += weeks.size
    }
  }

  expect swaps > 0 and answers.has(none) and every moves in 0..=2 { answers.has(moves) }
}

test "a year in trouble is mended if any chain would do it, and by the shortest" {
  set_time_limit(120s)
  var answers = Set<Size?>()
  for seed in 0..80 {
    (school, open) = troubled_year(seed)
    fewest = every_plan(school, open).map(plan => plan.moves).min()
    expect (seed, mend_for(school, open)?.chain.changes().size) == (seed, fewest)
    expect problems_in(school, open).is_empty() == holds(school, school.children, open)
    answers.add(fewest)
  }

  expect answers.has(none) and every moves in 0..=3 { answers.has(moves) }
}

test "wherever a search is cut short, it gives up or has the full search's answer" {
  set_time_limit(120s)
  var cut_short = 0
  for seed in 0..80 {
    (school, open) = troubled_year(seed)
    search = Search { school, open }
    full = search.run()
    for budget in 0..12 {
      outcome = search.run(budget: budget)
      if outcome == :gave_up and full is :found(_) and budget > 0 { cut_short += 1 }
      expect outcome == :gave_up or outcome == full
    }
  }

  expect cut_short >= 20
}

// Some moves have been changed by hand, whatever trouble that causes.
pub fn troubled_year(seed: Int) -> (School, Month) {
  Question { school, open, .. } = take random_question(seed)
  var dice = random.new(seed)
  var children: List<Child> = []
  for child in school.children {
    months = if dice.below(2) == 0 { dice.below(7) - 3 } else { 0 }
    moved = if child.steps.size > 1 {
      child.redated(1, child.steps[1].month + months)
    } else {
      none
    }

    children.push(moved else child)
  }

  (School { ..school, children }, open)
}

fn chance_of(fewest: Size?) -> Chance { :works(fewest else return :blocked) }

pub data Question { school: School, applicant: Applicant, open: Month }

// Four small rooms, filled until few more children fit, in a year that may begin in any month.
// Three years in four are wholly open.
pub fn random_question(seed: Int) -> Question {
  var dice = random.new(seed)
  first_month = sep + dice.below(24)
  open: Month = first_month + if seed % 4 == 0 { dice.below(12) } else { 0 }
  var school = School {
    ..school_of([]),
    first_month,
    bands: [Band { from_age: 0, ratio: 1 }, Band { from_age: 28 + dice.below(8), ratio: 2 }],
    longest_chain: min(3, dice.below(7)),
    rooms: random_rooms(edit dice),
  }

  for id in 0..80 {
    children = school.children + [random_child(school, id, edit dice)]
    if children.size <= 9 and holds(school, children, open) { school.children = children }
  }

  born = birthday_in(first_month - 20 - dice.below(14), edit dice)
  Question {
    school,
    applicant: Applicant { name: "Juno", born, days: random_week(edit dice) },
    open,
  }
}

// Some rooms are a second class of the one before, and some keep children longer than the next.
fn random_rooms(edit dice: random.Rng) -> List<Room> {
  var rooms: List<Room> = []
  for id in 0..4 {
    var room = Room {
      id,
      name: "Room {id}",
      from_age: 22 + 4 * id + dice.below(2),
      until_age: if id == 3 { 50 } else { 29 + 4 * id + dice.below(3) + 6 * (dice.below(8) / 7) },
      capacity: 1 + dice.below(3) / 2,
      teachers: [1; 5],
    }

    if id is 1 | 2 and dice.below(6) == 0 {
      room.from_age = rooms[id - 1].from_age
      rooms[id - 1].until_age = room.until_age
    }

    if dice.below(4) == 0 { room.teachers[dice.below(5)] = dice.below(3) }
    rooms.push(room)
  }

  rooms
}

// Each move is at about the age when its room begins to suit the child.
fn random_child(school: School, id: Int, edit dice: random.Rng) -> Child {
  var latest = Step { month: school.first_month - 4 + dice.below(14), room: dice.below(7) / 2 }
  birth_month: Month = latest.month - school.rooms[latest.room].from_age - 1 - dice.below(4)
  var steps: List<Step> = [latest]
  for room in steps[0].room + 1..4 {
    if dice.below(6) == 0 { continue }
    month = max(latest.month + 1, birth_month + school.rooms[room].from_age + 1 + dice.below(4))
    latest = Step { month, room, is_promised: dice.below(6) == 0 }
    steps.push(latest)
  }

  Child {
    id,
    name: "Kim {id}",
    born: birthday_in(birth_month, edit dice),
    days: random_week(edit dice),
    last_month: if dice.below(2) == 0 { steps[0].month + 2 + dice.below(9) } else { none },
    steps,
  }
}

fn birthday_in(month: Month, edit dice: random.Rng) -> Date {
  first = first_of(month)
  Date.of(first.year, first.month, 1 + dice.below(31)) else first
}

fn random_week(edit dice: random.Rng) -> List<Weekday> {
  bits = 1 + dice.below(31)
  Weekday.all.filter(day => ((bits >> Int(day)) & 1) == 1)
}
