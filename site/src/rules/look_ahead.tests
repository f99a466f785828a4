// Compares the planner with year_model.tests in schools that look ahead past the year's end.
import random
import time { Date }
import ./applicant { Applicant }
import ./calendar { Month, Weekday, first_of, months_from }
import ./chain { Chain }
import ./child { Child, Step }
import ./fixtures { child_named, juno, room_named, school_with, sep }
import ./problems { holds_until, look_ahead_mend_for, look_ahead_problems, mend_for }
import ./school { Band, Room, School }
import ./verdicts { verdict_for }
import ./year_model { every_plan, every_vacancy, fewest_moves_for, holds, months_clear }

// Only the year's last two months are open.
pub const july: Month = sep + 10

test "a start takes the fewest moves that make nothing worse later, or else is blocked" {
  set_time_limit(240s)
  var answers = Set<Size?>(), dearer = 0, despite_trouble = 0, outgrowing = 0
  for seed in 0..3000 {
    (school, applicant) = look_ahead_question(seed)
    vacancies = every_vacancy(school, applicant.born, july)
    for start in months_from(july, school.end_month()) {
      fewest = fewest_moves_for(school, vacancies, applicant, start, july)
      answers.add(fewest)
      match verdict_for(school, applicant, start, july) {
        :offer(offer) => {
          expect (seed, some(offer.chain.changes().size)) == (seed, fewest)
          expect (seed, has_slack(offer.chain)) == (seed, false)
          if not look_ahead_problems(offer.chain.after, july).is_empty() { despite_trouble += 1 }
          if offer.newcomer().last_month != applicant.last_month { outgrowing += 1 }
        }
        :blocked => expect (seed, fewest) == (seed, none)
        :undecided => panic("this school is too small to give up on")
      }

      if verdict_for(School { ..school, look_ahead: 0 }, applicant, start, july) is :offer(offer)
          and fewest != offer.chain.changes().size {
        dearer += 1
      }
    }
  }

  // The schools are varied enough for the comparison to mean something.
  expect answers.has(none) and every moves in 0..=3 { answers.has(moves) }
  expect dearer >= 300 and despite_trouble >= 300 and outgrowing >= 10
}

test "a mend of the year takes the fewest moves that make nothing worse later, or there's none" {
  set_time_limit(240s)
  var answers = Set<Size?>(), dearer = 0
  for seed in 0..1500 {
    var dice = random.new(seed)
    var school = look_ahead_question(seed).0

    // Some moves are brought into the year by hand, whatever trouble that causes.
    for at in 0..school.children.size {
      child = copy school.children[at]
      if child.steps.size == 1 or dice.below(2) == 0 { continue }
      school.children[at] = child.redated(1, july + dice.below(2)) else child
    }

    fewest = every_plan(school, july).map(plan => plan.moves).min()
    mend = mend_for(school, july)
    expect (seed, mend?.chain.changes().size) == (seed, fewest)
    expect not (mend is some(found) and has_slack(found.chain))
    answers.add(fewest)
    if mend_for(School { ..school, look_ahead: 0 }, july)?.chain.changes().size != fewest {
      dearer += 1
    }
  }

  expect answers.has(none) and every moves in 0..=3 { answers.has(moves) }
  expect dearer >= 20
}

test "a later mend clears as many months as any chain can, by the shortest that does" {
  set_time_limit(240s)
  var answers = Set<Size?>(), partial = 0
  for seed in 0..3000 {
    school = look_ahead_question(seed).0
    at_first = months_clear(school, school.children)
    expect look_ahead_problems(school, july).first()?.from
      == if at_first < school.look_ahead { some(school.end_month() + at_first) } else { none }

    best = every_plan(school, july)
      .map(plan => (months_clear(school, plan.children), plan.moves))
      .filter(plan => plan.0 > at_first)
      .min_by(plan => (-plan.0, plan.1))
    mend = look_ahead_mend_for(school, july)
    expect (seed, mend?.chain.changes().size) == (seed, best?.1)
    answers.add(best?.1)

    chain = mend?.chain else continue
    months = holds_until(chain.after) - school.end_month()
    expect (seed, some(months)) == (seed, best.map(plan => Int(plan.0)))
    expect (seed, has_slack(chain, clears: months)) == (seed, false)
    if months < school.look_ahead { partial += 1 }
  }

  expect answers.has(none) and every moves in 1..=3 { answers.has(moves) }
  expect partial >= 100
}

test "a family isn't moved further just to keep the newcomer to her usual month" {
  // Juno would usually move in September, and is too old for Robins in December.
  rooms = [
    room_named("Robins", 21, 39),
    room_named("Finches", 31, 60, places: 1),
    room_named("Owls", 45, 72),
  ]

  ada = child_named("Ada", "2024-06-10", [(sep, 1), (sep + 17, 2)])
  school = School { ..school_with(rooms, [ada]), look_ahead: 6 }
  applicant = juno(born: "2025-09-14", days: [:thursday])
  :offer(offer) = verdict_for(school, applicant, sep, sep) else panic("there's no offer")
  expect offer.chain.changes().map(change => change.to) == [sep + 15]
  expect offer.newcomer().steps[1].month == sep + 15
}

// Whether any one of the chain's moves could be nearer to its old month, and still clear this many
// look-ahead months.
fn has_slack(chain: Chain, clears: Int = 0) -> Bool {
  chain.changes().any(change => {
    months_from(min(change.from, change.to) + 1, max(change.from, change.to)).any(month => {
      var nearer = copy chain.after
      nearer.children[change.child] =
        nearer.children[change.child].redated(change.step, month) else return false
      Chain.checked(chain.before, nearer, chain.open) is not none
        and months_clear(nearer, nearer.children) >= clears
        and nearer.children[change.child].steps.count(
          step => not chain.after.children[change.child].steps.has(step)
        ) == 1
    })
  })
}

// The year holds, and the months after it have whatever trouble comes up.
pub fn look_ahead_question(seed: Int) -> (School, Applicant) {
  var dice = random.new(seed)
  var school = look_ahead_school(edit dice)
  most = 2 + dice.below(4)
  for id in 0..20 {
    children = school.children + [look_ahead_child(school, id, edit dice)]
    if children.size <= most and holds(school, children, july) { school.children = children }
  }

  born = Date { ..first_of(july - 29 - dice.below(9)), day: 1 + dice.below(28) }
  last_month: Month? = if dice.below(3) == 0 { july + dice.below(8) } else { none }
  (school, Applicant { name: "Juno", born, days: [:monday, :thursday], last_month })
}

// Each room has one teacher, who may take two of the older children. A room may be outgrown sooner
// than the one before it.
fn look_ahead_school(edit dice: random.Rng) -> School {
  var rooms: List<Room> = []
  for at in 0..4 {
    from_age = 27 + 3 * at + dice.below(3)
    until_age = from_age + 5 + dice.below(8) + (if at == 3 { 4 } else { 0 })
    room = room_named("Room {at}", from_age, until_age, places: 1 + dice.below(3) / 2)
    rooms.push(Room { ..room, teachers: [1; 5] })
  }

  School {
    ..school_with(rooms, []),
    bands: [Band { from_age: 0, ratio: 1 }, Band { from_age: 32 + dice.below(6), ratio: 2 }],
    longest_chain: 1 + dice.below(3),
    look_ahead: 1 + dice.below(if dice.below(4) == 0 { 12 } else { 5 }),
  }
}

// Each move is at about the age when its room begins to suit. Some children start after the year.
fn look_ahead_child(school: School, id: Int, edit dice: random.Rng) -> Child {
  var latest = Step { month: july - 1 + max(0, dice.below(12) - 6), room: dice.below(3) }
  birth_month: Month = latest.month - school.rooms[latest.room].from_age - 1 - dice.below(3)
  var steps: List<Step> = [latest]
  for room in steps[0].room + 1..4 {
    if dice.below(4) == 0 { continue }
    month = max(latest.month + 1, birth_month + school.rooms[room].from_age + dice.below(5))
    latest = Step { month, room, is_promised: dice.below(8) == 0 }
    steps.push(latest)
  }

  weeks: List<List<Weekday>> = [[:monday], [:thursday], [:monday, :thursday]]
  Child {
    id,
    name: "Kim {id}",
    born: Date { ..first_of(birth_month), day: 1 + dice.below(28) },
    days: weeks[dice.below(3)],
    last_month: if dice.below(3) == 0 { steps[0].month + 1 + dice.below(8) } else { none },
    steps,
  }
}
