// Compares the planner with year_model.tests in schools whose chains reach past the year's end.
import random
import time { Date }
import ./applicant { Applicant }
import ./calendar { Month, Weekday, first_of, months_from }
import ./chain { Chain }
import ./child { Child, Step }
import ./fixtures { room_named, school_with, sep }
import ./problems { mend_for }
import ./school { Room, School }
import ./verdicts { verdict_for }
import ./year_model { every_plan, every_vacancy, fewest_moves, holds }

// Only the year's last three months are open.
pub const june: Month = sep + 9

test "near the year's end, a start takes the fewest moves that keep ages, or else is blocked" {
  set_time_limit(240s)
  var answers = Set<Size?>(), reaches = Set<Int>()
  for seed in 0..3000 {
    (school, applicant) = year_end_question(seed)
    vacancies = every_vacancy(school, applicant.born, june)
    for start in months_from(june, school.end_month()) {
      fewest = fewest_moves(school, vacancies, applicant.days, start - june)
      answers.add(fewest)
      match verdict_for(school, applicant, start, june) {
        :offer(offer) => {
          expect (seed, some(offer.chain.changes().size)) == (seed, fewest)
          reaches.add(reach_of(offer.chain))
        }
        :blocked => expect (seed, fewest) == (seed, none)
        :undecided => panic("this school is too small to give up on")
      }
    }
  }

  // The schools are varied enough for the comparison to mean something.
  expect answers.has(none) and every moves in 0..=3 { answers.has(moves) }
  expect every months in 0..=3 { reaches.has(months) }
}

test "near the year's end, a mend takes the fewest moves that keep ages, or else there's none" {
  set_time_limit(120s)
  var answers = Set<Size?>(), reaches = Set<Int>()
  for seed in 0..1500 {
    var dice = random.new(seed)
    var school = year_end_school(edit dice)
    school.children = List.filled_by(2, id => year_end_child(school, id, edit dice))
    fewest = every_plan(school, june).map(plan => plan.moves).min()
    mend = mend_for(school, june)
    expect (seed, mend?.chain.changes().size) == (seed, fewest)
    answers.add(fewest)
    if mend is some(found) { reaches.add(reach_of(found.chain)) }
  }

  expect answers.has(none) and every moves in 0..=3 { answers.has(moves) }
  expect every months in 0..=6 { reaches.has(months) }
}

// How many months past the year's end the chain's latest new date is.
fn reach_of(chain: Chain) -> Int {
  latest = chain.changes().map(change => change.to).max() else june
  max(0, latest - chain.after.end_month() + 1)
}

// The year holds, but only just: everyone still has a move to make in it, into a room's one place.
pub fn year_end_question(seed: Int) -> (School, Applicant) {
  var dice = random.new(seed)
  var school = year_end_school(edit dice)
  for id in 0..60 {
    child = year_end_child(school, id, edit dice)
    if not child.steps.any(step => june < step.month < school.end_month()) { continue }
    children = school.children + [child]
    if holds(school, children, june) { school.children = children }
  }

  born = Date { ..first_of(june - 32 - dice.below(8)), day: 1 + dice.below(28) }
  (school, Applicant { name: "Juno", born, days: [:monday, :thursday] })
}

// Each room has one place, and may be outgrown sooner than the one before it.
fn year_end_school(edit dice: random.Rng) -> School {
  var rooms: List<Room> = []
  for at in 0..4 {
    from_age = 28 + 2 * at + dice.below(3)
    rooms.push(room_named("Room {at}", from_age, from_age + 3 + dice.below(10), places: 1))
  }

  School { ..school_with(rooms, []), longest_chain: 1 + dice.below(4) }
}

// The moves are planned with no thought for age, and some are promised or come after leaving.
fn year_end_child(school: School, id: Int, edit dice: random.Rng) -> Child {
  var latest = Step { month: june - 1, room: dice.below(3) }
  age = school.rooms[latest.room].from_age + 1 + dice.below(5)
  var steps: List<Step> = [latest]
  for room in steps[0].room + 1..4 {
    if dice.below(4) == 0 { continue }
    latest = Step { month: latest.month + 1 + dice.below(4), room, is_promised: dice.below(8) == 0 }
    steps.push(latest)
  }

  weeks: List<List<Weekday>> = [[:monday], [:thursday], [:monday, :thursday]]
  Child {
    id,
    name: "Kim {id}",
    born: Date { ..first_of(june - age), day: 1 + dice.below(28) },
    days: weeks[dice.below(3)],
    steps,
    last_month: if dice.below(3) == 0 { june + dice.below(8) } else { none },
  }
}
