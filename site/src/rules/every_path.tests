// Compares each verdict with trying every path for the newcomer, under every chain. The only code
// that the two share is Chain.checked, which is proved.
import random
import time { Date }
import ./applicant { Applicant }
import ./calendar { Month, Weekday, first_of, months_from }
import ./chain { Chain }
import ./child { Child, Step }
import ./fixtures { school_of, sep }
import ./school { Band, Room, School }
import ./verdicts { verdict_for, ways_in }

// To keep that quick, only the year's last four months are open.
const may: Month = sep + 8

test "a start takes as few moves as any path allows, and is blocked only if none works" {
  set_time_limit(480s)
  var answers = Set<Int?>()
  for seed in 0..1500 {
    (school, applicant, start) = random_question(seed)
    fewest = fewest_moves(school, applicant, start)
    answers.add(fewest)
    match verdict_for(school, applicant, start, may) {
      :offer(offer) => {
        expect offer.chain.changes().size == fewest
        steps = offer.newcomer().steps
        expect every at in 1..steps.size { is_older(school, steps[at - 1].room, steps[at].room) }
      }
      :blocked => expect fewest is none
      :undecided => panic("this school is too small to give up on")
    }
  }

  // The schools are varied enough for the comparison to mean something.
  expect answers.has(none) and every moves in 0..=3 { answers.has(moves) }
}

test "a newcomer keeps to the usual rooms, unless another path moves fewer children" {
  for seed in 0..600 {
    (school, applicant, start) = random_question(seed)
    :offer(offer) = verdict_for(school, applicant, start, may) else continue
    for search in ways_in(school, applicant, start, may) {
      :found(links) = search.run() else continue
      if search.moves_changed(links) > offer.chain.changes().size { continue }
      expect offer.chain.after == search.plan_after(links)
      break
    }
  }
}

fn is_older(school: School, from: Size, to: Size) -> Bool {
  to > from and school.rooms[to].until_age > school.rooms[from].until_age
}

fn fewest_moves(school: School, applicant: Applicant, start: Month) -> Int? {
  newcomers = every_path(school, start)
    .map(steps => Child { id: 99, name: "Juno", born: applicant.born, days: applicant.days, steps })
    .filter(newcomer => holds(School { ..school, children: [newcomer] }))

  for chain in every_chain(school).sorted_by(chain => chain.changes().size) {
    if newcomers.any(newcomer => holds(joined(chain.after, newcomer))) {
      return chain.changes().size
    }
  }

  none
}

fn holds(school: School) -> Bool { Chain.checked(school, school, may) is not none }

fn joined(school: School, child: Child) -> School {
  School { ..school, children: school.children + [child] }
}

fn every_path(school: School, start: Month) -> List<List<Step>> {
  var paths: List<List<Step>> = []
  for room in 0..school.rooms.size {
    for path in copy paths {
      last = path[path.size - 1]
      if not is_older(school, last.room, room) { continue }
      for month in months_from(last.month + 1, school.end_month()) {
        paths.push(path + [Step { month, room }])
      }
    }

    paths.push([Step { month: start, room }])
  }

  paths
}

// Gives each child every set of dates in turn, and keeps the plans that the house rules allow.
fn every_chain(school: School) -> List<Chain> {
  var before = School { ..school, children: [] }
  var chains: List<Chain> = [Chain.checked(before, before, may) else panic("nobody's in trouble")]
  for child in school.children {
    before = joined(before, child)
    chains = chains.flat_map(
      chain => every_dating(child.steps).filter_map(
        steps => Chain.checked(before, joined(chain.after, Child { ..child, steps }), may)
      )
    )
    chains.retain(chain => chain.changes().size <= school.longest_chain)
  }

  chains
}

fn every_dating(steps: [Step]) -> List<List<Step>> {
  if steps.size == 1 { return [[steps[0]]] }
  every_dating(steps[..steps.size - 1]).flat_map(earlier => {
    months = months_from(earlier[earlier.size - 1].month + 1, may + 7)
    months.map(month => earlier + [Step { ..steps[earlier.size], month }])
  })
}

// Five small rooms whose ages overlap, some of them two classes of one age, in a year that holds.
fn random_question(seed: Int) -> (School, Applicant, Month) {
  var dice = random.new(seed)
  var rooms: List<Room> = []
  for id in 0..5 {
    // In every third school, a room may be outgrown sooner than the one before it.
    until_age = if seed % 3 == 0 {
      36 + dice.below(8)
    } else {
      (rooms.last()?.until_age else 36) + dice.below(3)
    }

    rooms.push(Room {
      id,
      name: "Room",
      from_age: 29 + id + dice.below(3),
      until_age,
      capacity: 1 + dice.below(4) / 3,
      teachers: [1; 5],
    })
  }

  var school = School {
    ..school_of([]),
    bands: [Band { from_age: 0, ratio: 1 }, Band { from_age: 35, ratio: 2 }],
    longest_chain: 1 + dice.below(4),
    rooms,
  }

  for id in 0..40 {
    var steps: List<Step> = [Step { month: may - 2 + dice.below(5), room: dice.below(5) }]
    for room in steps[0].room + 1..5 {
      if steps.size == 3 or dice.below(3) == 0 { continue }
      month = steps[steps.size - 1].month + 1 + dice.below(2)
      steps.push(Step { month, room, is_promised: dice.below(6) == 0 })
    }

    kim = random_applicant(edit dice)
    fuller = joined(school, Child { id, name: "Kim", born: kim.born, days: kim.days, steps })
    if holds(fuller) { school = fuller }
  }

  (school, random_applicant(edit dice), may + dice.below(3) / 2)
}

fn random_applicant(edit dice: random.Rng) -> Applicant {
  weeks: List<List<Weekday>> = [[:monday], [:thursday], [:monday, :thursday], [:monday, :thursday]]
  Applicant {
    name: "Juno",
    born: Date { ..first_of(may - 33 - dice.below(5)), day: 1 + dice.below(28) },
    days: weeks[dice.below(4)],
  }
}
