import random
import time { Date }
import ./calendar { Weekday, first_of }
import ./chain { Chain }
import ./child { Step }
import ./fixtures { child_named, school_of, sep, oct, nov, dec, jan }
import ./problems { problems_in }
import ./sessions { first_trouble }

// Cy arrives in Ada's place, and Ada's next place is Ben's.
fn queue() -> School {
  school_of([
    child_named("Ada", "2024-10-10", [(sep, 0), (dec, 1)]),
    child_named("Ben", "2023-10-10", [(sep, 1), (dec, 2)]),
    child_named("Cy", "2025-08-10", [(oct, 0)]),
  ])
}

fn moves_found(school: School) -> List<(Size, Month)>? {
  :found(links) = Search { school, open: sep }.run() else return none
  links.map(link => (link.child, link.month))
}

test "one move can make room for another" { expect moves_found(queue()) == [(0, oct), (1, oct)] }

test "a chain stops at a promise, and at the house rules' limit" {
  expect moves_found(School { ..queue(), longest_chain: 1 }) is none
  var school = queue()
  school.children[1].steps[1].is_promised = true
  expect moves_found(school) is none
}

test "a child who's too young for a room waits until they're old enough" {
  school = school_of([child_named("Ada", "2025-06-10", [(sep, 0), (nov, 1)])])
  expect moves_found(school) == [(0, dec), (0, jan)]
}

test "a search that runs out of time doesn't say that there's no way" {
  expect Search { school: queue(), open: sep }.run(budget: 1) == :gave_up
}

// To keep trying every plan quick, only the year's last three months are open.
const june: Month = sep + 9

test "the search finds as few moves as trying every plan does" {
  var lengths = Set<Int?>()
  for seed in 0..400 {
    search = Search { school: random_school(seed), open: june }
    fewest = fewest_moves(search.school, search.school, 0)
    lengths.add(fewest)
    match search.run() {
      :found(links) => {
        expect Chain.checked(search.school, search.plan_after(links), june) is not none
        expect search.moves_changed(links) == fewest
      }
      :impossible => expect fewest is none
      :gave_up => panic("three children are too few to give up on")
    }
  }

  // The schools are varied enough for the comparison to mean something.
  expect lengths.has(none) and every length in 0..=3 { lengths.has(length) }
}

test "the list of problems is empty just when the year has no trouble" {
  for seed in 0..400 {
    school = random_school(seed)
    expect problems_in(school, june).first()?.from == first_trouble(school, june)?.session.month
  }
}

// Tries every month for each move of the children from this position on.
fn fewest_moves(before: School, plan: School, at: Size) -> Int? {
  if at == plan.children.size { return Chain.checked(before, plan, june).map(_ => 0) }

  was = before.children[at].steps
  var counts: List<Int> = []
  for first in months_for(was[1]).filter(month => month > was[0].month) {
    for second in months_for(was[2]).filter(month => month > first) {
      var next = copy plan
      next.children[at].steps = [
        was[0],
        Step { ..was[1], month: first },
        Step { ..was[2], month: second },
      ]
      rest = fewest_moves(before, next, at + 1) else continue
      counts.push(rest + [first != was[1].month, second != was[2].month].count(differs => differs))
    }
  }

  counts.min()
}

fn months_for(step: Step) -> List<Month> {
  if step.is_promised or step.month < june { return [step.month] }
  List.filled_by(6, later => Month(june + later))
}

fn random_school(seed: Int) -> School {
  var dice = random.new(seed)
  day_choices: List<List<Weekday>> = [[:monday], [:thursday], [:monday, :thursday]]
  var children: List<Child> = []
  for _ in 0..3 {
    first = june - 2 + dice.below(5)
    var next = child_named("Kim", "2025-01-01", [
      (first - 1 - dice.below(3), 0),
      (first, 1),
      (first + 1 + dice.below(3), 2),
    ])
    next.born = Date { ..first_of(june - 34 - dice.below(4)), day: 1 + dice.below(28) }
    next.days = day_choices[dice.below(3)]
    next.steps[1 + dice.below(2)].is_promised = dice.below(4) == 0
    children.push(next)
  }

  var school = School { ..school_of(children), longest_chain: 5 }
  school.bands[0].ratio = 1
  school.bands[1].ratio = 1
  for at in 0..3 {
    school.rooms[at].capacity = 1 + dice.below(2)
    school.rooms[at].from_age = 31 + 2 * at
    school.rooms[at].until_age = 38 + 2 * at
  }

  school
}
