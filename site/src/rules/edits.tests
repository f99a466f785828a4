import ./fixtures { child_named, date, school_of, sep, oct, nov, dec, jan, feb, mar }

fn path_of(found: Child?) -> List<(Month, Size)>? {
  (try found).steps.map(step => (step.month, step.room))
}

test "a move can be dropped and planned again, but only in order" {
  ada = child_named("Ada", "2024-12-10", [(sep, 0), (dec, 1), (mar, 2)])
  skipping = with_move(ada, 1, none) else panic("it was refused")
  expect path_of(skipping) == [(sep, 0), (mar, 2)]
  expect with_move(skipping, 1, dec) == ada
  expect with_move(skipping, 1, mar) is none
}

test "a new first room keeps the later moves, and can't swallow a promised one" {
  var ada = child_named("Ada", "2024-12-10", [(oct, 1), (mar, 2)])
  school = school_of([])
  expect path_of(with_first_room(school, ada, 0)) == [(oct, 0), (jan, 1), (mar, 2)]
  expect path_of(with_first_room(school, ada, 2)) == [(oct, 2)]

  ada.steps[1].is_promised = true
  expect with_first_room(school, ada, 2) is none
  expect with_move(ada, 2, none) is none
}

test "a promise is made and released for one move alone" {
  ada = child_named("Ada", "2024-12-10", [(sep, 0), (dec, 1), (mar, 2)])
  both = with_promise(with_promise(ada, 1, true), 2, true)
  expect both.steps.map(step => step.is_promised) == [false, true, true]
  expect with_promise(both, 1, false).steps.map(step => step.is_promised) == [false, false, true]
}

fn months_after(child: Child, born: Str, this_month: Month) -> List<Month> {
  with_birthday(child, date(born), this_month).steps.map(step => step.month)
}

test "moves follow a birthday by calendar months, whatever its day" {
  ada = child_named("Ada", "2024-12-31", [(sep, 0), (dec, 1), (feb, 2)])
  expect months_after(ada, "2024-12-01", sep) == [sep, dec, feb]
  expect months_after(ada, "2025-01-01", sep) == [sep, jan, mar]
  expect months_after(ada, "2024-11-30", sep) == [sep, nov, jan]
}

test "a move that has happened stays, and no other goes earlier than next month" {
  ada = child_named("Ada", "2024-12-10", [(sep, 0), (dec, 1), (mar, 2)])
  expect months_after(ada, "2025-01-10", dec) == [sep, dec, mar + 1]
  expect months_after(ada, "2025-01-10", nov) == [sep, jan, mar + 1]
  expect months_after(ada, "2024-10-10", nov) == [sep, dec, jan]
  expect months_after(ada, "1990-01-01", oct) == [sep, nov, dec]
  expect months_after(ada, "1990-01-01", mar) == [sep, dec, mar]
}

test "a promised move doesn't follow a birthday, and the others stop short of it" {
  ada = child_named("Ada", "2024-12-10", [(sep, 0), (oct, 1), (dec, 2), (mar, 3), (mar + 6, 4)])
  promised = with_promise(ada, 3, true)
  expect months_after(promised, "2025-03-10", sep) == [sep, jan, feb, mar, mar + 9]
  expect months_after(promised, "2025-12-10", sep) == [sep, jan, feb, mar, mar + 18]
  expect months_after(promised, "2023-12-10", sep) == [sep, oct, nov, mar, mar + 1]
}

// The ticket's rule, done slowly. For each month that the birthday moved, every move that's free to
// takes one step that way, unless the month there has begun or is taken.
fn walked(child: Child, shift: Int, this_month: Month) -> List<Step> {
  var steps: List<Step> = child.steps
  for _ in 0..shift.abs() {
    for turn in 1..steps.size {
      at = if shift < 0 { turn } else { steps.size - turn }
      next = steps[at].month + (if shift < 0 { -1 } else { 1 })
      is_free = not steps[at].is_promised and child.steps[at].month > this_month
      if is_free and next > this_month and steps.all(step => step.month != next) {
        steps[at].month = next
      }
    }
  }

  steps
}

test "every small path follows a birthday as it would a month at a time" {
  set_time_limit(120s)
  ada = Child { ..child_named("Ada", "2024-12-10", [(sep, 0)]), last_month: jan }

  // Each of the six months after the start has no move, a move, or a promised one.
  for code in 0..3.pow(6) {
    var steps: List<Step> = ada.steps
    for later in 0..6 {
      kind = code / 3.pow(later) % 3
      if kind > 0 {
        steps.push(Step { month: oct + later, room: later + 1, is_promised: kind == 2 })
      }
    }

    child = Child { ..ada, steps }
    for this_month in [sep - 3, sep, nov, mar] {
      for (born, shift) in [
        ("2024-05-31", -7), ("2024-10-01", -2), ("2024-11-30", -1), ("2024-12-01", 0),
        ("2025-01-01", 1), ("2025-03-31", 3), ("2025-07-10", 7),
      ] {
        expected = walked(child, shift, this_month)
        corrected = with_birthday(child, date(born), this_month)
        expect corrected == Child { ..child, born: date(born), steps: expected }
        expect moves_shifted(child, corrected)
          == List.filled_by(steps.size, at => expected[at].month != steps[at].month).count(it => it)
      }
    }
  }
}
