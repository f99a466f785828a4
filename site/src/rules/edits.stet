// The changes that the director makes to a child by hand. Any of them may cause trouble, which the
// page then shows, but none disturbs a promise on the side.
import ./ages { usual_path }
import ./calendar { Month, month_of }
import ./child { Birthday, Child, Step, Steps }
import ./school { School }

// Replaces the child who has the same id.
pub fn with_child(school: School, changed: Child) -> School {
  claim result == School { ..school, children: result.children }
  claim result.children.size == school.children.size and every at, child in school.children {
    result.children[at] == if child.id == changed.id { changed } else { child }
  }

  children = school.children.map(child => if child.id == changed.id { changed } else { child })
  School { ..school, children }
}

pub fn without_child(school: School, id: Int) -> School {
  claim result == School { ..school, children: result.children }
  claim every child in school.children { child.id == id or result.children.has(child) }
  claim every child in result.children { child.id != id and school.children.has(child) }

  School { ..school, children: school.children.filter(child => child.id != id) }
}

// Only the child's path differs. Every promise is still on it, with its room and month, and there's
// no new one.
spec fn keeps_promises(before: Child, after: Child) -> Bool {
  after == Child { ..before, steps: after.steps }
    and honors_promises(before, after)
    and every step in before.steps {
      if step.is_promised { after.steps.has(step) }
    }
    and every step in after.steps {
      if step.is_promised { before.steps.has(step) }
    }
}

// A promise isn't kept just by being written down. If the child was going to be there for it,
// they're still in that room in that month.
spec fn honors_promises(before: Child, after: Child) -> Bool {
  every step in before.steps {
    if step.is_promised and before.is_enrolled(step.month) {
      after.room_in(step.month) == step.room
    }
  }
}

// Plans the child's move into a room, or with no month, takes it off the plan.
pub fn with_move(child: Child, room: Size, month: Month?) -> Child? {
  claim if result is some(changed) { keeps_promises(child, changed) }
  claim if result is some(changed) {
    changed.steps.first_where(step => step.room == room)?.month == month
  }

  if month is some(chosen) and child.steps.find_where(step => step.room == room) is some(at) {
    return child.redated(at, chosen)
  }

  var steps = child.steps.filter(step => step.room != room)
  if month is some(chosen) { steps.push(Step { month: chosen, room }) }
  with_steps(child, steps.sorted_by(step => step.room))
}

// Later moves keep their dates. A room that's newly ahead gets its usual month, if that fits.
pub fn with_first_room(school: School, child: Child, room: Size) -> Child? {
  claim if result is some(changed) { keeps_promises(child, changed) }
  claim if result is some(changed) {
    changed.steps[0].room == room and changed.steps[0].month == child.steps[0].month
  }

  start = child.steps[0]
  kept = child.steps[1..].filter(step => step.room > room)
  fresh = usual_path(school, child.born, start.month, room).filter(step => {
    step.room <= max(room, start.room) and kept.all(later => step.month < later.month)
  })

  with_steps(child, fresh + kept)
}

pub fn with_last_month(child: Child, last_month: Month?) -> Child? {
  spec wanted = Child { ..child, last_month }
  claim result == if honors_promises(child, wanted) { some(wanted) } else { none }

  changed = Child { ..child, last_month }
  cuts_off_a_promise = child.steps.any(
    step => step.is_promised
      and child.is_enrolled(step.month)
      and not changed.is_enrolled(step.month)
  )
  if cuts_off_a_promise { none } else { changed }
}

// Corrects the birthday, and shifts each move by as many months, or as far as it can go. The start,
// the moves that have happened and the promised ones stay.
pub fn with_birthday(child: Child, born: Birthday, this_month: Month) -> Child {
  // Only the birthday and the months of moves change, and no promise is disturbed.
  claim keeps_promises(Child { ..child, born }, result)
  claim result.steps[0] == child.steps[0]
  claim result.steps.size == child.steps.size and every at, was in child.steps {
    result.steps[at] == Step { ..was, month: result.steps[at].month }
  }

  // The past isn't rewritten.
  claim every month: Month {
    if month <= this_month { result.room_in(month) == child.room_in(month) }
  }

  spec months_later = 12 * (born.year - child.born.year) + born.month - child.born.month
  claim every at in 1..child.steps.size {
    follows(child.steps, result.steps, at, months_later, this_month)
  }

  shift = month_of(born) - month_of(child.born)
  var steps: List<Step> = []
  for at, step in child.steps {
    invariant steps.size == at and every done in 0..at {
      steps[done] == Step { ..child.steps[done], month: steps[done].month }
        and if done == 0 {
          steps[0] == child.steps[0]
        } else {
          follows(child.steps, steps, done, shift, this_month)
        }
    }

    if at == 0 or step.month <= this_month or step.is_promised {
      steps.push(step)
    } else if shift < 0 {
      month = max(step.month + shift, max(this_month, steps[at - 1].month) + 1)
      steps.push(Step { ..step, month })
    } else {
      steps.push(Step { ..step, month: short_of_promise(child.steps, at, step.month + shift) })
    }
  }

  Child { ..child, born, steps }
}

// A move that's free to shift goes the birthday's way, and no further. It only falls short where
// one more month would take it into the month under way, or leave no month in some room.
spec fn follows(before: [Step], after: [Step], at: Size, shift: Int, this_month: Month) -> Bool {
  (was, now) = (before[at].month, after[at].month)
  if was <= this_month or before[at].is_promised { return now == was }
  is_at_earliest =
    was + shift < now <= was and (now == this_month + 1 or now == after[at - 1].month + 1)
  is_at_latest = was <= now < was + shift and any later in at + 1..before.size {
    before[later].is_promised and now == before[later].month - (later - at)
  }

  now > this_month and (now == was + shift or is_at_earliest or is_at_latest)
}

// The month that's wanted for a step, or the latest that leaves a month in each room before the
// next promised move.
fn short_of_promise(steps: Steps, at: Size, wanted: Int) -> Int {
  moves_away = steps[at..].find_where(step => step.is_promised) else return wanted
  proof steps_are_a_month_apart(steps, at, moves_away)
  min(wanted, steps[at + moves_away].month - moves_away)
}

proof fn steps_are_a_month_apart(steps: Steps, at: Size, count: Size) {
  require at + count < steps.size
  claim steps[at].month + count <= steps[at + count].month

  if count > 0 { steps_are_a_month_apart(steps, at, count - 1) }
}

// How many of the child's moves have another month after an edit that keeps their rooms.
pub fn moves_shifted(before: Child, after: Child) -> Int {
  after.steps.count(step => not before.steps.has(step))
}

// Makes or releases the promise of the child's move into a room.
pub fn with_promise(child: Child, room: Size, is_promised: Bool) -> Child {
  claim result == Child { ..child, steps: result.steps }
  claim result.steps.size == child.steps.size and every at, was in child.steps {
    now = result.steps[at]
    (now.month == was.month and now.room == was.room)
      and now.is_promised == if was.room == room { is_promised } else { was.is_promised }
  }

  steps =
    child.steps.map(step => if step.room == room { Step { ..step, is_promised } } else { step })
  Child { ..child, steps }
}

// Returns none if the steps are out of order, or leave out a promise.
fn with_steps(child: Child, steps: List<Step>) -> Child? {
  if child.steps.any(step => step.is_promised and not steps.has(step)) { return none }
  Child { ..child, steps: try Steps.of(steps) }
}
