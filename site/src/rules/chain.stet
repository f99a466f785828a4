// The gate that every suggestion goes through. The search may propose any plan, but the page can
// only offer a Chain, and only `Chain.checked` makes one.
import time { Date }
import ./ages { first_misfit }
import ./calendar { Month, Weekday, age_on, falls_on, month_of }
import ./child { Child, Step }
import ./daily { holds_from, is_no_worse, keeps_age_in, keeps_ages }
import ./school { School }
import ./sessions { adds_to_a_look_ahead_crowd, first_trouble }

// `open` is the first month that hasn't begun.
pub type Chain { pub readonly before: School, pub readonly after: School, pub readonly open: Month }
  claim holds_from(@after, @open)
  claim is_no_worse(@before.children, @after)
  claim only_redates(@before, @after, @open)
  claim is_short_enough(@before, @after)
  claim keeps_every_age(@before, @after)

// Whether the planner may give this step another month. It may never change a start.
pub fn may_redate(child: Child, at: Size, month: Month, open: Month) -> Bool {
  at > 0 and not child.steps[at].is_promised and child.steps[at].month >= open and month >= open
}

// Nothing about the child differs but months that the planner may change.
pub fn may_become(before: Child, after: Child, open: Month) -> Bool {
  after == Child { ..before, steps: after.steps }
    and after.steps.size == before.steps.size
    and every at in 0..before.steps.size {
      (was, now) = (before.steps[at], after.steps[at])
      now == was
        or (now == Step { ..was, month: now.month } and may_redate(before, at, now.month, open))
    }
}

// A newcomer may follow the children who were there.
fn only_redates(before: School, after: School, open: Month) -> Bool {
  (after.name == before.name and after.first_month == before.first_month)
    and (after.rooms == before.rooms and after.bands == before.bands)
    and (after.longest_chain == before.longest_chain and after.look_ahead == before.look_ahead)
    and after.children.size >= before.children.size
    and every at in 0..before.children.size {
      may_become(before.children[at], after.children[at], open)
    }
}

// A newcomer isn't in `before`, so her own moves don't count.
fn is_short_enough(before: School, after: School) -> Bool {
  changes_between(before, after).size <= before.longest_chain
}

// Places and ratios stop with the look-ahead, but ages don't. A newcomer's own moves aren't
// covered.
spec fn keeps_every_age(before: School, after: School) -> Bool {
  every at, child in before.children { keeps_ages(before.rooms, child, after.children[at]) }
}

pub fn Chain.checked(before: School, after: School, open: Month) -> Chain? {
  claim (result is not none)
    == (holds_from(after, open)
      and is_no_worse(before.children, after)
      and only_redates(before, after, open)
      and is_short_enough(before, after)
      and keeps_every_age(before, after))
  claim if result is some(chain) {
    chain.before == before and chain.after == after and chain.open == open
  }

  if first_trouble(after, open) is not none or not only_redates(before, after, open) { return none }
  if not is_short_enough(before, after) { return none }
  if adds_to_a_look_ahead_crowd(before.children, after) { return none }
  for at, child in before.children {
    if first_misfit(before.rooms, child, after.children[at]) is not none { return none }
  }

  Chain { before, after, open }
}

// Makes all of the chain's changes, or none if it was worked out for another plan or another month.
pub fn Chain.apply(self, edit school: School, open: Month) -> Bool {
  claim result == (old school == @before and open == @open)
  claim identical(school, if result { @after } else { old school })

  if school != @before or open != @open { return false }
  school = @after
  true
}

// A move whose month the chain changes. `child` and `step` are positions.
pub data Change { child: Size, step: Size, from: Month, to: Month }

pub fn Chain.changes(self) -> List<Change> {
  // The director tells the families from this list, so it has every step that differs in any way.
  claim every at, child in @before.children {
    every step, was in child.steps {
      now = @after.children[at].steps[step]
      now == was or result.has(Change { child: at, step, from: was.month, to: now.month })
    }
  }

  // Nobody is told of a move that the chain doesn't make, or of one move twice.
  claim every change in result { @makes(change) }
  claim every later in 0..result.size {
    every earlier in 0..later { result[earlier] != result[later] }
  }

  claim result.size <= @before.longest_chain

  changes_between(@before, @after)
}

fn changes_between(before: School, after: School) -> List<Change> {
  var changes: List<Change> = []
  for at, child in before.children {
    invariant every listed in changes { listed.child < at }

    for step, was in child.steps {
      to = after.children[at].steps[step].month
      if to != was.month {
        changes.push(Change { child: at, step, from: was.month, to })
      }
    }
  }

  changes
}

// Whether a later plan still has this change. Positions may have shifted since, so it goes by ids.
pub fn Chain.still_stands(self, change: Change, school: School) -> Bool {
  moved = @after.children[change.child]
  room = @after.rooms[moved.steps[change.step].room]
  child = school.child(moved.id) else return false
  child.steps.any(step => step.month == change.to and school.rooms[step.room].id == room.id)
}

spec fn Chain.makes(self, change: Change) -> Bool {
  was = @before.children.get(change.child)?.steps.get(change.step) else return false
  now = @after.children[change.child].steps[change.step]
  change.from == was.month and change.to == now.month and change.from != change.to
}

// What a family can count on, whichever chain the director accepts.
pub proof fn no_family_is_let_down(chain: Chain, at: Size, month: Month) {
  require at < chain.before.children.size

  spec was = chain.before.children[at]
  spec now = chain.after.children[at]

  // The child keeps every day of care.
  claim now.days == was.days and now.is_enrolled(month) == was.is_enrolled(month)

  // The child is in the promised room in the promised month, and not before it.
  claim every step in was.steps {
    if step.is_promised and was.is_enrolled(month) {
      (if month == step.month { now.room_in(month) == step.room })
        and (if month < step.month { now.room_in(month) != step.room })
    }
  }

  // The school stays the same, and so do the child's details and rooms.
  claim chain.after == School { ..chain.before, children: chain.after.children }
  claim now == Child { ..was, steps: now.steps }
  claim now.steps.size == was.steps.size
    and every i, step in was.steps { now.steps[i].room == step.room }

  // A promise stays as it was made, and the planner makes no new one.
  claim now.steps.size == was.steps.size and every i, step in was.steps {
    if step.is_promised or now.steps[i].is_promised { now.steps[i] == step }
  }

  // The child starts when and where they were going to.
  claim now.steps[0] == was.steps[0]

  // The past stays as it was.
  claim if month < chain.open { now.room_in(month) == was.room_in(month) }
}

// If a child is ever the wrong age for their room on a day that they come, the chain isn't to
// blame.
pub proof fn no_child_is_misplaced(chain: Chain, at: Size, month: Month, day: Weekday, date: Date) {
  require at < chain.before.children.size

  spec was = chain.before.children[at]
  spec now = chain.after.children[at]

  require was.days.has(day) and falls_on(date, month, day)

  claim every position, room in chain.after.rooms {
    is_wrong_age = not room.from_age <= age_on(was.born, date) < room.until_age
    if is_wrong_age and now.attends(position, month, day) {
      was.attends(position, month, day)
        and not chain.changes().any(change => change.child == at and change.to == month)
    }
  }

  prove keeps_age_in(chain.before.rooms, was, now, month)
  prove every change in chain.changes() {
    if change.child == at {
      now.steps[change.step].month == change.to and not was.steps.has(now.steps[change.step])
    }
  }
}

// If a child is in an overfull room on a day in the look-ahead, the chain didn't put them there.
// This counts heads for itself, so a slip in `is_no_worse` breaks it.
pub proof fn no_child_is_crowded_in(chain: Chain, at: Size, room: Size, date: Date, day: Weekday) {
  require at < chain.after.children.size and room < chain.before.rooms.size

  spec (school, month) = (chain.before, month_of(date))
  spec present = chain.after.children.count(child => child.attends(room, month, day))

  require school.first_month + 12 <= month < school.first_month + 12 + school.look_ahead
  require date.weekday() == Int(day) + 1 and chain.after.children[at].attends(room, month, day)
  require at >= school.children.size or not school.children[at].attends(room, month, day)

  claim present <= school.rooms[room].capacity
  claim every child in chain.after.children {
    if child.attends(room, month, day) {
      present <= school.rooms[room].teachers[Int(day)] * school.ratio_at(age_on(child.born, date))
    }
  }
}

// A family that isn't on the list has nothing to hear.
pub proof fn no_family_is_surprised(chain: Chain, at: Size) {
  require at < chain.before.children.size
  require not chain.changes().any(change => change.child == at)
  claim chain.after.children[at] == chain.before.children[at]
}
