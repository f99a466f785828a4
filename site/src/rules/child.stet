// A child, and the path that they take through the rooms.
import json { Json }
import time { Date }
import ./calendar { Month, Weekday }

pub type Name = Text where not it.is_blank(), "can't be blank"
pub type Birthday = Date where 1990 <= it.year <= 2200, "must be from 1990 to 2200"
pub type Days = List<Weekday> where not it.is_empty(), "must have a day"

// On the first of `month`, the child joins the room at this position in the school's list.
pub data Step is Json { month: Month, room: Size, is_promised: Bool = false }

// The first step is the child's start, and each of the others is a move up.
pub type Steps = List<Step> where is_path(it), "must go to older rooms in later months"

pub fn is_path(steps: [Step]) -> Bool {
  not steps.is_empty() and every later in 0..steps.size {
    every earlier in 0..later {
      steps[earlier].month < steps[later].month and steps[earlier].room < steps[later].room
    }
  }
}

pub data Child is Json {
  key id: Int,
  name: Name,
  born: Birthday,
  days: Days,
  steps: Steps,
  last_month: Month? = none,
}

pub fn Child.is_enrolled(self, month: Month) -> Bool {
  @steps[0].month <= month <= (@last_month else month)
}

// The position of the step that brought the child to the room that they're in that month.
pub fn Child.step_in(self, month: Month) -> Size? {
  claim (result is not none) == @is_enrolled(month)
  claim if result is some(at) {
    at < @steps.size and every i in 0..@steps.size { (@steps[i].month <= month) == (i <= at) }
  }

  if not @is_enrolled(month) { return none }
  @steps.find_last_where(step => step.month <= month)
}

pub fn Child.room_in(self, month: Month) -> Size? { @steps[try @step_in(month)].room }

pub fn Child.attends(self, room: Size, month: Month, weekday: Weekday) -> Bool {
  claim result == (@days.has(weekday) and @room_in(month) == room)

  // A search asks this very often, and most children are ruled out by their first step or two.
  for at, step in @steps {
    if step.month > month or step.room > room { return false }
    if step.room == room {
      has_moved_on = at + 1 < @steps.size and @steps[at + 1].month <= month
      return not has_moved_on and @is_enrolled(month) and @days.has(weekday)
    }
  }

  false
}

// Gives one step a new month, and pushes its neighbors only as far as keeps a month in each room.
// Returns none if that would change a promised date.
pub fn Child.redated(self, at: Size, month: Month) -> Child? {
  claim if result is some(moved) {
    moved.steps.size == @steps.size and every i, step in @steps {
      if step.is_promised { moved.steps[i] == step }
    }
  }

  // The step gets the month that was asked for, and nothing changes but months.
  claim if result is some(moved) {
    moved == Child { ..self, steps: moved.steps } and every i, step in @steps {
      moved.steps[i] == Step { ..step, month: if i == at { month } else { moved.steps[i].month } }
    }
  }

  var steps: List<Step> = []
  for i, step in @steps {
    limit = month + i - at
    pushed = if i < at {
      min(step.month, limit)
    } else if i > at {
      max(step.month, limit)
    } else {
      month
    }

    if step.is_promised and pushed != step.month { return none }
    steps.push(Step { ..step, month: try Month.of(pushed) })
  }

  Child { ..copy self, steps }
}
