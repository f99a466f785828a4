// Lays a room's year out in lines, as the timetable draws it.
import ./ages { suits }
import ./calendar { Month, months_from }
import ./child { Child, Step }
import ./school { School }

// The timetable's months that one child spends in one room. `until` is the first month after them.
pub data Stay { child: Child, step: Size, from: Month, until: Month, line: Size = 0 }

// The stays are in the order of the school's children, which an edit doesn't change.
pub fn stays_in(school: School, room: Size) -> List<Stay> {
  var stays = school.children.filter_map(child => stay_of(school, child, room))
  by_arrival =
    List.filled_by(stays.size, at => at).sorted_by(at => (stays[at].from, stays[at].child.born))

  var line_ends: List<Stay> = []
  for at in by_arrival {
    line = line_for(stays[at], line_ends)
    stays[at].line = line
    if line == line_ends.size { line_ends.push(stays[at]) } else { line_ends[line] = stays[at] }
  }

  stays
}

fn stay_of(school: School, child: Child, room: Size) -> Stay? {
  // A name runs across just the months in which the child is in the room.
  claim every month in school.first_month..school.horizon() {
    (child.room_in(month) == room) == (result is some(stay) and stay.from <= month < stay.until)
  }

  step = try child.steps.find_where(step => step.room == room)
  from: Month = max(child.steps[step].month, school.first_month)
  var until = school.horizon()
  if child.steps.get(step + 1) is some(next) and next.month < until { until = next.month }
  if child.last_month is some(last) and last < until { until = last + 1 }
  if from < until { Stay { child, step, from, until } } else { none }
}

// A child follows on from whoever has just left and shares the most days, so that a line reads as
// one place being handed on.
fn line_for(stay: Stay, line_ends: [Stay]) -> Size {
  free =
    List.filled_by(line_ends.size, line => line).filter(line => line_ends[line].until <= stay.from)
  best = free.min_by(line => {
    last = line_ends[line]
    (-last.until, -last.child.days.count(weekday => stay.child.days.has(weekday)))
  })

  best else line_ends.size
}

// The move up that ends this stay, if that's how it ends.
pub fn Stay.move(self) -> Step? {
  next = try @child.steps.get(@step + 1)
  if next.month == @until and @child.is_enrolled(@until) { next } else { none }
}

pub fn Stay.wrong_age_months(self, school: School) -> List<Month> {
  room = school.rooms[@child.steps[@step].room]
  months_from(@from, @until).filter(month => not suits(@child, room, month))
}

// The months of this stay that the child doesn't spend in its room under another plan.
pub fn Stay.months_gained_over(self, before: School) -> List<Month> {
  was = before.child(@child.id)
  months_from(@from, @until).filter(month => was?.room_in(month) != @child.steps[@step].room)
}

// The first and last months that this stay's move can be dragged to, or none if it's promised or
// past. The stay keeps a month on the timetable, and the child's other dates aren't pushed.
pub fn Stay.drag_limits(self, school: School, open: Month) -> (Int, Int)? {
  step = try @move()
  if step.is_promised or step.month < open { return none }

  var latest: Int = min(school.horizon(), @child.last_month else school.horizon())
  if @child.steps.get(@step + 2) is some(next) { latest = min(latest, next.month - 1) }
  (max(open, @from + 1), latest)
}

pub fn first_room_changed(before: School, after: School) -> Size? {
  for room in 0..after.rooms.size {
    (was, now) = (stays_in(before, room), stays_in(after, room))
    if was.map(stay => (stay.from, stay.until)) != now.map(stay => (stay.from, stay.until)) {
      return room
    }
  }

  none
}
