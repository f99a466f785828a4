// One child's line across the months that they spend in a room.
import ../rules/calendar { Weekday }
import ../rules/child { Child }
import ../rules/school { School }
import ../rules/stays { Stay }
import ../state/plan
import ../state/screen
import ../words/phrases { days_text, month_span }
import ./move_handle { MoveHandle }

// The id of the child under the pointer.
var hovered: Int? = none

fn should_trace(child: Child) -> Bool {
  plan.school.child(child.id) != child or @hovered == child.id or screen.detail == :child(child.id)
}

pub view StayLine(school: School, stay: Stay) {
  live room = school.rooms[stay.child.steps[stay.step].room]
  live is_changed = plan.school.child(stay.child.id) != stay.child
  live is_traced = should_trace(stay.child)

  // From the year's start to the line's end, as a percentage of the line. Less what's scrolled
  // away, that's the room for a name. It's set on each name, since a style that the whole timetable
  // inherited would be slow to change.
  live reach = 100.0 * F64(stay.until - school.first_month) / F64(stay.until - stay.from)

  if @is_traced { <Connectors school={school} stay={stay}/> }
  <div
    class="stay"
    class.traced={@is_traced}
    class.faded={screen.previewed is not none and not @is_changed}
    class.blocker={screen.blocker_id == stay.child.id}
    class.brief={stay.until - stay.from == 1}
    class.ends={not stay.child.is_enrolled(stay.until)}
    style.--line="{stay.line}"
    style.--from="{stay.from - school.first_month}"
    style.--months="{stay.until - stay.from}"
  >
    for month in stay.months_gained_over(plan.school) {
      <span class="gained" style.--at="{month - stay.from}"></span>
    }
    for month in stay.wrong_age_months(school) {
      <span class="wrong-age" style.--at="{month - stay.from}"></span>
    }
    <button
      class="plain name"
      style.max-width="calc({@reach}% - {screen.scrolled}px)"
      aria-label="{stay.child.name} in {@room.name}, {month_span(school.first_month, stay.from, stay.until - 1)}"
      aria-description={days_text(stay.child.days)}
      disabled={plan.school.child(stay.child.id) is none}
      on.pointerenter={if not event.touch { @hovered = stay.child.id }}
      on.pointerleave={@hovered = none}
      on.click={screen.open_detail(:child(stay.child.id))}
    >
      <span>{stay.child.name}</span>
      <DayMarks days={stay.child.days}/>
    </button>
    if stay.move() is some(step) {
      <MoveHandle school={school} stay={stay} step={step}/>
    }
  </div>
}

// Half of each drop from one room to the next is drawn by the stay at either end of it.
view Connectors(school: School, stay: Stay) {
  if stay.step > 0 and stay.from > school.first_month {
    <span
      class="connector arriving"
      style.--line="{stay.line}"
      style.--at="{stay.from - school.first_month}"
    ></span>
  }
  if stay.move() is not none and stay.until < school.horizon() {
    <span
      class="connector leaving"
      style.--line="{stay.line}"
      style.--at="{stay.until - school.first_month}"
    ></span>
  }
}

// A drop goes on through any room that the move passes over.
pub view PassingLines(school: School, room: Size) {
  for child in school.children {
    if child.steps[0].room >= room { continue }
    move = child.steps.first_where(step => step.room >= room) else continue
    is_drawn = school.first_month < move.month < school.horizon() and child.is_enrolled(move.month)
    if move.room > room and is_drawn and should_trace(child) {
      <span class="connector passing" style.--at="{move.month - school.first_month}"></span>
    }
  }
}

pub view DayMarks(days: [Weekday]) {
  <span class="days" aria-hidden="true">
    for weekday in Weekday.all {
      <span>
        if days.has(weekday) { {weekday.letter} } else { "·" }
      </span>
    }
  </span>
}
