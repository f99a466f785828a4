// One child's line across the months that they spend in a room.
import icons { Icon }
import ../rules/calendar { Weekday }
import ../rules/school { School }
import ../rules/stays { Stay }
import ../words/phrases { days_text, month_span }

pub view StayLine(school: School, stay: Stay) {
  live room = school.rooms[stay.child.steps[stay.step].room]

  <div
    class="stay"
    class.brief={stay.until - stay.from == 1}
    class.ends={not stay.child.is_enrolled(stay.until)}
    style.--line="{stay.line}"
    style.--from="{stay.from - school.first_month}"
    style.--months="{stay.until - stay.from}"
  >
    for month in stay.wrong_age_months(school) {
      <span class="wrong-age" style.--at="{month - stay.from}"></span>
    }
    <button
      class="plain name"
      aria-label="{stay.child.name} in {@room.name}, {month_span(stay.from, stay.until - 1)}"
      aria-description={days_text(stay.child.days)}
    >
      <span>{stay.child.name}</span>
      <DayMarks days={stay.child.days}/>
    </button>
    if stay.move() is some(step) {
      <span class="move" class.promised={step.is_promised}>
        <Icon name={if step.is_promised { icons.lock } else { icons.arrow_down }}/>
      </span>
    }
  </div>
}

pub view DayMarks(days: [Weekday]) {
  <span class="days" aria-hidden="true">
    for weekday in Weekday.all {
      <span>
        if days.has(weekday) { {weekday.letter} } else { "·" }
      </span>
    }
  </span>
}
