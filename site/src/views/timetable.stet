// The year: a block for each room, with names running across the months and its figures below.
import icons { Icon }
import ../rules/calendar { Month, Weekday }
import ../rules/figures { Figures, week_of }
import ../rules/school { Room, School }
import ../rules/stays { stays_in }
import ../state/plan
import ../state/screen
import ../words/phrases { age_text, month_from, ratio_text, short_month, signed }
import ./stay_line { PassingLines, StayLine }

pub view Timetable(school: School) {
  <div
    class="timetable"
    class.looks-ahead={school.look_ahead > 0}
    style.--columns="{school.months_drawn().size}"
  >
    <div class="months strip">
      <div class="margin"></div>
      for month in school.months_drawn() {
        <div class="month" id="month-{month}" class.begun={month < plan.open}>
          <p>
            <b>{short_month(month)}</b>
            if (month - school.first_month) % 12 == 0 or month % 12 == 0 {
              <small>" {month / 12}"</small>
            }
          </p>
          <div class="week" aria-hidden="true">
            for weekday in Weekday.all { <span>{weekday.letter}</span> }
          </div>
        </div>
      }
    </div>
    for at, room in school.rooms { <RoomBlock school={school} room={room} at={at}/> }
  </div>
}

view RoomBlock(school: School, room: Room, at: Size) {
  live stays = stays_in(school, at)
  live line_count = (@stays.map(stay => stay.line).max() else 0) + 1

  <section class="room" id="room-{at}" aria-label={room.name}>
    <div class="strip">
      <RoomHeading room={room}/>
      <div class="lines" style.--lines="{@line_count}">
        for stay in @stays key stay.child.id { <StayLine school={school} stay={stay}/> }
        <PassingLines school={school} room={at}/>
        if @stays.is_empty() { <p class="nobody">"Nobody is in this room this year."</p> }
      </div>
    </div>
    <div class="figures strip">
      <div class="margin"><span>"Places free"</span><span>"Strictest ratio"</span></div>
      for month in school.months_drawn() {
        <MonthFigures room={room} month={month} week={week_of(school, at, month)}/>
      }
    </div>
  </section>
}

view RoomHeading(room: Room) {
  <div class="margin">
    <h2>
      <button
        class="plain"
        aria-label="Edit {room.name}"
        on.click={screen.open_detail(:room(room.id))}
      >
        {room.name}<Icon name={icons.pencil}/>
      </button>
    </h2>
    <p>"{age_text(room.from_age)} to {age_text(room.until_age)}"</p>
    <p>{room.capacity.with_noun("place", "places")}</p>
    <p>{teachers_text(room)}</p>
  </div>
}

fn teachers_text(room: Room) -> Text {
  counts = room.teachers.sorted()
  if counts[0] == counts[4] {
    counts[0].with_noun("teacher", "teachers")
  } else {
    "{counts[0]}–{counts[4]} teachers"
  }
}

view MonthFigures(room: Room, month: Month, week: List<Figures>) {
  live ratio = week.filter_map(day => day.ratio).min()
  live lost = week.filter(day => day.ratio == @ratio).map(day => day.places_lost).max() else 0

  <button
    class="plain month"
    class.begun={month < plan.open}
    aria-label="{room.name} in {month_from(plan.school.first_month, month)}"
    aria-description="Places free: {week.map(day => "{day.weekday.label} {day.free()}").join(", ")}"
    aria-current={screen.detail == :month(room.id, month)}
    on.click={screen.open_detail(:month(room.id, month))}
  >
    <span class="week">
      for day in week key day.weekday {
        <span
          class.long={day.free().abs() > 9}
          class.full={day.free() == 0}
          class.over={day.free() < 0}
        >
          {signed(day.free())}
        </span>
      }
    </span>
    <span class="ratio" class.costly={@lost > 0}>
      {ratio_text(@ratio)}
      if @lost > 0 { " costs {@lost}" }
    </span>
  </button>
}
