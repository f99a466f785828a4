// One room's register for one month, which shows how its free places are worked out.
import ../rules/ages { suits }
import ../rules/calendar { Month, Weekday, age_on, first_date }
import ../rules/child { Child }
import ../rules/figures { week_of }
import ../rules/school { School }
import ../rules/sessions { Session, youngest_in }
import ../state/screen
import ../words/phrases { age_text, month_and_year, ratio_text, signed }

pub view MonthPanel(school: School, at: Size, month: Month) {
  live room = school.rooms[at]
  live week = week_of(school, at, month)
  live children =
    school.children.filter(child => child.room_in(month) == at).sorted_by(child => child.born)

  <section>
    <h2>"{@room.name} in {month_and_year(month)}"</h2>
    <table class="register">
      <thead>
        <tr>
          <th>"Child"</th>
          for weekday in Weekday.all { <th>{weekday.short}</th> }
        </tr>
      </thead>
      <tbody>
        for child in @children {
          <Attendance school={school} child={child} room={at} month={month}/>
        }
      </tbody>
      <tfoot>
        <Totals label="Children" cells={@week.map(day => "{day.present}")}/>
        <Totals label="Teachers" cells={@room.teachers.map(count => "{count}")}/>
        <Totals label="Ratio" cells={@week.map(day => ratio_text(day.ratio))}/>
        <Totals label="Places" cells={@week.map(day => "{day.places}")}/>
        <tr class="free">
          <th scope="row">"Free"</th>
          for day in @week key day.weekday {
            <td class.danger={day.free() < 0}>{signed(day.free())}</td>
          }
        </tr>
      </tfoot>
    </table>
    <p class="hint">
      "The filled dot is the day’s youngest child, who sets its ratio. Ages are on each child’s first day of the month. "
      "A day’s places are its teachers times its ratio, up to the room’s {@room.capacity}."
    </p>
  </section>
}

view Attendance(school: School, child: Child, room: Size, month: Month) {
  live age = child.days.map(weekday => age_on(child.born, first_date(month, weekday))).min()
    else panic("a child has no days")

  <tr>
    <th scope="row">
      <button class="link" on.click={screen.open_detail(:child(child.id))}>{child.name}</button>
      <small class={if suits(child, school.rooms[room], month) { "muted" } else { "danger" }}>
        " {age_text(@age)}"
      </small>
    </th>
    for weekday in Weekday.all {
      is_youngest = youngest_in(school, Session { room, month, weekday })?.id == child.id
      <td>
        if child.days.has(weekday) {
          <span
            class="dot"
            class.youngest={is_youngest}
            role="img"
            aria-label={if is_youngest { "youngest" } else { "comes" }}
          ></span>
        }
      </td>
    }
  </tr>
}

view Totals(label: Str, cells: [Text]) {
  <tr>
    <th scope="row">{label}</th>
    for at, cell in cells key at { <td>{cell}</td> }
  </tr>
}
