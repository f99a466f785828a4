// A child's start, their moves and their last month.
import widgets/toasts
import ../rules/calendar { Month, age_on, first_of, month_of }
import ../rules/child { Child }
import ../rules/edits { with_first_room, with_last_month, with_move, with_promise }
import ../rules/forecast { forecast_for }
import ../rules/school { Room }
import ../state/plan
import ../words/phrases { age_text, month_and_year, short_month }
import ./controls { month_choices }
import ./fields { ListField }

pub view ChildDates(child: Child) {
  <section>
    <Start child={child}/>
    for at, room in plan.school.rooms {
      if at > child.steps[0].room { <Move child={child} room={room}/> }
    }
    <p class="hint">
      "The planner never changes a promised date. To change one yourself, untick it first."
    </p>
    <LastMonth child={child}/>
  </section>
}

fn save(changed: Child?, what: Str) {
  child = changed else return toasts.show("That would disturb a promised move.", kind: :error)
  plan.change_child(child, what)
}

view Start(child: Child) {
  live start = child.steps[0]

  <div class="pair">
    <label>
      "Starts"
      <ListField
        saved={@start.month}
        on.pick={if value is some(month) { save(child.redated(0, month), "start") }}
      >
        for month in month_choices(
          plan.school.first_month,
          (child.last_month else plan.school.end_month() + 11) + 1,
          @start.month,
        ) {
          <option value="{month}">{month_and_year(month)}</option>
        }
      </ListField>
    </label>
    <label>
      "First room"
      // A room is chosen by its position, which another tab may give to a different one.
      <ListField
        key={plan.school.rooms.size}
        saved={@start.room}
        on.pick={
          if value is some(room) {
            save(with_first_room(plan.school, child, room), "first room")
          }
        }
      >
        for at, room in plan.school.rooms { <option value="{at}">{room.name}</option> }
      </ListField>
    </label>
  </div>
}

view Move(child: Child, room: Room) {
  live at = plan.school.room_position(room.id) else panic("the room has gone")
  live step = child.steps.first_where(step => step.room == @at)
  live is_promised = @step?.is_promised else false
  live will_happen = @step is some(planned) and child.is_enrolled(planned.month)
  live months = {
    after = child.steps.last_where(step => step.room < @at)?.month else child.steps[0].month
    before = child.steps.first_where(step => step.room > @at)?.month
      else (month_of(child.born) + room.until_age)
    month_choices(max(after + 1, plan.school.first_month), before, @step?.month)
  }

  <div class="move">
    <label>
      "Moves to {room.name}"
      <ListField
        disabled={@is_promised}
        saved={@step?.month}
        on.pick={save(with_move(child, @at, value), "move")}
      >
        <option value="">"Not planned"</option>
        for month in @months {
          <option value="{month}">{move_option(child, @at, month)}</option>
        }
      </ListField>
    </label>
    <label>
      <input
        type="checkbox"
        aria-label="Promised: move to {room.name}"
        disabled={not @will_happen and not @is_promised}
        checked={@is_promised}
        on.change={plan.change_child(with_promise(child, @at, checked), "promise")}
      />
      "Promised"
    </label>
  </div>
}

// A month, the child's age as it begins, and what moving then would do.
fn move_option(child: Child, room: Size, month: Month) -> Text {
  heading = "{short_month(month)} {month / 12}, at {age_text(age_on(child.born, first_of(month)))}"
  forecast = forecast_for(plan.school, child, room, month, plan.open) else return heading
  "{heading}: {forecast.label}"
}

view LastMonth(child: Child) {
  live oldest = plan.school.rooms.map(room => room.until_age).max() else 0
  live first = max(child.steps[0].month, plan.school.first_month)

  <label>
    "Last month"
    <ListField saved={child.last_month} on.pick={save(with_last_month(child, value), "last month")}>
      <option value="">"Not set"</option>
      for month in month_choices(@first, month_of(child.born) + @oldest + 1, child.last_month) {
        <option value="{month}">{month_and_year(month)}</option>
      }
    </ListField>
  </label>
}
