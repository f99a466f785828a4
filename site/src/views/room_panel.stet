// One room's ages, places and staffing.
import widgets/toasts
import ../rules/calendar { Weekday }
import ../rules/limits
import ../rules/rooms { Objection, objection_to_removing, with_empty_room, with_room, without_room }
import ../rules/school { Age, Room, Teachers }
import ../state/plan
import ../state/screen
import ../words/phrases { age_text, child_name }
import ./fields { NameField, NumberField }

pub view RoomPanel(room: Room, at: Size) {
  <section>
    <h2>{room.name}</h2>
    <div class="pair">
      <NameField name={room.name} on.rename={save(Room { ..room, name: value }, "name")}/>
      <label>
        "Places"
        <NumberField
          limits={limits.places}
          value={room.capacity}
          on.change={save(Room { ..room, capacity: value }, "places")}
        />
      </label>
    </div>
    <Ages room={room} at={at}/>
  </section>
  <Staffing room={room}/>
  <Remodeling room={room} at={at}/>
}

fn save(room: Room, what: Str) {
  plan.change(with_room(plan.school, room), "the change to the {what} of {room.name}")
}

view Ages(room: Room, at: Size) {
  fn set_ages(from_age: Age, until_age: Age) {
    if from_age >= until_age {
      return toasts.show("A room’s first age has to be below its last.")
    }

    save(Room { ..room, from_age, until_age }, "ages")
  }

  <div class="pair">
    <label>
      "From age, in months"
      <NumberField
        limits={limits.age}
        value={room.from_age}
        on.change={set_ages(value, room.until_age)}
      />
    </label>
    <label>
      "Until age, in months"
      <NumberField
        limits={limits.age}
        value={room.until_age}
        on.change={set_ages(room.from_age, value)}
      />
    </label>
  </div>
  <p class="hint">
    "A child may come from the day they turn {age_text(room.from_age)}, and must have moved on when they turn {age_text(room.until_age)}."
    if plan.school.rooms.get(at + 1) is some(next) and next.from_age >= room.until_age {
      <b class="danger">
        " Moves are on the 1st, so let this overlap {next.name} by a month or more."
      </b>
    }
  </p>
}

view Staffing(room: Room) {
  fn set_teachers(weekday: Weekday, count: Teachers) {
    var changed = copy room
    changed.teachers[Int(weekday)] = count
    save(changed, "staffing")
  }

  <section>
    <h3>"Teachers"</h3>
    <div class="weekdays">
      for weekday in Weekday.all {
        <label>
          {weekday.short}
          <NumberField
            limits={limits.teachers}
            aria-label="Teachers on {weekday.label}"
            value={room.teachers[Int(weekday)]}
            on.change={set_teachers(weekday, value)}
          />
        </label>
      }
    </div>
    <p class="hint">
      "Each day, the youngest child present sets how many children a teacher may take."
    </p>
  </section>
}

view Remodeling(room: Room, at: Size) {
  live objection = objection_to_removing(plan.school, at)

  fn add(position: Size) {
    larger = with_empty_room(plan.school, position, room)
    if not plan.change(larger, "adding a room") { return }
    screen.open_detail(:room(larger.rooms[position].id))
  }

  fn remove() {
    if not plan.change(without_room(plan.school, at), "removing {room.name}") { return }
    screen.close_detail()
  }

  <section>
    <div class="choices">
      if at == 0 {
        <button on.click={add(0)}>"Add a room before this"</button>
      }
      <button on.click={add(at + 1)}>"Add a room after this"</button>
      <button disabled={@objection is not none} on.click={remove()}>"Remove this room"</button>
    </div>
    if @objection is some(objection) { <p class="hint">{objection_text(objection)}</p> }
  </section>
}

fn objection_text(objection: Objection) -> Text {
  match objection {
    :only_room => "The only room can’t be removed."
    :attended(child) => "It can’t be removed while {child_name(plan.school, child)}’s plan has it."
    :promised(child) =>
      "It can’t be removed while it’s promised to {child_name(plan.school, child)}."
  }
}
