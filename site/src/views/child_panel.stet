// One child's details. Each change is made at once, so that the timetable shows what it does.
import time { Date }
import widgets/toasts
import ../rules/calendar { Weekday }
import ../rules/child { Birthday, Child, Days }
import ../rules/edits { without_child }
import ../state/plan
import ../state/screen
import ./child_dates { ChildDates }
import ./controls { DayPicker, NameField }
import ./fields { has_left_field }

pub view ChildPanel(child: Child) {
  fn set_days(picked: List<Weekday>) {
    days = Days.of(picked) else return toasts.show("{child.name} needs at least one day.")
    plan.change_child(Child { ..child, days }, "days")
  }

  fn remove() {
    if not plan.change(without_child(plan.school, child.id), "removing {child.name}") { return }
    toasts.show("Removed {child.name}. Undo brings them back.")
    screen.close_detail()
  }

  <section>
    <h2>{child.name}</h2>
    <div class="pair">
      <NameField
        name={child.name}
        on.rename={plan.change_child(Child { ..child, name: value }, "name")}
      />
      <BirthdayField born={child.born} on.pick={plan.correct_birthday(child, value)}/>
    </div>
    <DayPicker days={child.days} on.pick={set_days(value)}/>
  </section>
  <ChildDates child={child}/>
  <section>
    <div class="choices"><button on.click={remove()}>"Remove {child.name}"</button></div>
  </section>
}

// On the way to the 16th, a date field holds the 1st. So nothing is saved until it's left.
view BirthdayField(born: Birthday, on.pick: Birthday) {
  var typed: Date? = born

  task follow_saved {
    restart on born
    @typed = born
  }

  fn finish() {
    if @typed is some(date) and Birthday.of(date) is some(valid) {
      on.pick(valid)
    } else {
      @typed = born
    }
  }

  <label>
    "Born"
    <input
      type="date"
      value={edit @typed}
      on.blur={if has_left_field() { finish() }}
      on.keydown.enter={finish()}
    />
  </label>
}
