// One child's details. Each change is made at once, so that the timetable shows what it does.
import widgets/toasts
import ../rules/calendar { Weekday }
import ../rules/child { Child, Days }
import ../rules/edits { without_child }
import ../state/plan
import ../state/screen
import ./child_dates { ChildDates }
import ./controls { DayPicker }
import ./fields { BirthdayField, NameField }

pub view ChildPanel(child: Child) {
  fn set_days(picked: List<Weekday>) {
    days = Days.of(picked) else return toasts.show("{child.name} needs at least one day.")
    plan.change_child(Child { ..child, days }, "days")
  }

  fn remove() {
    if not plan.change(without_child(plan.school, child.id), "removing {child.name}") { return }
    toasts.show("Removed {child.name}. Undo brings them back.")
    screen.close_detail()
  }

  <section>
    <h2>{child.name}</h2>
    <div class="pair">
      <NameField
        name={child.name}
        on.rename={plan.change_child(Child { ..child, name: value }, "name")}
      />
      <BirthdayField born={child.born} on.pick={plan.correct_birthday(child, value)}/>
    </div>
    <DayPicker days={child.days} on.pick={set_days(value)}/>
  </section>
  <ChildDates child={child}/>
  <section>
    <div class="choices"><button on.click={remove()}>"Remove {child.name}"</button></div>
  </section>
}
