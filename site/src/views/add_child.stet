// Records a child who already has a place, so it doesn't ask whether they fit.
import time { Date }
import unicode
import widgets/dialog
import ../rules/ages { usual_room }
import ../rules/applicant { Applicant }
import ../rules/calendar { Month, Weekday }
import ../rules/child { Birthday, Days, Name }
import ../rules/school { School }
import ../state/plan
import ../state/screen
import ../words/phrases { month_and_year }
import ./controls { DayPicker }

pub view AddChild(on.close) {
  var name = ""
  var born: Date? = none
  var days: List<Weekday> = Weekday.all
  var start: Month = plan.school.first_month
  var complaint = ""

  fn complain(text: Str) { @complaint = text }

  fn add() {
    applicant = Applicant {
      name: Name.of(unicode.trim(@name)) else return complain("Give the child a name."),
      born: Birthday.of(@born else return complain("Give a birthday."))
        else return complain("Check the birthday’s year."),
      days: Days.of(@days) else return complain("Choose at least one day."),
    }

    child = applicant.placed(plan.school, @start, usual_room(plan.school, applicant.born, @start))
    larger = School { ..plan.school, children: plan.school.children + [child] }
    if not plan.change(larger, "adding {child.name}") { return }
    screen.open_detail(:child(child.id))
    on.close()
  }

  <dialog.Dialog aria-label="New child" on.close={on.close()}>
    <form on.submit={add()}>
      <h2>"Add an enrolled child"</h2>
      <p class="hint">
        "This is for a child who already has a place, and it may cause trouble. To see whether a new child fits, use Try a child."
      </p>
      <div class="pair">
        <label>"Child’s name" <input autocomplete="off" value={edit @name}/></label>
        <label>"Birthday" <input type="date" value={edit @born}/></label>
      </div>
      <DayPicker days={@days} on.pick={@days = value}/>
      <label>
        "Here from"
        <select value={edit @start}>
          for month in plan.school.months() {
            <option value="{month}">{month_and_year(month)}</option>
          }
        </select>
      </label>
      if not @complaint.is_empty() { <p class="danger" role="alert">{@complaint}</p> }
      <footer>
        <button type="button" on.click={on.close()}>"Cancel"</button>
        <button class="primary">"Add"</button>
      </footer>
    </form>
  </dialog.Dialog>
}
