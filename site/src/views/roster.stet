// Every child in a list, including those whom this year's timetable doesn't reach.
import fields
import icons { Icon }
import time { Date }
import extra/data_table
import ../rules/calendar { Month, Weekday }
import ../rules/child { Child }
import ../rules/school { School }
import ../state/plan
import ../state/screen
import ../words/phrases { date_text, month_and_year }
import ./add_child { AddChild }

data Entry {
  id: Int,
  name: Text,
  born: Date,
  days: Text,
  room: Text,
  next_move: Int?,
  is_promised: Bool,
}

pub Entry is fields.Fields

// The room is the one that the child is in this month, or the one that they'll start in.
fn entry_for(school: School, child: Child, this_month: Month) -> Entry {
  at = child.step_in(max(this_month, child.steps[0].month))
  next =
    child.steps[1..].first_where(step => step.month > this_month and child.is_enrolled(step.month))
  Entry {
    id: child.id,
    name: child.name,
    born: child.born,
    days: Weekday.all.filter(day => child.days.has(day)).map(day => day.short).join(" "),
    room: if at is some(step) { school.rooms[child.steps[step].room].name } else { "Has left" },
    next_move: next.map(step => Int(step.month)),
    is_promised: next?.is_promised else false,
  }
}

pub view Roster() {
  var is_adding = false

  live columns = [
    data_table.column("name", "Name"),
    data_table.column("born", "Born", searchable: false),
    data_table.column("days", "Days", sortable: false),
    data_table.column("room", "Room"),
    data_table.column("next_move", "Next move", searchable: false),
  ]
  live entries = plan.school.children.map(child => entry_for(plan.school, child, plan.this_month))
  live table = data_table.table(
    @entries,
    entry => "{entry.id}",
    @columns,
    default_sort: "name",
    is_paged: false,
  )

  <div class="roster">
    <header>
      <data_table.Search table={@table} label="Search the children"/>
      <button on.click={@is_adding = true}><Icon name={icons.plus}/>"Add an enrolled child"</button>
    </header>
    <data_table.Table
      table={@table}
      label="All children"
      empty="Nobody is enrolled yet."
      class="entries"
    >
      view cell(entry, field) {
        match field {
          "name" => <button class="link" on.click={screen.open_detail(:child(entry.id))}>
            {entry.name}
          </button>
          "born" => "{date_text(entry.born)}"
          "next_move" => "{move_text(entry)}"
          else => "{@table.cell_text(entry, field)}"
        }
      }
    </data_table.Table>
    if @is_adding { <AddChild on.close={@is_adding = false}/> }
  </div>
}

fn move_text(entry: Entry) -> Text {
  month = month_and_year(entry.next_move else return "–")
  if entry.is_promised { "{month}, promised" } else { month }
}
