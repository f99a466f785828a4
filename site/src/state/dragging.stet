// A move that's being dragged along the timetable. Nothing is saved until it's dropped.
import ../rules/calendar { Month }
import ../rules/edits { with_child }
import ../rules/school { School }
import ./plan

data Drag { from: School, child_id: Int, step: Size, month: Month }

var drag: Drag? = none

// If the plan changes under the pointer, as by an undo, the drag is over.
pub live moved: School? = if @drag is some(held) and held.from == plan.school {
  held.result()
} else {
  none
}

fn Drag.result(self) -> School? {
  child = try @from.child(@child_id)
  with_child(@from, try child.redated(@step, @month))
}

task let_go_on_change {
  restart on plan.school
  if @moved is none { cancel() }
}

pub fn grab(child_id: Int, step: Size, month: Month) {
  @drag = Drag { from: plan.school, child_id, step, month }
}

pub fn pull_to(month: Month) {
  if edit @drag is some(held) { held.month = month }
}

pub fn drop() {
  if @drag is some(held) and @moved is some(school) and school.child(held.child_id) is some(child) {
    plan.change_child(child, "move")
  }

  cancel()
}

pub fn cancel() { @drag = none }
