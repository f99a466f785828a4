// The mark at the end of a stay. It's a slider for the month of the move, unless that's fixed.
import icons { Icon }
import page
import ../rules/child { Step }
import ../rules/school { School }
import ../rules/stays { Stay }
import ../state/dragging
import ../state/plan
import ../state/screen
import ../words/phrases { month_from }

pub view MoveHandle(school: School, stay: Stay, step: Step) {
  live label = "{stay.child.name}’s move to {school.rooms[step.room].name}"
  live month = month_from(school.first_month, step.month)

  fn grab() { dragging.grab(stay.child.id, stay.step + 1, step.month) }

  fn pull_toward(wanted: Int) {
    (earliest, latest) = stay.drag_limits(school, plan.open) else return
    dragging.pull_to(wanted.clamp(earliest, latest))
  }

  fn follow(pointer_x: F64) {
    if dragging.moved is none { return }
    lines = page.rect(".timetable .lines") else return
    columns = school.months_drawn().size
    column = (pointer_x - lines.x) / lines.width * F64(columns)
    pull_toward(school.first_month + column.round().to_int_clamped(0, columns))
  }

  fn nudge(months: Int) {
    grab()
    pull_toward(step.month + months)
    dragging.drop()
  }

  if screen.previewed is none and stay.drag_limits(school, plan.open) is some((earliest, latest)) {
    <span
      class="move"
      role="slider"
      tabindex="0"
      aria-label={@label}
      aria-valuemin={earliest}
      aria-valuemax={latest}
      aria-valuenow={step.month}
      aria-valuetext={@month}
      on.pointerdown={if event.button == 0 { grab() }}
      on.pointermove={follow(event.client_x)}
      on.pointerup={dragging.drop()}
      on.pointercancel={dragging.cancel()}
      on.keydown.left.prevent={nudge(-1)}
      on.keydown.right.prevent={nudge(1)}
    >
      <Icon name={icons.arrow_down}/>
    </span>
  } else if step.is_promised {
    promise = "{@label} is promised for {@month}"
    <span class="move" role="img" aria-label={promise} data-tip={promise}>
      <Icon name={icons.lock}/>
    </span>
  } else {
    <span class="move resting"><Icon name={icons.arrow_down}/></span>
  }
}
