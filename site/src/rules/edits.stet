// The changes that the director makes to a child by hand. Any of them may cause trouble, which the
// page then shows, but none disturbs a promise on the side.
import ./ages { usual_path }
import ./calendar { Month }
import ./child { Child, Step, Steps }
import ./school { School }

// Replaces the child who has the same id.
pub fn with_child(school: School, changed: Child) -> School {
  children = school.children.map(child => if child.id == changed.id { changed } else { child })
  School { ..school, children }
}

pub fn without_child(school: School, id: Int) -> School {
  School { ..school, children: school.children.filter(child => child.id != id) }
}

// Plans the child's move into a room, or with no month, takes it off the plan.
pub fn with_move(child: Child, room: Size, month: Month?) -> Child? {
  if month is some(chosen) and child.steps.find_where(step => step.room == room) is some(at) {
    return child.redated(at, chosen)
  }

  var steps = child.steps.filter(step => step.room != room)
  if month is some(chosen) { steps.push(Step { month: chosen, room }) }
  with_steps(child, steps.sorted_by(step => step.room))
}

// Later moves keep their dates. A room that's newly ahead gets its usual month, if that fits.
pub fn with_first_room(school: School, child: Child, room: Size) -> Child? {
  start = child.steps[0]
  kept = child.steps[1..].filter(step => step.room > room)
  fresh = usual_path(school, child.born, start.month, room).filter(step => {
    step.room <= max(room, start.room) and kept.all(later => step.month < later.month)
  })

  with_steps(child, fresh + kept)
}

// Returns none if the steps are out of order, or leave out a promise.
fn with_steps(child: Child, steps: List<Step>) -> Child? {
  if child.steps.any(step => step.is_promised and not steps.has(step)) { return none }
  Child { ..child, steps: try Steps.of(steps) }
}
