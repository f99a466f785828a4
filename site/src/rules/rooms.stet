// The changes that the director makes to the rooms.
import ./child { Child, Step, Steps }
import ./school { Room, School }

// Replaces the room that has the same id.
pub fn with_room(school: School, changed: Room) -> School {
  claim result == School { ..school, rooms: result.rooms }
  claim result.rooms.size == school.rooms.size and every at, room in school.rooms {
    result.rooms[at] == if room.id == changed.id { changed } else { room }
  }

  School {
    ..school,
    rooms: school.rooms.map(room => if room.id == changed.id { changed } else { room }),
  }
}

// Puts an empty room like `model` at this position. Everyone keeps the rooms and dates they had.
pub fn with_empty_room(school: School, at: Size, model: Room) -> School {
  claim result.rooms[..at] + result.rooms[at + 1..] == school.rooms
  claim keeps_children(school, result)
  claim every i, child in school.children {
    every step in child.steps { has_step(result, i, step, school.rooms[step.room]) }
  }

  id = (school.rooms.map(room => room.id).max() else 0) + 1
  var rooms = copy school.rooms
  rooms.insert(at, Room { ..model, id, name: "Room {id}" })
  children = school.children.map(child => Child { ..child, steps: renumbered(child.steps, at, 1) })
  School { ..school, rooms, children }
}

pub type Objection = only_room | attended(child: Child) | promised(child: Child)

// A room can go once nobody starts in it, is in it this year, or has been promised it.
pub fn objection_to_removing(school: School, at: Size) -> Objection? {
  if school.rooms.size == 1 { return :only_room }
  for child in school.children {
    if child.steps[0].room == at or school.months().any(month => child.room_in(month) == at) {
      return :attended(child)
    }

    if child.steps.any(step => step.room == at and step.is_promised) { return :promised(child) }
  }

  none
}

pub fn without_room(school: School, at: Size) -> School {
  require objection_to_removing(school, at) is none
  claim result.rooms == school.rooms[..at] + school.rooms[at + 1..]
  claim keeps_children(school, result)

  // The only steps that go are moves into this room that weren't promised.
  claim every i, child in school.children {
    every step in child.steps {
      if step.is_promised or step == child.steps[0] or step.room != at {
        has_step(result, i, step, school.rooms[step.room])
      }
    }
  }

  var rooms = copy school.rooms
  rooms.remove(at)
  children = school.children.map(child => {
    Child { ..child, steps: renumbered(child.steps.filter(step => step.room != at), at + 1, -1) }
  })

  School { ..school, rooms, children }
}

// A step knows its room by position, so the rooms from a change on have new numbers.
fn renumbered(steps: [Step], from: Size, shift: Int) -> Steps {
  steps.map(step => if step.room >= from { Step { ..step, room: step.room + shift } } else { step })
}

// The same children come on the same days, and none of them has a step that they didn't have.
spec fn keeps_children(before: School, after: School) -> Bool {
  after.children.size == before.children.size and every i, child in after.children {
    child == Child { ..before.children[i], steps: child.steps }
      and every step in child.steps { has_step(before, i, step, after.rooms[step.room]) }
  }
}

// Whether the child joins this very room, wherever it is in the list, in the step's month and with
// the step's promise.
spec fn has_step(school: School, child: Size, step: Step, room: Room) -> Bool {
  any other in school.children[child].steps {
    other.month == step.month
      and other.is_promised == step.is_promised
      and school.rooms[other.room] == room
  }
}
