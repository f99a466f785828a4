// The changes that the director makes to the rooms.
import ./child { Child, Step, Steps }
import ./school { Room, School }

// Replaces the room that has the same id.
pub fn with_room(school: School, changed: Room) -> School {
  School {
    ..school,
    rooms: school.rooms.map(room => if room.id == changed.id { changed } else { room }),
  }
}

// Puts an empty copy of a room after it. Everyone keeps the rooms and dates that they had.
pub fn with_room_after(school: School, at: Size) -> School {
  id = (school.rooms.map(room => room.id).max() else 0) + 1
  var rooms = copy school.rooms
  rooms.insert(at + 1, Room { ..school.rooms[at], id, name: "Room {id}" })
  children = school.children.map(child => Child { ..child, steps: renumbered(child.steps, at, 1) })
  School { ..school, rooms, children }
}

pub type Objection = only_room | attended(child: Text) | promised(child: Text)

// A room can go once nobody starts in it, is in it this year, or has been promised it.
pub fn objection_to_removing(school: School, at: Size) -> Objection? {
  if school.rooms.size == 1 { return :only_room }
  for child in school.children {
    if child.steps[0].room == at or school.months().any(month => child.room_in(month) == at) {
      return :attended(child.name)
    }

    if child.steps.any(step => step.room == at and step.is_promised) {
      return :promised(child.name)
    }
  }

  none
}

pub fn without_room(school: School, at: Size) -> School {
  require objection_to_removing(school, at) is none

  var rooms = copy school.rooms
  rooms.remove(at)
  children = school.children.map(child => {
    Child { ..child, steps: renumbered(child.steps.filter(step => step.room != at), at, -1) }
  })

  School { ..school, rooms, children }
}

// A step knows its room by position, so the rooms after a change have new numbers.
fn renumbered(steps: [Step], after: Size, shift: Int) -> Steps {
  steps.map(step => if step.room > after { Step { ..step, room: step.room + shift } } else { step })
}
