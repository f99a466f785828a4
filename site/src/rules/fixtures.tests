// The schools, children and months that tests share. Each year runs from September 2027 to August
// 2028.
import time { Date }
import ./applicant { Applicant }
import ./calendar { Month, Weekday, month_of }
import ./child { Child, Step }
import ./rooms { with_empty_room }
import ./sample { sample_school }
import ./school { Band, Room, School }

// The month that it is by the page tests' clock.
pub const this_march: Month = 2027 * 12 + 2

pub const sep: Month = 2027 * 12 + 8
pub const oct: Month = sep + 1
pub const nov: Month = sep + 2
pub const dec: Month = sep + 3
pub const jan: Month = sep + 4
pub const feb: Month = sep + 5
pub const mar: Month = sep + 6

pub fn date(text: Str) -> Date { Date.parse(text) else panic("that isn't a date") }

pub fn month(text: Str) -> Month { month_of(date("{text}-01")) }

// The sample as the page opens with it today. Its year begins in the next September.
pub fn the_sample() -> School { sample_school(this_march) }

// Unless it's told otherwise, this is the child whom the page opens by asking about.
pub fn juno(born: Str = "2025-08-14", days: List<Weekday> = [:monday, :thursday]) -> Applicant {
  Applicant { name: "Juno", born: date(born), days }
}

pub fn position_of(school: School, name: Str) -> Size {
  school.children.find_where(child => child.name == name) else panic("no such child")
}

pub fn find_child(school: School, name: Str) -> Child { school.children[position_of(school, name)] }

// Each step is a month and a room.
pub fn child_named(
  name: Str,
  born: Str,
  steps: [(Month, Size)],
  days: List<Weekday> = [:thursday],
) -> Child {
  Child {
    id: 0,
    name,
    born: date(born),
    days,
    steps: steps.map(step => Step { month: step.0, room: step.1 }),
  }
}

// Each room has one teacher.
pub fn school_of(children: [Child], capacity: Int = 1) -> School {
  School {
    name: "Test School",
    first_month: sep,
    bands: [
      Band { from_age: 0, ratio: 2 },
      Band { from_age: 24, ratio: 4 },
      Band { from_age: 36, ratio: 8 },
    ],
    longest_chain: 3,
    rooms: [
      Room { id: 0, name: "Twos", from_age: 18, until_age: 42, capacity, teachers: [1; 5] },
      Room { id: 1, name: "Threes", from_age: 30, until_age: 54, capacity, teachers: [1; 5] },
      Room { id: 2, name: "Fours", from_age: 42, until_age: 72, capacity, teachers: [1; 5] },
    ],
    children: List.filled_by(children.size, id => Child { ..children[id], id }),
  }
}

// The sample, with an empty second class after the room at this position.
pub fn sample_with_larks(after: Size) -> School {
  sample = the_sample()
  var school = with_empty_room(sample, after + 1, sample.rooms[after])
  school.rooms[after + 1].name = "Larks"
  school
}

// Uma holds the only place in Robins all year, while Larks stands empty.
pub fn umas_school() -> School {
  School {
    ..the_sample(),
    rooms: [
      Room { id: 1, name: "Wrens", from_age: 12, until_age: 27, capacity: 8, teachers: [2; 5] },
      Room { id: 2, name: "Robins", from_age: 21, until_age: 39, capacity: 1, teachers: [2; 5] },
      Room { id: 3, name: "Larks", from_age: 21, until_age: 39, capacity: 8, teachers: [2; 5] },
      Room { id: 4, name: "Finches", from_age: 33, until_age: 72, capacity: 8, teachers: [2; 5] },
    ],
    children: [child_named("Uma", "2025-11-10", [(sep, 1), (dec + 12, 3)], days: Weekday.all)],
  }
}

// It has two teachers every day.
pub fn room_named(name: Str, from_age: Int, until_age: Int, places: Int = 8) -> Room {
  Room { id: 0, name, from_age, until_age, capacity: places, teachers: [2; 5] }
}

// Ada comes every day, and is to have the one place in Finches from the September after the year.
pub fn one_place_in_finches(look_ahead: Int, is_promised: Bool = false) -> School {
  var ada = child_named("Ada", "2025-10-10", [(sep, 0), (sep + 12, 1)], days: Weekday.all)
  ada.steps[1].is_promised = is_promised
  rooms = [room_named("Robins", 21, 39), room_named("Finches", 33, 72, places: 1)]
  School { ..school_with(rooms, [ada]), look_ahead }
}

// Ada and Uma come on Mondays, and have both been promised that one place.
pub fn promised_twice(look_ahead: Int) -> School {
  school = one_place_in_finches(look_ahead, is_promised: true)
  ada = Child { ..school.children[0], days: [:monday] }
  School {
    ..school,
    children: [ada, Child { ..ada, id: 1, name: "Uma", born: date("2025-11-10") }],
  }
}

// The year, the ratios and the longest chain are the sample's.
pub fn school_with(rooms: [Room], children: [Child]) -> School {
  School {
    ..the_sample(),
    rooms: List.filled_by(rooms.size, id => Room { ..rooms[id], id }),
    children: List.filled_by(children.size, id => Child { ..children[id], id }),
  }
}
