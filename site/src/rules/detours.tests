import ./calendar { Weekday }
import ./fixtures { juno, school_of, the_sample, sep, dec }
import ./school { Room }
import ./verdicts { verdict_for, ways_in }

// The sample, with several classes of each age, all as full as the first.
fn with_classes(count: Size, wider_by: Int = 0) -> School {
  sample = the_sample()
  rooms = List.filled_by(sample.rooms.size * count, id => {
    room = sample.rooms[id / count]
    Room { ..room, id, from_age: room.from_age - wider_by, until_age: room.until_age + wider_by }
  })

  children = List.filled_by(sample.children.size * count, id => {
    child = sample.children[id / count]
    steps = child.steps.map(step => Step { ..step, room: step.room * count + id % count })
    Child { ..child, id, steps }
  })

  School { ..sample, rooms, children }
}

test "three full classes of each age still get a definite answer" {
  set_time_limit(120s)
  expect verdict_for(with_classes(3), juno(born: "2024-09-14", days: Weekday.all), dec, sep)
    is :blocked
}

test "a month is unsure if the usual rooms are blocked, and the other paths weren't all tried" {
  set_time_limit(120s)
  school = with_classes(2, wider_by: 6)
  expect ways_in(school, juno(born: "2026-04-14", days: Weekday.all), dec, sep)
    .all(search => search.run() == :impossible)
  expect verdict_for(school, juno(born: "2026-04-14", days: Weekday.all), dec, sep) is :undecided
}

test "the one free path among thousands is found" {
  // She outgrows a room every two months, and only the last of five classes has a place.
  var school = school_of([])
  school.rooms = List.filled_by(30, id => {
    Room { ..school.rooms[0], id, from_age: 24 + id / 5 * 2, until_age: 26 + id / 5 * 2 }
  })

  for at in 0..30 {
    if at % 5 < 4 { school.rooms[at].teachers = [0; 5] }
  }

  :offer(offer) = verdict_for(school, juno(born: "2025-09-01", days: Weekday.all), sep, sep)
    else panic("there's no offer")
  expect offer.newcomer().steps.map(step => step.room) == [4, 9, 14, 19, 24, 29]
}
