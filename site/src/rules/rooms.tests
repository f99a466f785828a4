import ./fixtures { child_named, school_of, sep, dec }

// Ada's moves are all next year, so only a promise keeps their rooms.
fn adas_school() -> School {
  var ada = child_named("Ada", "2025-08-10", [(sep, 0), (sep + 12, 1), (sep + 24, 2)])
  ada.steps[2].is_promised = true
  school_of([ada])
}

fn path_in(school: School) -> List<Text> {
  school.children[0].steps.map(
    step => "{school.rooms[step.room].name} {step.month - sep} {step.is_promised}"
  )
}

test "a promise follows its room when one before it is added or removed" {
  expect path_in(with_empty_room(adas_school(), each(0, 1, 2, 3), adas_school().rooms[0]))
    == ["Twos 0 false", "Threes 12 false", "Fours 24 true"]
  expect path_in(without_room(adas_school(), 1)) == ["Twos 0 false", "Fours 24 true"]
}

test "a room stays if it's promised, started in, used this year or the only one" {
  expect objection_to_removing(adas_school(), 2) == :promised(adas_school().children[0])

  later = school_of([child_named("Bea", "2026-08-10", [(sep + 12, 0)])])
  expect objection_to_removing(later, 0) == :attended(later.children[0])

  moving = school_of([child_named("Cy", "2024-10-10", [(sep, 0), (dec, 1)])])
  expect objection_to_removing(moving, 1) == :attended(moving.children[0])
  expect objection_to_removing(without_room(without_room(school_of([]), 0), 0), 0) == :only_room
}
