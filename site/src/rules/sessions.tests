import ./figures { figures_for }
import ./fixtures { child_named, school_of, sep, oct, nov, dec }

fn thursdays(room: Size, month: Month) -> Session { Session { room, month, weekday: :thursday } }

test "children on different days share a place" {
  ada = child_named("Ada", "2025-03-10", [(sep, 0)])
  ben = child_named("Ben", "2025-03-10", [(oct, 0)], days: [:monday])
  expect first_trouble(school_of([ada, ben]), sep) is none

  both = school_of([ada, Child { ..ben, days: [:monday, :thursday] }])
  expect first_trouble(both, sep) == Trouble { session: thursdays(0, oct), fault: :over_capacity }
}

test "the youngest child present sets the ratio" {
  ada = child_named("Ada", "2025-03-10", [(sep, 0)], days: [:monday, :thursday])
  baby = child_named("Cy", "2025-10-14", [(sep, 0)])
  school = school_of([ada, ada, baby], capacity: 6)
  expect fault_in(school, thursdays(0, oct)) == :over_ratio
  expect figures_for(school, thursdays(0, oct)).free() == -1
  expect figures_for(school, thursdays(0, oct)).places_lost == 2

  // Cy is away on Mondays, and is two by November.
  expect figures_for(school, Session { room: 0, month: oct, weekday: :monday }).free() == 2
  expect figures_for(school, thursdays(0, nov)).free() == 1
  expect first_trouble(school, nov) is none
}

test "ages count on the days that a child really comes" {
  // October's Thursdays run from the 7th to the 28th.
  expect fault_for("2026-04-07") is none
  expect fault_for("2026-04-08") == :too_young
  expect fault_for("2024-04-29") is none
  expect fault_for("2024-04-28") == :too_old
}

fn fault_for(born: Str) -> Fault? {
  fault_in(school_of([child_named("Ada", born, [(oct, 0)])]), thursdays(0, oct))
}

test "a room with no teacher takes nobody" {
  var school = school_of([child_named("Ada", "2025-03-10", [(dec, 0)])])
  school.rooms[0].teachers[Int(Weekday.thursday)] = 0
  expect figures_for(school, thursdays(0, nov)).free() == 0
  expect first_trouble(school, sep) == Trouble { session: thursdays(0, dec), fault: :over_ratio }
}
