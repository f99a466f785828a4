import ./fixtures { child_named, school_of, sep, nov, dec, mar }

test "a newcomer takes the line of the leaver whose days they share" {
  school = school_of([
    child_named("Mo", "2024-10-10", [(sep, 0), (dec, 1)], days: [:monday]),
    child_named("Thea", "2024-11-10", [(sep - 5, 0), (dec, 1)]),
    child_named("Early", "2025-08-10", [(nov, 0)]),
    Child { ..child_named("Next", "2025-08-10", [(dec, 0)]), last_month: mar },
  ])

  expect stays_in(school, 0).map(stay => (stay.from - sep, stay.until - sep, stay.line))
    == [(0, 3, 0), (0, 3, 1), (2, 12, 2), (3, 7, 1)]
  expect stays_in(school, 2).is_empty()
}
