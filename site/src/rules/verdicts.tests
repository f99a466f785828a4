import ./fixtures { child_named, juno, school_of, the_sample, sep, oct, nov, dec, jan, feb, mar }

fn offer_for(school: School, applicant: Applicant, start: Month) -> Offer? {
  :offer(offer) = verdict_for(school, applicant, start, sep) else return none
  offer
}

test "in the sample, Juno can start in December with two moves, or in January with none" {
  school = the_sample()
  moves = [sep, oct, nov, dec, jan].map(
    start => offer_for(school, juno(), start).map(offer => offer.chain.changes().size)
  )
  expect moves == [none, none, none, 2, 0]

  offer = offer_for(school, juno(), dec) else panic("there's no offer")
  changes = offer.chain.changes()
    .map(change => ("{school.children[change.child].name}", change.from, change.to))
  expect changes == [("Ada", jan, dec), ("Cleo", feb, dec)]
}

test "a place that's free now isn't offered if it's spoken for in the year's last month" {
  older = [child_named("Cy", "2024-10-10", [(sep, 1)]), child_named("Di", "2023-10-10", [(sep, 2)])]
  bea = child_named("Bea", "2026-06-10", [(sep + 11, 0)])
  expect offer_for(school_of(older), juno(), oct) is not none
  expect offer_for(school_of([older[0], older[1], bea]), juno(), oct) is none
}

test "a newcomer's own move can change without counting toward the chain" {
  school = School { ..school_of([child_named("Bea", "2026-06-10", [(mar, 0)])]), longest_chain: 0 }
  offer = offer_for(school, juno(), oct) else panic("there's no offer")
  expect offer.newcomer().steps[1].month == mar and offer.chain.changes().is_empty()
}

test "a child whom two rooms suit starts in the one that moves nobody" {
  school = school_of([child_named("Ada", "2025-01-10", [(sep, 0), (mar, 1)])], capacity: 2)
  var narrow = copy school
  narrow.rooms[0].capacity = 1
  older = juno(born: "2025-01-10")
  expect offer_for(school, older, oct)?.newcomer().room_in(oct) == 0
  expect offer_for(narrow, older, oct)?.newcomer().room_in(oct) == 1
}

test "no start is offered to a child who's too young, in a month that has begun, or after the year" {
  empty = school_of([])
  expect offer_for(empty, juno(born: "2026-05-10"), nov) is none
  expect offer_for(empty, juno(born: "2026-05-10"), dec) is not none
  expect verdict_for(empty, juno(), oct, nov) is :blocked
  expect verdict_for(empty, juno(), sep + 12, sep) is :blocked
}

test "a child who's outgrown the next room can be held back in a mixed one only until they leave" {
  var school = school_of([child_named("Ada", "2024-05-10", [(sep, 0), (oct, 1), (dec, 2)])])
  school.rooms[0].until_age = 54
  school.rooms[1].until_age = 43
  older = juno(born: "2023-01-14")
  expect verdict_for(school, older, oct, sep) is :blocked

  // She turns 54 months in the November after the year.
  stays_on = each(0..4)
  school.children[0].last_month = sep + 11 + stays_on
  expect offer_for(school, older, oct)?.chain.changes().map(change => change.to - stays_on)
    == if stays_on < 3 { some([sep + 12, sep + 13]) } else { none }
}
