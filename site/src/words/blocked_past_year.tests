// "Why not" has to say so when all that blocks a start is a child's age past the year, or a
// month of the look-ahead.
import ../rules/ages { is_too_old, is_too_young }
import ../rules/calendar { months_from }
import ../rules/child { Child }
import ../rules/fixtures { child_named, juno, room_named, school_with, sep }
import ../rules/look_ahead { july, look_ahead_question }
import ../rules/past_year { june, year_end_question }
import ../rules/problems { look_ahead_mend_for }
import ../rules/school { School }
import ../rules/verdicts { verdict_for }
import ../rules/why_not { blockage_for }
import ../rules/year_model { every_vacancy, fewest_moves }
import ./chain_story { chain_lines }
import ./offer_story { offer_lines }
import ./phrases { month_and_year }
import ./refusal_story { blockage_lines }

test "a start that only later ages block is put down to a child, a room and a month with its year" {
  set_time_limit(240s)
  var refusals = 0

  // In the last school, the chain is found by way of a room that Juno doesn't use.
  for seed in List.filled_by(3000, at => at) + [41_125] {
    (school, applicant) = year_end_question(seed)
    vacancies = every_vacancy(all_leaving(school), applicant.born, june)
    for start in months_from(june, school.end_month()) {
      if verdict_for(school, applicant, start, june) is not :blocked { continue }
      if fewest_moves(school, vacancies, applicant.days, start - june) is none { continue }
      blockage = blockage_for(school, applicant, start, june) else panic("no room suits")
      lines = blockage_lines(blockage)
      expect lines[0].lead.starts_with("Juno needs")
      expect lines.any(line => wrong_ages(school).has(line.detail))
      refusals += 1
    }
  }

  expect refusals >= 30
}

test "every answer with a look-ahead can be told, and a refusal begins with the newcomer" {
  set_time_limit(240s)
  var put_down_to_look_ahead = 0
  for seed in 0..1500 {
    (school, applicant) = look_ahead_question(seed)
    if look_ahead_mend_for(school, july) is some(mend) {
      expect not chain_lines(mend.chain, mend.reasons).is_empty()
    }

    if verdict_for(school, applicant, july, july) is :offer(offer) {
      expect offer_lines(offer)[0].lead.starts_with("Juno starts")
      continue
    }

    lines = blockage_lines(blockage_for(school, applicant, july, july) else continue)
    expect (seed, lines[0].lead.starts_with("Juno needs")) == (seed, true)
    expect not lines.any(line => line.lead.contains("Somebody"))

    // If only the look-ahead blocks her, the story has a later month, or is of too long a chain.
    if verdict_for(School { ..school, look_ahead: 0 }, applicant, july, july) is :offer(_) {
      later = months_from(school.end_month(), school.horizon() + 12).map(month_and_year)
      is_named = lines.any(line => later.any(month => line.detail.contains(month)))
      expect (seed, is_named or lines.last()?.lead == "The whole chain is too long.")
        == (seed, true)
      if is_named { put_down_to_look_ahead += 1 }
    }
  }

  expect put_down_to_look_ahead >= 100
}

// Juno needs the place in Threes, so Ada's move there is held back to September. That pushes her
// move to Owls along to October, when she's still too young for it.
fn why_not_with(
  threes_until: Int,
  longest_chain: Int = 3,
  is_promised: Bool = false,
) -> List<Text> {
  var ada =
    child_named("Ada", "2024-11-10", [(sep, 0), (sep + 10, 1), (sep + 12, 2), (sep + 15, 3)])
  ada.days = [:monday]
  ada.steps[3].is_promised = is_promised
  rooms = [
    room_named("Mixed", 24, 47, places: 1),
    room_named("Threes", 36, threes_until, places: 1),
    room_named("Owls", 48, 72),
    room_named("Hawks", 48, 84),
  ]

  school = School {
    ..school_with(rooms, [ada, child_named("Vi", "2025-03-10", [(sep, 0)])]),
    longest_chain,
  }

  applicant = juno(born: "2024-09-20")
  if verdict_for(school, applicant, sep + 1, sep) is :offer(_) { return [] }
  blockage = blockage_for(school, applicant, sep + 1, sep) else panic("no room suits")
  blockage_lines(blockage)[1..].map(line => "{line.lead} {line.detail}")
}

test "a wait for the first month that suits is told with whatever stops it" {
  too_young = "Ada needs another room. Ada would be too young for Owls in October 2028."
  expect why_not_with(60) == []
  expect why_not_with(60, longest_chain: 2)
    == [too_young, "The whole chain is too long. The house rules allow 2 moves."]
  expect why_not_with(60, is_promised: true) == [
    too_young,
    "Ada’s move to Hawks is promised for December 2028. Promised dates never move automatically.",
  ]
  expect why_not_with(48) == [
    too_young,
    "Ada needs another room. Ada would be too old for Threes in November 2028.",
    "Ada is too young for Owls in November 2028. It takes children from 4y.",
  ]
}

// With everyone gone by the year's end, no age after it counts.
fn all_leaving(school: School) -> School {
  last = school.end_month() - 1
  children = school.children.map(child => Child {
    ..child,
    last_month: min(child.last_month else last, last),
  })

  School { ..school, children }
}

// Every true sentence about a wrong age in the year that follows.
fn wrong_ages(school: School) -> Set<Text> {
  var sentences = Set<Text>()
  for month in months_from(school.end_month(), school.end_month() + 12) {
    for child in school.children {
      for room in school.rooms {
        place = "for {room.name} in {month_and_year(month)}."
        if is_too_old(child, room, month) { sentences.add("{child.name} would be too old {place}") }
        if is_too_young(child, room, month) {
          sentences.add("{child.name} would be too young {place}")
        }
      }
    }
  }

  sentences
}
