// The sentences that tell offers, chains and refusals, which are the three kinds of story.
import ../rules/applicant { Applicant }
import ../rules/calendar { Month, months_from }
import ../rules/child { Child, Days }
import ../rules/fixtures {
  child_named, date, juno, room_named, sample_with_larks, school_of, school_with, the_sample,
  umas_school, sep, oct, dec, jan, mar,
}
import ../rules/problems { mend_for }
import ../rules/school { ChainLength, School }
import ../rules/verdicts { verdict_for }
import ../rules/whole_year { Question, random_question }
import ../rules/why_not { blockage_for }
import ./chain_story { chain_lines }
import ./line { Line }
import ./offer_story { offer_lines }
import ./phrases { month_from }
import ./refusal_story { age_advice, blockage_lines }

fn told(lines: [Line]) -> List<Text> { lines.map(line => "{line.lead} {line.detail}") }

fn why_not(school: School, applicant: Applicant, start: Month) -> List<Text> {
  expect verdict_for(school, applicant, start, sep) is :blocked
  told(blockage_lines(blockage_for(school, applicant, start, sep) else panic("no room suits")))
}

test "a blocked start is traced from the newcomer to the promise that stops it" {
  expect why_not(the_sample(), juno(), oct) == [
    "Juno needs Ada’s place. Robins would have 9 children on Thursdays in October, and has 8 places.",
    "Ada can’t move until Finches has a Thursday free. That would be Ben’s place. Finches would have 9 children on Thursdays in October, and has 8 places.",
    "Ben’s move to Owls is promised for January. Promised dates never move automatically.",
  ]
}

test "each move of a chain says whom it makes room for" {
  :offer(offer) = verdict_for(the_sample(), juno(), dec, sep) else panic("no offer")
  expect told(chain_lines(offer.chain, offer.reasons)) == [
    "Ada moves to Finches in December, not January. That makes room for Juno in Robins on Thursdays.",
    "Cleo moves to Owls in December, not February. That makes room for Ada in Finches on Thursdays.",
  ]
}

test "a young newcomer is blocked by the ratio that she'd bring" {
  twos = [
    child_named("Ada", "2025-06-10", [(sep, 0), (mar, 1)]),
    child_named("Ben", "2025-05-10", [(sep, 0), (jan, 1)]),
  ]
  expect why_not(school_of(twos, capacity: 6), juno(born: "2026-01-14"), oct) == [
    "Juno needs Ben’s place. Twos would have 3 children on Thursdays in October. With Juno there, at 1y 8m, 1 teacher can take 2.",
    "Ben is too young for Threes in October. It takes children from 2y 6m.",
  ]
}

test "a day that could be freed isn't blamed for one that can't" {
  mondays = child_named("Mo", "2024-10-10", [(sep, 0), (jan, 1)], days: [:monday])
  thursdays = child_named("Thea", "2025-06-10", [(sep, 0)])
  expect why_not(school_of([mondays, thursdays]), juno(), oct) == [
    "Juno needs a place in Twos. Twos would have 2 children on Thursdays in October, and has 1 place.",
    "Nobody there has a move that would help. The planner never changes a start or a leaving date.",
  ]
}

test "holding a child back stops when they outgrow their room" {
  rising = child_named("Ada", "2023-08-10", [(sep, 1), (dec, 2)])
  expect why_not(school_of([rising]), juno(born: "2023-01-14"), oct) == [
    "Juno needs Ada’s place. Fours would have 2 children on Thursdays in February, and has 1 place.",
    "Ada is too old to stay in Threes in February. It takes children under 4y 6m.",
  ]
}

test "a newcomer who'd outgrow the oldest room is told so" {
  expect why_not(school_of([]), juno(born: "2022-03-14"), oct)[0]
    == "Juno needs another room. Juno would be too old for Fours in March."
}

test "a chain that's over the house rules' limit says so" {
  school = School { ..the_sample(), longest_chain: 1 }
  expect why_not(school, juno(), dec).last()
    == "The whole chain is too long. The house rules allow 1 move."
}

test "a full room isn't blamed while a second class has a place" {
  // She outgrows Robins and Larks in May, and has nowhere to go.
  var school = umas_school()
  school.rooms[3].teachers = [0; 5]
  starts_in_wrens = each(false, true)
  if starts_in_wrens {
    school.rooms[0].until_age = 34
    school.rooms[2].from_age = 32
  }

  expect why_not(school, juno(born: "2025-02-14"), oct)[0]
    == "Juno needs a place in Finches. Finches would have 1 child on Mondays in May. It has no teacher that day."
}

test "a chain that would work through a second class, but for its length, says so" {
  school = School { ..sample_with_larks(1), longest_chain: 1 }
  expect why_not(school, juno(born: "2026-01-14"), oct).last()
    == "The whole chain is too long. The house rules allow 1 move."
}

data Caller { days_old: u16, days: Days, month: u8 }

test "every caller gets a story, as the sample fills up" (
  callers: [Caller; 6],
  longest_chain: ChainLength,
) {
  sample = each(the_sample(), sample_with_larks(1), sample_with_larks(2))
  var school = School { ..sample, longest_chain }
  for at, caller in callers {
    born =
      date("2027-01-01").plus_days(-Int(caller.days_old) * 37 % 1900) else panic("no such date")
    (applicant, start) =
      (Applicant { name: "Kim {at}", born, days: caller.days }, sep + caller.month % 12)
    if verdict_for(school, applicant, start, sep) is :offer(offer) {
      expect 1 <= offer_lines(offer).size <= 1 + longest_chain
      school = offer.chain.after
    } else if blockage_for(school, applicant, start, sep) is some(blockage) {
      expect blockage_lines(blockage)[0].lead.starts_with("Kim {at} needs")
    }
  }
}

test "a move that's only pushed along by another is told too" {
  // Ada is too young for Threes until January, by when she was to be in Fours.
  var school = school_of([child_named("Ada", "2025-06-10", [(sep, 0), (dec, 1), (jan, 2)])])
  school.rooms[2].from_age = 30
  mend = mend_for(school, sep) else panic("there's no chain")
  expect chain_lines(mend.chain, mend.reasons).map(line => line.lead) == [
    "Ada moves to Threes in January, not December.",
    "Ada moves to Fours in February, not January.",
  ]
}

test "every answer in a small school can be told, and only a real promise is blamed" {
  set_time_limit(120s)
  var promises_blamed = 0
  for seed in 0..150 {
    Question { school, applicant, open } = take random_question(seed)
    for start in months_from(open, school.end_month()) {
      if verdict_for(school, applicant, start, open) is :offer(offer) {
        expect offer_lines(offer)[0].detail.ends_with("Nobody else’s dates change.")
          == (offer.chain.after.children[..school.children.size] == school.children)
      } else if blockage_for(school, applicant, start, open) is some(blockage) {
        ending = blockage_lines(blockage).last()?.lead else panic("it has no ending")
        if not ending.contains("is promised") { continue }
        expect promises_in(school).has(ending)
        promises_blamed += 1
      }
    }
  }

  expect promises_blamed >= 20
}

fn promises_in(school: School) -> List<Text> {
  school.children.flat_map(child => child.steps.filter(step => step.is_promised).map(step => {
    month = month_from(school.first_month, step.month)
    "{child.name}’s move to {school.rooms[step.room].name} is promised for {month}."
  }))
}

test "a family isn't told of a move that would come after their child has left" {
  ada = Child { ..child_named("Ada", "2023-10-10", [(sep, 1), (dec, 2)]), last_month: jan }
  :offer(offer) =
    verdict_for(school_of([ada]), juno(born: "2023-01-14"), oct, sep) else panic("there's no offer")
  expect told(chain_lines(offer.chain, offer.reasons)) == [
    "Ada leaves without the move to Fours that was planned for December. That makes room for Juno in Fours on Thursdays.",
  ]
}

test "a child who moved up to make room isn't blamed for the newcomer's age" {
  // Ada could go up to Fours at once, but Juno outgrows it in June.
  ada = child_named("Ada", "2024-03-10", [(sep, 1), (sep + 11, 2)], days: [:monday])
  var school = school_of([ada])
  school.rooms[2].capacity = 2
  school.rooms[2].until_age = 56
  expect why_not(school, juno(born: "2023-10-14"), oct)
      .filter(line => line.contains("would be too old"))
    == ["Juno needs another room. Juno would be too old for Fours in June."]
}

test "a move that's held back until after the year says what isn't checked then" {
  // Bea has Threes from December, so Ada waits in Twos.
  var school = school_of([
    child_named("Ada", "2024-05-10", [(sep, 0), (oct, 1), (dec, 2)]),
    child_named("Bea", "2024-10-10", [(dec, 1)]),
  ])
  school.rooms[0].until_age = 54
  :offer(offer) = verdict_for(school, juno(born: "2023-01-14"), oct, sep) else panic("no offer")
  expect told(chain_lines(offer.chain, offer.reasons)).map(line => {
    line.ends_with(" It’s after this year, so places and ratios aren’t checked then.")
  }) == [true, true]
}

test "in an empty school of twos and threes, every blocked start comes with advice that works" (
  days_later: u16,
  days: Days,
) {
  school = school_with([room_named("Twos", 24, 36), room_named("Threes", 36, 72)], [])
  raised = school_with([room_named("Twos", 24, 37), room_named("Threes", 36, 72)], [])
  born = date("2024-09-01").plus_days(Int(days_later) * 37 % 365) else panic("no such date")
  applicant = Applicant { name: "Juno", born, days }
  for start in school.months() {
    expect verdict_for(raised, applicant, start, sep) is :offer(_)
    if verdict_for(school, applicant, start, sep) is :offer(_) { continue }
    expect age_advice(school, applicant, start, blockage_for(school, applicant, start, sep))
      == "Moves are on the 1st. If your license lets Juno finish that month in Twos, raise its until age to 37 months."
  }
}
