import ./child { Child, Step }
import ./fixtures { juno, sample_with_larks, the_sample, umas_school, sep, oct, nov, dec, mar }
import ./offers { Offer }
import ./rooms { without_room }

// A mark for each month from September: the number of moves, x for blocked, or ? for unsure.
fn marks(school: School, born: Str) -> Text {
  outlook_for(school, juno(born: born), sep)
    .map(prospect => match prospect.chance {
      :works(moves) => "{moves}"
      :blocked => "x"
      :undecided => "?"
    })
    .join("")
}

fn offer_from(start: Month, school: School, born: Str) -> Offer {
  :offer(offer) = verdict_for(school, juno(born: born), start, sep) else panic("there's no offer")
  offer
}

fn rooms_of(offer: Offer) -> List<Text> {
  offer.newcomer().steps.map(step => "{offer.chain.after.rooms[step.room].name}")
}

fn moves_of(offer: Offer) -> List<(Text, Month)> {
  offer.chain.changes()
    .map(change => ("{offer.chain.after.children[change.child].name}", change.to))
}

test "a newcomer moves up to a second class, when the first is full" {
  school = sample_with_larks(1)
  expect marks(school, "2026-01-14") == "x20000000000"

  offer = offer_from(oct, school, "2026-01-14")
  expect rooms_of(offer) == ["Wrens", "Larks", "Finches", "Owls"]
  expect offer.newcomer().steps[1].month == nov
  expect moves_of(offer) == [("Pia", oct), ("Otis", oct)]
}

test "a second class doesn't get a newcomer past a promise" {
  var school = sample_with_larks(1)
  school.children[0].steps[1].is_promised = true
  expect marks(school, "2026-01-14") == "xx0000000000"
}

test "no family is moved to make room that a second class already has" {
  school = sample_with_larks(2)
  expect marks(school, "2025-05-14") == "xxx200000000"
  expect moves_of(offer_from(dec, school, "2025-05-14")) == [("Ada", dec), ("Cleo", dec)]
}

test "a place that's held all year only blocks a start if the second class is full too" {
  var school = umas_school()
  expect marks(school, "2026-02-14") == "000000000000"
  offer = offer_from(oct, school, "2026-02-14")
  expect rooms_of(offer) == ["Wrens", "Larks", "Finches"]
  expect offer.newcomer().steps[1].month == mar  // That's her usual month to move up.

  school.rooms[2].capacity = 1
  var vi = Child { ..school.children[0], id: 1, name: "Vi" }
  vi.steps[0] = Step { month: sep, room: 2 }
  school.children.push(vi)
  expect marks(school, "2026-02-14") == "xxxxxxxxxxxx"
}

test "a newcomer passes over a full room, if she can stay until she's old enough for the next" {
  var school = without_room(umas_school(), 2)
  school.rooms[0].until_age = 36
  expect marks(school, "2025-05-14") == "000000000000"
  offer = offer_from(oct, school, "2025-05-14")
  expect rooms_of(offer) == ["Wrens", "Finches"] and offer.newcomer().steps[1].month == mar + 1
}

test "the sample as it opens has no way round its full rooms" {
  expect marks(the_sample(), "2025-08-14") == "xxx200000000"
}

test "the other days that are suggested allow for a second class" {
  var school = umas_school()
  school.rooms[2].teachers = [2, 2, 0, 0, 2]
  expect marks(school, "2026-02-14") == "xxxxxxxxxxxx"
  expect other_days(school, juno(born: "2026-02-14"), oct, sep)
    == [[:monday, :tuesday], [:monday, :friday]]
}

test "an unsure month only casts doubt if it's wanted, and sooner than the start" {
  chances: List<Chance> = [:undecided, :blocked, :works(2), :works(0), :undecided, :blocked]
  outlook = List.filled_by(6, later => Prospect { month: sep + later, chance: chances[later] })
  wanted = months_from(sep, mar)
  expect wanted.map(month => earliest_start(outlook, month)) == [nov, nov, nov, dec, none, none]
  expect wanted.map(month => earliest_without_moves(outlook, month))
    == [dec, dec, dec, dec, none, none]
  expect wanted.map(month => may_miss_a_start(outlook, month))
    == [true, false, false, false, true, false]
}
