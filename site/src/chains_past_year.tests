// A chain may reach past the year's end, where ages still bind it.
import test_tabs { css, open_tab }
import ./app
import ./helpers { headline, marks, open_and_ask, open_school }
import ./rules/calendar { Weekday }
import ./rules/fixtures { child_named, month, room_named, school_with, sep, dec }
import ./rules/school { School }

with test_tabs

const unchecked = "It’s after this year, so places and ratios aren’t checked then."

// Ada is planned to move in July, but isn't 33 months old until November 14.
fn early_move(robins_until: Int) -> School {
  school_with(
    [room_named("Robins", 21, robins_until), room_named("Finches", 33, 51)],
    [child_named("Ada", "2026-02-14", [(dec, 0), (month("2028-07"), 1)], days: Weekday.all)],
  )
}

test "a mend holds a move back past the year, to the first month that suits" {
  tab = open_school(early_move(39))
  tab.click("See the trouble")
  expect tab.texts(css(".chain li")) == [
    "Ada moves to Finches in December 2028, not July. Ada would have been too young for Finches. {unchecked}",
  ]
  tab.click("Accept 1 move")
  expect headline(tab) == "The year holds."
}

test "no mend keeps a child waiting in a room that she outgrows after the year" {
  tab = open_school(early_move(32))
  tab.click("See the trouble")
  expect headline(tab) == "This one needs you." and tab.count(css(".chain")) == 0
}

// Juno can only have the place in Threes, and only if Ada stays in Mixed to the year's end.
fn one_place_in_threes(threes_until: Int) -> School {
  school_with(
    [
      room_named("Mixed", 24, 60, places: 1),
      room_named("Threes", 36, threes_until, places: 1),
      room_named("Owls", 48, 72),
    ],
    [
      child_named("Ada", "2024-09-02", [(sep, 0), (month("2028-07"), 1), (sep + 12, 2)], days: [
        :monday,
      ]),
      child_named("Vi", "2025-03-10", [(sep, 0)]),
    ],
  )
}

test "no offer sends a child into a room that she has outgrown after the year" {
  tab = open_and_ask(one_place_in_threes(48), "2024-09-20")
  expect marks(tab) == "blocked{", blocked".repeat(11)}"
  expect headline(tab) == "Nothing from October on."
  expect tab.texts(css(".why-not li")) == [
    "Juno needs Ada’s place. Threes would have 2 children on Mondays in August, and has 1 place.",
    "Ada needs another room. Ada would be too old for Threes in September 2028.",
    "Ada has no move that would help. The planner only changes a child’s dates, and never their rooms.",
  ]

  tab.click("Show me")
  expect tab.texts(css(".blocker .name > :first-child")) == ["Ada"]
}

test "an offer may hold moves back past the year, if their rooms suit then" {
  tab = open_and_ask(one_place_in_threes(49), "2024-09-20")
  expect marks(tab) == "blocked{", 2 moves".repeat(11)}"
  expect tab.texts(css(".offer .chain b")) == [
    "Juno starts in Threes in October.",
    "Ada moves to Threes in September 2028, not July.",
    "Ada moves to Owls in October 2028, not September 2028.",
  ]
  expect tab.texts(css(".offer .chain span")).map(text => text.ends_with(unchecked))
    == [false, true, true]
}

test "the sample still holds a move back to just after the year" {
  tab = open_tab("/")
  tab.type("Born", "2025-02-08")
  tab.click("From April")
  expect headline(tab) == "Yes, from April."
  expect tab.texts(css(".offer .chain b"))[1..].sorted() == [
    "Suki moves to Finches in July, not May.",
    "Theo moves to Finches in September 2028, not July.",
  ]
}
