// An offer or a mend makes nothing worse in the months to look ahead.
import test_tabs { BrowserTab, css, open_tab }
import ./app
import ./helpers {
  enter, headline, look_ahead, marks, moves_shown, notes, open_and_ask, open_school,
}
import ./rules/calendar { Weekday }
import ./rules/fixtures {
  child_named, month, one_place_in_finches, promised_twice, room_named, school_with, sep, dec,
}
import ./rules/school { Room, School }

with test_tabs

fn every_month(mark: Str) -> Text { List.filled(12, "{mark}").join(", ") }

fn why_not(tab: BrowserTab) -> List<Text> { tab.texts(css(".why-not li")) }

test "with no look-ahead, an offer says that later months aren't checked" {
  tab = open_tab("/")
  expect headline(tab) == "Not until December." and moves_shown(tab).size == 2
  expect notes(tab) == ["Later months aren’t checked. Look ahead under House rules."]
}

test "the sample has no place for Juno that lasts six months past the year" {
  tab = open_tab("/")
  look_ahead(tab, 6)
  tab.reload()
  expect marks(tab) == every_month("blocked") and headline(tab) == "Nothing from October on."
}

test "a move is held back until the look-ahead is over, for as long as the child can wait" {
  tab = open_and_ask(one_place_in_finches(0), "2024-01-14")
  expect marks(tab) == every_month("open")

  look_ahead(tab, 2)
  expect marks(tab) == every_month("1 move")
  expect moves_shown(tab) == ["Ada moves to Finches in November 2028, not September 2028."]
  expect tab.has_text(css(".offer"), "so places and ratios aren’t checked then.")

  look_ahead(tab, 4)
  expect moves_shown(tab) == ["Ada moves to Finches in January 2029, not September 2028."]
  look_ahead(tab, 5)
  expect marks(tab) == every_month("blocked")
  expect why_not(tab) == [
    "Juno needs Ada’s place. Finches would have 2 children on Mondays in January 2029, and has 1 place.",
    "Ada is too old to stay in Robins in January 2029. It takes children under 3y 3m.",
  ]
}

test "a promise for a look-ahead month blocks a start" {
  tab = open_and_ask(one_place_in_finches(1, is_promised: true), "2024-01-14")
  expect marks(tab) == every_month("blocked")
  expect why_not(tab)[1].starts_with("Ada’s move to Finches is promised for September 2028.")
}

test "trouble that's already there only blocks a child who'd be in it" {
  tab = open_and_ask(promised_twice(3), "2024-01-14")
  expect marks(tab) == every_month("blocked")
  expect tab.texts(css(".offer .link")) == ["Tue+Thu", "Wed+Thu", "Thu+Fri"]
  tab.click("Monday")
  expect marks(tab) == every_month("open")
}

// Juno, who's born on 2025-11-14, has to be in Finches in October 2028, when she's under three.
fn one_teacher_in_finches(children: Size, look_ahead: Int) -> School {
  rooms = [room_named("Robins", 21, 35), Room { ..room_named("Finches", 33, 72), teachers: [1; 5] }]
  kim = child_named("Kim", "2024-01-10", [(sep, 1)], days: Weekday.all)
  School { ..school_with(rooms, List.filled(children, kim)), look_ahead }
}

test "the ratio that a newcomer would bring to a later room counts" {
  (children, months, mark) = each((5, 1, "open"), (5, 2, "blocked"), (4, 2, "open"))
  expect marks(open_and_ask(one_teacher_in_finches(children, months), "2025-11-14"))
    == every_month(mark)
}

test "a newcomer's later moves are listed, with how far she fits" {
  tab = open_and_ask(one_teacher_in_finches(4, 2), "2025-11-14")
  expect tab.texts(css(".offer li")) == [
    "Juno starts in Robins in October. Every day holds through August. Moves to Finches in October 2028. Nobody else’s dates change.",
  ]
  expect notes(tab) == ["It fits through October 2028 too."]

  look_ahead(tab, 1)
  expect not tab.has_text(css(".offer"), "Moves to")
  expect notes(tab) == ["It fits through September 2028 too."]
}

test "ages that only meet in a look-ahead month get the same advice, and it works" {
  tab = open_and_ask(
    school_with([room_named("Twos", 24, 36), room_named("Threes", 36, 72)], []),
    "2025-09-14",
  )
  expect headline(tab) == "Yes, from October."

  look_ahead(tab, 2)
  expect marks(tab) == every_month("blocked") and tab.is_visible("Why not October?")
  expect why_not(tab) == [
    "Juno needs another room. Juno would be too old for Twos in September 2028.",
    "Juno is too young for Threes in September 2028. It takes children from 3y.",
  ]
  expect tab.has_text(
    css(".why-not"),
    "finish that month in Twos, raise its until age to 37 months.",
  )

  tab.click("Edit Twos")
  enter(tab, "Until age, in months", "37")
  tab.click(css("#back"))
  expect headline(tab) == "Yes, from October."
  expect tab.has_text(css(".offer"), "Moves to Threes in October 2028.")
}

test "no mend of the year overfills a room in the look-ahead" {
  rooms = [room_named("Robins", 21, 39, places: 1), room_named("Finches", 33, 51)]
  school = school_with(rooms, [
    child_named("Ada", "2026-02-14", [(dec, 0), (month("2028-07"), 1)], days: Weekday.all),
    child_named("Vi", "2026-10-10", [(month("2028-10"), 0)], days: Weekday.all),
  ])

  tab = open_school(School { ..school, look_ahead: 1 })
  tab.click("See the trouble")
  expect headline(tab) == "1 move would mend it."
  expect tab.texts(css(".chain b")) == ["Ada moves to Finches in December 2028, not July."]

  look_ahead(tab, 2)
  tab.click("See the trouble")
  expect headline(tab) == "This one needs you."

  // Without Vi it works, and a move that's inside the look-ahead has been checked.
  (months, is_checked) = each((3, false), (4, true))
  alone = open_school(School { ..school, children: school.children[..1], look_ahead: months })
  alone.click("See the trouble")
  expect alone.has_text(css(".chain"), "aren’t checked") != is_checked
}
