// An offer or a mend makes nothing worse in the months to look ahead.
import test_tabs { BrowserTab, css, open_tab }
import ./app
import ./reading { headline, look_ahead, marks, open_school }
import ./rules/calendar { Weekday }
import ./rules/fixtures {
  child_named, month, one_place_in_finches, promised_twice, room_named, school_with, sep, dec,
}
import ./rules/school { Room, School }

with test_tabs

fn ask(school: School, born: Str) -> BrowserTab {
  tab = open_school(school)
  tab.type("Born", born)
  tab
}

fn every_month(mark: Str) -> Text { List.filled(12, "{mark}").join(", ") }

fn moves(tab: BrowserTab) -> List<Text> { tab.texts(css(".offer .chain b"))[1..] }

test "the sample has no place for Juno that lasts six months past the year" {
  tab = open_tab("/")
  look_ahead(tab, 6)
  tab.reload()
  expect marks(tab) == every_month("blocked") and headline(tab) == "Nothing from October on."
}

test "a move is held back until the look-ahead is over, for as long as the child can wait" {
  tab = ask(one_place_in_finches(0), "2024-01-14")
  expect marks(tab) == every_month("open")

  look_ahead(tab, 2)
  expect marks(tab) == every_month("1 move")
  expect moves(tab) == ["Ada moves to Finches in November 2028, not September 2028."]
  expect tab.has_text(css(".offer"), "so places and ratios aren’t checked then.")

  look_ahead(tab, 4)
  expect moves(tab) == ["Ada moves to Finches in January 2029, not September 2028."]
  look_ahead(tab, 5)
  expect marks(tab) == every_month("blocked")
}

test "a promise for a look-ahead month blocks a start" {
  tab = ask(one_place_in_finches(1, is_promised: true), "2024-01-14")
  expect marks(tab) == every_month("blocked")
}

test "trouble that's already there only blocks a child who'd be in it" {
  tab = ask(promised_twice(3), "2024-01-14")
  expect marks(tab) == every_month("blocked")
  expect tab.texts(css(".offer .link")) == ["Tue+Thu", "Wed+Thu", "Thu+Fri"]
  tab.click("Monday")
  expect marks(tab) == every_month("open")
}

// Juno, who's born on 2025-11-14, has to be in Finches in October 2028, when she's under three.
fn one_teacher_in_finches(children: Size, look_ahead: Int) -> School {
  rooms = [room_named("Robins", 21, 35), Room { ..room_named("Finches", 33, 72), teachers: [1; 5] }]
  kim = child_named("Kim", "2024-01-10", [(sep, 1)], days: Weekday.all)
  School { ..school_with(rooms, List.filled(children, kim)), look_ahead }
}

test "the ratio that a newcomer would bring to a later room counts" {
  (children, months, mark) = each((5, 1, "open"), (5, 2, "blocked"), (4, 2, "open"))
  expect marks(ask(one_teacher_in_finches(children, months), "2025-11-14")) == every_month(mark)
}

test "no mend of the year overfills a room in the look-ahead" {
  rooms = [room_named("Robins", 21, 39, places: 1), room_named("Finches", 33, 51)]
  school = school_with(rooms, [
    child_named("Ada", "2026-02-14", [(dec, 0), (month("2028-07"), 1)], days: Weekday.all),
    child_named("Vi", "2026-10-10", [(month("2028-10"), 0)], days: Weekday.all),
  ])

  tab = open_school(School { ..school, look_ahead: 1 })
  tab.click("See the trouble")
  expect headline(tab) == "1 move would mend it."
  expect tab.texts(css(".chain b")) == ["Ada moves to Finches in December 2028, not July."]

  look_ahead(tab, 2)
  tab.click("See the trouble")
  expect headline(tab) == "This one needs you."
}
