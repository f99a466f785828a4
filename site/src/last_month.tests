// A family that's leaving isn't refused over the months after it.
import test_tabs { BrowserTab, css, open_tab }
import ./app
import ./helpers {
  has_line, headline, look_ahead, marks, notes, open_and_ask, open_school, whole_timetable,
}
import ./rules/fixtures { one_place_in_finches, room_named, school_with }
import ./rules/school { School }

with test_tabs

test "the sample has a place for Juno if she leaves in time" {
  tab = open_tab("/")
  as_at_first = marks(tab)
  look_ahead(tab, 6)
  tab.type("Last month", "October 2028")
  expect marks(tab) == "blocked, blocked, blocked, 3 moves{", 1 move".repeat(8)}"

  tab.type("Last month", "August 2028")
  expect marks(tab) == as_at_first and notes(tab) == ["Leaves after August."]
}

test "a move only waits until the newcomer has left, and her last month is saved with it" {
  tab = open_school(one_place_in_finches(6))
  before = whole_timetable(tab)
  tab.type("Born", "2024-01-14")
  tab.type("Last month", "October 2028")
  expect headline(tab) == "Yes, from October."
  expect notes(tab) == ["It fits through October 2028 too.", "Leaves after October 2028."]
  expect tab.texts(css(".offer li"))[1..] == [
    "Ada moves to Finches in November 2028, not September 2028. That makes room for Juno in Finches on Mondays.",
  ]

  tab.click("Accept start and 1 move")
  tab.click("Juno in Finches, October to October 2028")
  expect tab.texts(css("#panel option:checked")).last() == "October 2028"
  tab.click("Undo")
  expect whole_timetable(tab) == before and tab.is_disabled("Undo")
}

fn ask_of_owls(born: Str) -> BrowserTab {
  open_and_ask(School { ..school_with([room_named("Owls", 45, 72)], []), look_ahead: 6 }, born)
}

test "a child who outgrows the school in the look-ahead leaves the month before" {
  tab = ask_of_owls("2022-11-14")
  expect headline(tab) == "Yes, from October."
  expect notes(tab) == ["It fits through October 2028 too.", "Leaves after October 2028."]

  tab.type("Last month", "November 2028")
  expect headline(tab) == "Nothing from October on."

  tab.type("Last month", "Not set")
  tab.click("Accept start")
  expect has_line(tab, "Juno in Owls, October to October 2028") and tab.count(css(".count")) == 0
}

test "a child who outgrows the school in the first month after the year has no later month" {
  tab = ask_of_owls("2022-09-14")
  expect notes(tab) == ["Leaves after August."]
  look_ahead(tab, 0)
  expect notes(tab) == ["Later months aren’t checked. Look ahead under House rules."]
}

test "outgrowing the school within the year blocks a child, unless she's leaving by then" {
  tab = ask_of_owls("2022-03-14")
  expect marks(tab) == "blocked{", blocked".repeat(11)}"

  tab.type("Last month", "February 2028")
  expect marks(tab) == "open{", open".repeat(5)}{", –".repeat(6)}"
  expect tab.texts(css(".starts :disabled b")) == ["Mar", "Apr", "May", "Jun", "Jul", "Aug"]
  expect notes(tab) == ["Leaves after February."]
}

test "a child who's added by hand gets no last month" {
  tab = ask_of_owls("2022-11-14")
  tab.click("Children")
  tab.click("Add an enrolled child")
  tab.type("Child’s name", "Sol")
  tab.type("Birthday", "2022-11-14")
  tab.click("Add")
  expect tab.value("Last month") == "" and tab.is_visible("1 problem")
}

test "a last month is never before the month asked for, even once the year has moved on" {
  tab = open_tab("/")
  tab.click("From December")
  expect tab.texts(css("#panel option"))[..2] == ["Not set", "December 2027"]
  tab.type("Last month", "December 2027")
  expect tab.is_enabled("From December") and tab.is_disabled("From January")

  tab.click("House rules")
  tab.type("The year begins", "January 2028")
  tab.click("Try a child")
  expect tab.value("Last month") == "" and tab.count(css(".starts :disabled")) == 0
}

test "a move after she has left isn't listed, and the next child has no last month" {
  tab = open_and_ask(one_place_in_finches(0), "2025-01-14")
  expect tab.has_text(css(".offer"), "Moves to Finches in February.")
  tab.type("Last month", "January 2028")
  expect not tab.has_text(css(".offer"), "Moves to")

  tab.click("Accept start")
  expect notes(tab).last() == "Leaves after January."
  tab.click("Try another child")
  expect tab.value("Last month") == "" and notes(tab).size == 1
}
