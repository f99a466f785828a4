// A child's panel, the list of children, and adding one by hand.
import test_tabs { css, open_tab, wait }
import ./app
import ./helpers {
  enter, free, has_line, is_untouched, look_ahead, open_and_ask, open_school, remove_all_children,
  whole_timetable,
}
import ./rules/calendar { Weekday }
import ./rules/child { Child }
import ./rules/fixtures {
  child_named, month, one_place_in_finches, promised_twice, school_with, the_sample, sep,
}
import ./rules/school { School }

with test_tabs

test "releasing Ben's promise opens October, and promising Ada's move closes it again" {
  tab = open_tab("/")
  tab.click("Ben in Finches, September to December")
  expect tab.is_disabled("Moves to Owls")
  tab.click("Promised: move to Owls")
  tab.click("Back")
  expect tab.is_visible("Yes, from October.")
  expect tab.is_visible("Ben moves to Owls in October, not January.")

  tab.click("Ada in Robins, September to December")
  tab.click("Promised: move to Finches")
  tab.press("escape")
  expect tab.is_visible("Ada’s move to Finches is promised for January.")
}

test "each month for a move says what it would do" {
  tab = open_tab("/")
  tab.click("Ada in Robins, September to December")
  expect tab.texts(css(".move option"))[1..8] == [
    "Oct 2027, at 2y 9m: trouble",
    "Nov 2027, at 2y 10m: trouble",
    "Dec 2027, at 2y 11m: trouble",
    "Jan 2028, at 3y: works",
    "Feb 2028, at 3y 1m: works",
    "Mar 2028, at 3y 2m: works",
    "Apr 2028, at 3y 3m: too late",
  ]

  tab.type("Moves to Finches", "Mar 2028, at 3y 2m: works")
  expect has_line(tab, "Ada in Finches, March to August")
  tab.type("Moves to Finches", "Not planned")
  expect has_line(tab, "Ada in Robins, September to August") and tab.count(css(".wrong-age")) == 6
}

test "a child's days, start and last month change the free places" {
  tab = open_tab("/")
  tab.click("Wes in Robins, September to August")
  tab.click("Thursday")
  expect free(tab, "Robins in September") == "2 1 2 1 3"
  tab.type("Starts", "October 2027")
  expect free(tab, "Robins in September") == "2 2 2 1 4"
  tab.type("Last month", "November 2027")
  expect has_line(tab, "Wes in Robins, October to November")
  tab.type("First room", "Wrens")
  expect has_line(tab, "Wes in Wrens, October") and has_line(tab, "Wes in Robins, November")
}

test "a blank name, half a birthday, no days, and a start that pushes a promise are turned down" {
  tab = open_tab("/")
  tab.click("Iris in Wrens, September to March")
  tab.type("Name", "  ")
  tab.type("Born", "0020-03-16")
  tab.type("Starts", "April 2028")
  expect tab.is_visible("That would disturb a promised move.")
  expect tab.value("Name") == "Iris" and tab.value("Born") == "2026-03-16"
  expect tab.is_disabled("Undo")

  for day in ["Monday", "Tuesday", "Thursday"] { tab.click(day) }
  expect tab.texts(css(".day-picker [aria-pressed=true]")) == ["Thu"]
}

test "a name that's being typed goes to its own child, and the fields follow an undo" {
  tab = open_tab("/")
  before = whole_timetable(tab)
  tab.click("Ada in Robins, September to December")
  tab.type("Name", "Adaeze")
  tab.click("Wes in Robins, September to August")
  expect has_line(tab, "Adaeze in Robins, September to December") and tab.value("Name") == "Wes"

  tab.type("Born", "2026-08-20")
  tab.press("enter")
  expect tab.count(css(".wrong-age")) == 9
  tab.click("Undo")
  expect tab.value("Born") == "2025-08-20"

  tab.click("Remove Wes")
  expect tab.is_visible("Yes, from October.")
  tab.click("Undo")
  tab.click("Undo")
  expect whole_timetable(tab) == before
}

test "a blank name, a removal, its Undo and its Redo each get a message" {
  tab = open_tab("/")
  tab.click("Wes in Robins, September to August")
  enter(tab, "Name", " ")
  expect tab.is_visible("A name can’t be blank.")
  tab.click("Remove Wes")
  expect tab.is_visible("Removed Wes. Undo brings them back.")
  tab.click("Undo")
  expect tab.is_visible("Undid removing Wes.")
  tab.click("Redo")
  expect tab.is_visible("Redid removing Wes.")
}

test "the list of children can be searched, and opens a child" {
  tab = open_tab("/")
  tab.click("Children")
  tab.type("Search the children", "ben")
  wait(1s)
  expect tab.texts(css(".roster tbody td"))
    == ["Ben", "Dec 13, 2023", "Mon Tue Wed Thu Fri", "Finches", "January 2028, promised"]
  tab.click("Ben")
  expect tab.is_checked("Promised: move to Owls")
}

test "the list of children says when it's empty" {
  tab = open_tab("/")
  remove_all_children(tab)
  tab.click("Children")
  expect tab.is_visible("Nobody is enrolled yet.")
}

test "the list of children says who has left, and gives no move that comes after a last month" {
  uma = child_named("Uma", "2024-06-10", [(month("2026-09"), 1), (month("2027-07"), 2)])
  school = school_with(the_sample().rooms, [
    Child { ..uma, last_month: month("2027-02") },
    Child { ..uma, name: "Vi", last_month: month("2027-03") },
  ])

  tab = open_school(School { ..school, first_month: month("2026-09") })
  tab.click("Children")
  expect tab.texts(css(".roster tbody td")).chunks(5).map(row => row.join(" | "))
    == ["Uma | Jun 10, 2024 | Thu | Has left | –", "Vi | Jun 10, 2024 | Thu | Robins | –"]
}

test "an enrolled child goes into their usual room, even if it's full" {
  tab = open_tab("/")
  tab.click("Children")
  tab.click("Add an enrolled child")
  tab.click("Add")
  expect tab.is_visible("Give the child a name.")
  tab.type("Child’s name", "Sol")
  tab.click("Add")
  expect tab.is_visible("Give a birthday.")
  tab.type("Birthday", "2025-03-10")
  tab.type("Here from", "October 2027")
  tab.click("Add")

  tab.click("Year")
  expect has_line(tab, "Sol in Robins, October to March")
    and has_line(tab, "Sol in Finches, April to August")
  expect free(tab, "Robins in October") == "1 0 1 −1 2"
}

test "a child isn't added with a wild birthday or no days, and Cancel leaves nothing to undo" {
  tab = open_tab("/")
  tab.click("Children")
  tab.click("Add an enrolled child")
  tab.type("Child’s name", "Sol")
  tab.type("Birthday", "1985-03-10")
  tab.click("Add")
  expect tab.is_visible("Check the birthday’s year.")

  tab.type("Birthday", "2025-03-10")
  for day in Weekday.all { tab.click(css("dialog [aria-label={day.label}]")) }
  tab.click("Add")
  expect tab.is_visible("Choose at least one day.")
  tab.click("Cancel")
  expect tab.count(css("dialog form")) == 0 and is_untouched(tab)
}

test "a last month can't cut off a promised move, until that's unticked" {
  tab = open_tab("/")
  tab.click("Ben in Finches, September to December")
  tab.type("Last month", "December 2027")
  expect has_line(tab, "Ben in Owls, January to August")
  expect tab.is_visible("That would disturb a promised move.") and tab.value("Last month") == ""

  tab.type("Last month", "January 2028")
  expect has_line(tab, "Ben in Owls, January")
  tab.click("Promised: move to Owls")
  tab.type("Last month", "December 2027")
  expect not has_line(tab, "Ben in Owls, January")
}

test "a move that comes after a child's last month can't be promised" {
  tab = open_tab("/")
  tab.click("Ada in Robins, September to December")
  tab.type("Last month", "January 2028")
  expect tab.is_enabled("Promised: move to Finches") and tab.is_disabled("Promised: move to Owls")
}

test "a move isn't said to work in a month that isn't checked, or once the child has left" {
  tab = open_tab("/")
  tab.click("Wes in Robins, September to August")
  expect tab.texts(css(".move option")).has("Sep 2028, at 3y")

  tab.click("Ada in Robins, September to December")
  tab.type("Last month", "January 2028")
  expect tab.texts(css(".move option"))[4..6]
    == ["Jan 2028, at 3y: works", "Feb 2028, at 3y 1m: has left"]
}

test "a look-ahead month is labeled, by whether the move would make anything worse" {
  tab = open_and_ask(one_place_in_finches(6), "2024-01-14")
  tab.type("Last month", "October 2028")
  tab.click("Accept start and 1 move")
  tab.click("Ada in Robins, September to October 2028")
  expect tab.texts(css(".move option"))[11..19] == [
    "Aug 2028, at 2y 9m: trouble",
    "Sep 2028, at 2y 10m: trouble",
    "Oct 2028, at 2y 11m: trouble",
    "Nov 2028, at 3y: works",
    "Dec 2028, at 3y 1m: works",
    "Jan 2029, at 3y 2m: works",
    "Feb 2029, at 3y 3m: too late",
    "Mar 2029, at 3y 4m: too late",
  ]

  // Her own edits stay free.
  tab.type("Moves to Finches", "Oct 2028, at 2y 11m: trouble")
  expect free(tab, "Finches in October 2028") == "−1 0 0 −1 0"
}

test "a month in the year doesn't work if the move would crowd a room after it" {
  // Ada was to move in December 2028, once Vi has come and gone.
  var school = one_place_in_finches(0)
  school.children[0].steps[1].month = sep + 15
  vi = child_named("Vi", "2024-01-10", [(sep + 13, 1)])
  school.children.push(Child { ..vi, id: 1, last_month: sep + 13 })
  (months, label) = each((1, "works"), (2, "trouble"))
  tab = open_school(school)
  look_ahead(tab, months)
  tab.click(css("#room-0 .name"))
  expect tab.texts(css(".move option")).has("Aug 2028, at 2y 9m: {label}")
}

test "trouble that a child is already planned into doesn't count against a month" {
  tab = open_school(promised_twice(2))
  tab.click("Uma in Robins, September to August")
  tab.click("Promised: move to Finches")
  expect tab.texts(css(".move option"))[12..15]
    == ["Sep 2028, at 2y 9m: works", "Oct 2028, at 2y 10m: works", "Nov 2028, at 2y 11m"]
}

test "a move doesn't work if it's into a room that the child outgrows in the look-ahead" {
  // Ada turns 36 months on October 10, and has no move planned.
  var school = one_place_in_finches(0)
  school.children[0].steps = school.children[0].steps[..1]
  school.rooms[1].until_age = 36
  (months, label) = each((1, "works"), (2, "trouble"))
  tab = open_school(school)
  look_ahead(tab, months)
  tab.click(css("#room-0 .name"))
  expect tab.texts(css(".move option")).has("Sep 2028, at 2y 10m: {label}")
}
