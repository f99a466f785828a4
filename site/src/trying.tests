// Trying a child: the answer, its preview, and accepting it.
import test_tabs { BrowserTab, css, open_tab, wait }
import ./app
import ./helpers {
  enter, free, has_line, headline, lines_up, marks, moves_shown, open_in_november, ratio,
  whole_timetable,
}

with test_tabs

test "the page opens on the earliest start, and the chain that blocks October" {
  tab = open_tab("/")
  expect headline(tab) == "Not until December."
  expect tab.texts(css(".starts small"))[..5]
    == ["blocked", "blocked", "blocked", "2 moves", "open"]
  expect tab.texts(css(".offer .chain b")) == [
    "Juno starts in Robins in December.",
    "Ada moves to Finches in December, not January.",
    "Cleo moves to Owls in December, not February.",
  ]
  expect tab.texts(css(".why-not .chain b")) == [
    "Juno needs Ada’s place.",
    "Ada can’t move until Finches has a Thursday free.",
    "Ben’s move to Owls is promised for January.",
  ]
}

// The test above has the first two steps.
test "README.md's example goes on as it says" {
  tab = open_tab("/")
  tab.click("Ben in Finches, September to December")
  tab.click("Promised: move to Owls")
  tab.click("Back")
  moves: List<Text> = [
    "Ada moves to Finches in October, not January.",
    "Ben moves to Owls in October, not January.",
  ]

  expect headline(tab) == "Yes, from October." and moves_shown(tab) == moves
  expect tab.is_visible("Juno starts in Robins in October.")
  before = whole_timetable(tab)
  tab.click("Preview")
  tab.click("Accept start and 2 moves")
  expect headline(tab) == "Juno is on the timetable." and moves_shown(tab) == moves

  tab.click("Undo")
  expect headline(tab) == "Yes, from October." and whole_timetable(tab) == before
}

test "the other choices that it suggests do work" {
  tab = open_tab("/")
  expect tab.texts(css(".offer .link")) == ["start in January", "Mon+Tue", "Mon+Wed", "Mon+Fri"]
  tab.click("start in January")
  expect headline(tab) == "Yes, from January." and tab.count(css(".chain li")) == 1

  tab.click("From October")
  tab.click("Mon+Fri")
  expect headline(tab) == "Yes, from October."
  expect tab.texts(css(".day-picker [aria-pressed=true]")) == ["Mon", "Fri"]
}

test "a form that's half filled in gets no answer" {
  tab = open_tab("/")
  tab.click("Monday")
  tab.click("Thursday")
  expect headline(tab) == ""
  tab.click("Friday")
  expect headline(tab) == "Yes, from October."
  tab.type("Born", each("", "0002-08-14"))
  expect tab.is_visible("Give a birthday and at least one day, to see the earliest start.")
}

test "a baby waits until she's old enough for a room" {
  tab = open_tab("/")
  tab.type("Name", "Pip")
  tab.type("Born", "2027-06-15")
  expect headline(tab) == "Not until July."
  expect tab.has_text(css(".why-not"), "Pip is 3m on October 1")
  tab.type("Born", "2027-11-15")
  expect headline(tab) == "Nothing from October on."
}

test "a preview shows the whole chain, and changes nothing" {
  tab = open_tab("/")
  before = whole_timetable(tab)
  tab.click("Preview")
  expect has_line(tab, "Juno in Robins, December to August")
  expect has_line(tab, "Ada in Finches, December to August")
  expect ratio(tab, "Owls in December") == "1:8 costs 4"

  // Juno gains nine months, Ada one and Cleo two.
  expect tab.count(css(".gained")) == 12
  expect tab.stored(:unsent, "school") is none
  tab.press("escape")
  expect whole_timetable(tab) == before
}

test "a blocked chain can be shown, with the day that stops it in red" {
  tab = open_tab("/")
  tab.click("Show me")
  expect has_line(tab, "Juno in Robins, October to August")
  expect free(tab, "Finches in October") == "2 1 3 −1 3"
  expect tab.count(css(".over")) == 3
  expect tab.texts(css(".blocker .name > :first-child")) == ["Ben", "Ben"]
  tab.click("End preview")
  expect tab.count(css(".over")) == 0

  tab.click("Show me")
  tab.click("From January")
  tab.click("From October")
  expect tab.count(css(".over")) == 0
}

test "a chain is accepted whole, undone whole and redone whole" {
  tab = open_tab("/")
  before = whole_timetable(tab)
  tab.click("Preview")
  previewed = whole_timetable(tab)
  tab.click("Accept start and 2 moves")
  expect whole_timetable(tab) == previewed and tab.count(css(".gained")) == 0
  expect headline(tab) == "Juno is on the timetable."
  expect tab.is_visible("Cleo moves to Owls in December, not February.")

  tab.click("Undo")
  expect whole_timetable(tab) == before and tab.is_disabled("Undo")
  expect tab.is_visible("Undid Juno’s start and 2 moves.")
  expect headline(tab) == "Not until December."

  tab.press("ctrl+shift+z")
  tab.reload()
  expect whole_timetable(tab) == previewed
}

test "a place that's been accepted isn't offered again, even in another tab" {
  (tab, other) = (open_tab("/"), open_tab("/"))
  other.type("Name", "Twin")
  tab.click("Accept start and 2 moves")

  // Felix is next in line, but he'd break the ratio in Finches on Fridays.
  expect other.texts(css(".offer .chain b"))[1..] == [
    "Nell moves to Finches in December, not March.",
    "Emil moves to Owls in December, not March.",
  ]
  expect has_line(other, "Juno in Robins, December to August")

  // The first tab can't undo its way past what the second one does.
  other.click("Thursday")
  other.click("Accept start")
  expect tab.is_disabled("Undo")
}

test "an offer isn't applied over a change that this tab hasn't heard of" {
  (tab, other) = (open_tab("/"), open_tab("/", browser: "other"))
  other.click("Mon+Fri")
  other.click("Accept start")
  tab.store(:unsent, "school", other.stored(:unsent, "school"), is_heard: false)
  tab.click("Accept start and 2 moves")
  expect whole_timetable(tab) == whole_timetable(other)
}

test "an edit, an undo and a redo each leave alone a promise that this tab hasn't heard of" {
  (tab, other) = (open_tab("/"), open_tab("/", browser: "other"))
  other.click("Ada in Robins, September to December")
  other.click("Promised: move to Finches")
  promised = other.stored(:unsent, "school")

  tab.click("Accept start and 2 moves")
  tab.click("Wes in Robins, September to August")
  tab.click("Thursday")
  tab.click("Undo")
  tab.store(:unsent, "school", promised, is_heard: false)
  tab.click(each("Remove Wes", "Undo", "Redo"))
  expect tab.stored(:unsent, "school") == promised
  expect whole_timetable(tab) == whole_timetable(other)
  expect tab.is_disabled("Undo") and tab.is_disabled("Redo")
}

test "a chain that couldn't be saved still undoes whole" {
  tab = open_tab("/")
  before = whole_timetable(tab)
  tab.set_storage_full(true)
  tab.click("Accept start and 2 moves")
  expect has_line(tab, "Juno in Robins, December to August")
  tab.click("Undo")
  expect whole_timetable(tab) == before and tab.is_disabled("Undo")
}

test "a month that has begun isn't offered, even if it began while the offer was showing" {
  tab = open_in_november()
  expect tab.is_disabled("From November") and headline(tab) == "Yes, from December."

  wait(6m)
  tab.click("Accept start and 2 moves")
  expect tab.is_disabled("From December") and headline(tab) == "Yes, from January."
}

test "a double click enrolls one child, and the next can then be tried" {
  tab = open_tab("/")
  tab.double_click("Accept start and 2 moves")
  expect tab.count(css(".stay [aria-label^='Juno in']")) == 1
  tab.click("Try another child")
  expect tab.is_focused("Name") and tab.is_visible("New child starts in Robins in December.")
}

// Adds an empty second class after Robins, and asks about a child who'd start in Wrens.
fn open_with_larks() -> BrowserTab {
  tab = open_tab("/")
  tab.type("Born", "2026-01-14")
  tab.click("Edit Robins")
  tab.click("Add a room after this")
  enter(tab, "Name", "Larks")
  tab.click(css("#back"))
  tab
}

test "an offer, its preview and the accepted year all show the second class" {
  tab = open_with_larks()
  before = whole_timetable(tab)
  expect headline(tab) == "Yes, from October."
  expect marks(tab) == "blocked, 2 moves{", open".repeat(10)}"
  expect tab.texts(css(".offer .chain b")) == [
    "Juno starts in Wrens in October.",
    "Pia moves to Robins in October, not November.",
    "Otis moves to Finches in October, not November.",
  ]
  expect tab.is_visible("Every day holds through August. Moves to Larks in November.")

  tab.click("Preview")
  expect has_line(tab, "Juno in Wrens, October")
  expect has_line(tab, "Juno in Larks, November to August")
  previewed = whole_timetable(tab)
  tab.click("Accept start and 2 moves")
  expect whole_timetable(tab) == previewed
  tab.click("Trouble")
  expect tab.is_visible("The year holds.")

  tab.click("Undo")
  expect whole_timetable(tab) == before
}

test "a move is traced through the room that it passes over" {
  tab = open_with_larks()
  expect tab.count(css(".passing")) == 0
  tab.click("Preview")

  // Juno passes over Robins, and Otis over Larks.
  expect tab.count(css(".passing")) == 2
  expect lines_up(tab, css("#room-1 .passing"), "Robins in November")
  expect lines_up(tab, css("#room-2 .passing"), "Larks in October")
}

test "with a second class, a blocked start is still traced to the promise that stops it" {
  tab = open_with_larks()
  tab.click("Pia in Wrens, September to October")
  tab.click("Promised: move to Robins")
  tab.click(css("#back"))
  expect headline(tab) == "Not until November."
  expect tab.texts(css(".why-not .chain b"))
    == ["Juno needs Pia’s place.", "Pia’s move to Robins is promised for November."]
}

test "the line that traces Ada's move leaves the other children's days readable" {
  tab = open_tab("/")
  tab.click("Show me")
  wait(1s)
  letters = tab.bounding_boxes(css(".stay .days"))
  for line in tab.bounding_boxes(css(".connector")) {
    expect letters.count(days => days.overlaps(line)) == 0
  }
}

test "a chain says which of two children with one name it moves" {
  tab = open_tab("/")
  tab.click("Felix in Robins, September to January")
  enter(tab, "Name", "Ada")
  tab.click(css("#back"))
  expect tab.texts(css(".offer .chain b"))[1..] == [
    "Ada (born Dec 22, 2024) moves to Finches in December, not January.",
    "Cleo moves to Owls in December, not February.",
  ]
}

test "one child with no name can be tried after another" {
  tab = open_tab("/")
  tab.type("Name", "")
  tab.click("Thursday")
  for name in ["New child", "New child 2", "New child 3"] {
    expect tab.count(css("#panel .primary")) == 1
    tab.click(css("#panel .primary"))
    expect headline(tab) == "{name} is on the timetable."
    tab.click("Try another child")
  }
}

test "a child can be tried again for after their last month, but can't have two places at once" {
  tab = open_tab("/")
  tab.click("Wes in Robins, September to August")
  tab.type("Last month", "October 2027")
  tab.click(css("#back"))
  tab.type("Name", each("Wes", "wes"))
  tab.type("Born", "2025-08-20")
  expect headline(tab) == "Wes is on the timetable."
  tab.click("From November")
  expect headline(tab) == "Yes, from November."
}
