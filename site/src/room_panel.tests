// A room's ages, places and teachers, and adding or removing a room.
import json
import test_tabs { BrowserTab, css, open_tab }
import ./app
import ./helpers { enter, free, has_line, marks, remove_all_children, whole_timetable }
import ./rules/school { School }

with test_tabs

test "one more place in Robins opens October" {
  tab = open_tab("/")
  tab.click("Edit Robins")
  enter(tab, "Places", "9")
  expect free(tab, "Robins in September") == "3 2 3 1 4"
  expect tab.is_visible("Juno: Yes, from October.")
}

test "a teacher's day off costs places on that day alone" {
  tab = open_tab("/")
  tab.click("Edit Robins")
  enter(tab, "Teachers on Wednesday", "1")
  expect free(tab, "Robins in September") == "2 1 −1 0 3"
  expect tab.texts(css("#room-1 .margin p")) == ["1y 9m to 3y 3m", "8 places", "1–2 teachers"]

  enter(tab, "Teachers on Wednesday", "0")
  tab.click("1 problem")
  expect tab.texts(css(".problems li"))
    == ["Robins has no teacher on Wednesdays. September to August."]
  expect tab.is_visible("This one needs you.")
}

test "a narrower age range shows who outgrows it" {
  tab = open_tab("/")
  tab.click("Edit Owls")
  enter(tab, "Until age, in months", "67")
  enter(tab, "Places", "8")
  tab.click("2 problems")
  expect tab.texts(css(".problems li")) == [
    "Lars is too old for Owls. July to August. It takes children under 5y 7m.",
    "Owls is overfull on Thursdays. August. It has 9 children for 8 places.",
  ]
}

test "a room's panel warns until its ages overlap the next room's" {
  warning = "Moves are on the 1st, so let this overlap Robins by a month or more."
  tab = open_tab("/")
  tab.click("Edit Wrens")
  enter(tab, "Until age, in months", "21")
  expect tab.has_text(css("#panel"), warning)
  enter(tab, "Until age, in months", "22")
  expect not tab.has_text(css("#panel"), warning)
}

test "numbers that make no sense are turned down" {
  tab = open_tab("/")
  tab.click("Edit Robins")
  enter(tab, "From age, in months", "39")
  expect tab.value("From age, in months") == "21"
  enter(tab, "Places", each("0", "", "2.5", "61"))
  expect tab.is_disabled("Undo")
}

test "a room can be added, used, emptied and removed" {
  tab = open_tab("/")
  before = whole_timetable(tab)
  tab.click("Edit Robins")
  tab.click("Add a room after this")
  enter(tab, "Name", "Larks")
  expect whole_timetable(tab)[3..] == before[2..]

  tab.click("Ada in Robins, September to December")
  tab.type("Moves to Larks", "Oct 2027, at 2y 9m: works")
  tab.click("Edit Larks")
  expect has_line(tab, "Ada in Larks, October to December") and tab.is_disabled("Remove this room")

  tab.click("Undo")
  tab.click("Remove this room")
  expect whole_timetable(tab) == before
}

fn stays_because(tab: BrowserTab, reason: Str) -> Bool {
  tab.is_disabled("Remove this room") and tab.is_visible(reason)
}

test "a room that's in a child's plan, or promised, says why it can't be removed" {
  tab = open_tab("/")
  tab.click("Edit Robins")
  expect stays_because(tab, "It can’t be removed while Pia’s plan has it.")

  tab.click("Edit Owls")
  tab.click("Add a room after this")
  tab.click("Dara in Owls, October to August")
  tab.type("Moves to Room 5", "Oct 2028, at 5y")
  tab.click("Promised: move to Room 5")
  tab.click("Edit Room 5")
  expect stays_because(tab, "It can’t be removed while it’s promised to Dara.")
}

test "the only room can't be removed" {
  tab = open_tab("/")
  remove_all_children(tab)
  for room in ["Wrens", "Robins", "Finches"] {
    tab.click("Edit {room}")
    tab.click("Remove this room")
  }

  tab.click("Edit Owls")
  expect stays_because(tab, "The only room can’t be removed.")
}

test "undoing a new last room closes its panel" {
  tab = open_tab("/")
  tab.click("Edit Owls")
  tab.click("Add a room after this")
  tab.click("Undo")
  expect tab.is_visible("Not until December.")
}

test "a room before the first changes nobody, is one step to undo, and leads on to Wrens" {
  tab = open_tab("/")
  before = whole_timetable(tab)
  tab.click("Edit Robins")
  expect not tab.is_visible("Add a room before this")
  tab.click("Edit Wrens")
  tab.click("Add a room before this")
  expect tab.texts(css("#panel h2")) == ["Room 5"]
  expect tab.texts(css("#room-0 :is(.margin p, .nobody)"))
    == ["1y to 2y 3m", "5 places", "2 teachers", "Nobody is in this room this year."]
  expect whole_timetable(tab)[1..] == before
  expect promises(tab) == ["Iris: Robins 7", "Ravi: Finches 7", "Ben: Owls 4"]

  tab.click("Undo")
  expect whole_timetable(tab) == before and tab.is_disabled("Undo")

  tab.click("Redo")
  enter(tab, "Name", "Chicks")
  enter(tab, "From age, in months", "2")
  enter(tab, "Until age, in months", "15")
  tab.click(css("#back"))
  tab.type("Born", "2027-04-14")
  expect marks(tab) == "open{", open".repeat(11)}"
  expect tab.texts(css(".offer .chain li")) == [
    "Juno starts in Chicks in October. Every day holds through August. Moves to Wrens in July. Nobody else’s dates change.",
  ]
}

// Each saved promise, with its room and its month of the year.
fn promises(tab: BrowserTab) -> List<Text> {
  school = json.decode<School>(tab.stored(:unsent, "school") else panic("nothing is saved"))
  school.children.flat_map(child => {
    child.steps
      .filter(step => step.is_promised)
      .map(step => "{child.name}: {school.rooms[step.room].name} {step.month - school.first_month}")
  })
}
