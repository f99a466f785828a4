// Rooms whose ages meet, without overlapping, leave a child with no room in their birthday month.
import test_tabs { BrowserTab, css, open_tab }
import ./app
import ./helpers { enter, headline, marks, open_and_ask }
import ./rules/child { Child }
import ./rules/fixtures { child_named, room_named, school_with, sep }
import ./rules/school { Room, School }

with test_tabs

fn ones_twos_threes() -> List<Room> {
  [room_named("Ones", 12, 24), room_named("Twos", 24, 36), room_named("Threes", 36, 72)]
}

// Juno turns three on March 14.
fn ask(rooms: [Room], children: [Child] = []) -> BrowserTab {
  open_and_ask(school_with(rooms, children), "2025-03-14")
}

fn advice(tab: BrowserTab) -> List<Text> {
  tab.texts(css(".why-not p")).filter(text => text.contains("until age"))
}

fn raise(name: Str, room: Str, age: Int) -> Text {
  "Moves are on the 1st. If your license lets {name} finish that month in {room}, raise its until age to {age} months."
}

test "a director with twos and threes is told the cure, and it works" {
  tab = ask(ones_twos_threes())
  tab.click(each("From October", "From March"))
  expect headline(tab) == "Not until April."
  expect advice(tab) == [
    "Moves are on the 1st. If your license lets Juno finish that month in Twos, raise its until age to 37 months.",
  ]

  tab.click("Edit Twos")
  enter(tab, "Until age, in months", "37")
  tab.click(css("#back"))
  expect marks(tab) == "open{", open".repeat(11)}"
  expect tab.has_text(css(".offer"), "Moves to Threes in April.")
}

test "the advice has the real name, room and age" {
  tab = ask(ones_twos_threes())
  tab.type("Name", "Pip")
  tab.type("Born", "2026-01-14")
  tab.click(each("From October", "From January"))
  expect advice(tab) == [raise("Pip", "Ones", 25)]
}

test "of two classes, the advice is about the one that has a place for her" {
  full = each(0, 1)
  rooms = [
    room_named("Reds", 24, 36, places: 1),
    room_named("Blues", 24, 36, places: 1),
    room_named("Threes", 36, 72),
  ]
  tab = ask(rooms, children: [child_named("Ada", "2025-09-01", [(sep, full)])])
  expect advice(tab) == [raise("Juno", rooms[1 - full].name, 37)]
}

test "there's no advice where something else stops her" {
  var rooms = ones_twos_threes()
  match each(0..4) {
    0 => rooms[1].teachers = [0; 5]  // She's stopped in October.
    1 => rooms[2].from_age = 37  // The ages don't meet.
    2 => rooms.swap(1, 2)  // Threes isn't a later room.
    else => rooms.push(Room { ..room_named("Mixed", 24, 72), teachers: [0; 5] })  // This suits her.
  }

  tab = ask(rooms)
  expect tab.is_visible("Why not October?") and advice(tab) == []
}

test "there's no advice about a birthday after the year" {
  // Juno turns three next September. She needs Ada's place, and the house rules allow no move.
  rooms = [
    room_named("Reds", 24, 36, places: 1),
    Room { ..room_named("Blues", 24, 36), teachers: [0, 2, 2, 2, 2] },
    room_named("Threes", 36, 72),
  ]

  ada = child_named("Ada", "2025-09-01", [(sep, 0), (sep + 6, 1)])
  tab = open_and_ask(School { ..school_with(rooms, [ada]), longest_chain: 0 }, "2025-09-14")
  expect tab.is_visible("The whole chain is too long.") and advice(tab) == []
}

test "there's no advice about a birthday before her start" {
  // Holding Ada back for April overfills Olders in March, when Juno isn't there yet.
  rooms = [
    room_named("Twos", 24, 36),
    room_named("Olders", 37, 60, places: 1),
    room_named("Threes", 36, 72, places: 1),
  ]

  tab = ask(rooms, children: [
    child_named("Ada", "2024-01-10", [(sep, 1), (sep + 6, 2)]),
    child_named("Bea", "2024-02-10", [(sep + 6, 1)]),
  ])

  tab.click("From April")
  expect tab.has_text(css(".why-not"), "Olders would have 2 children on Thursdays in March")
  expect advice(tab) == []
}

test "the sample says nothing about until ages" {
  tab = open_tab("/")
  expect headline(tab) == "Not until December." and advice(tab) == []
}
