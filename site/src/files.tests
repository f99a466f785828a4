// Saving the plan in the browser, and all that's under File.
import json
import test_tabs { BrowserTab, TabStorageArea, css, open_blank_tab, open_tab }
import ./app
import ./helpers { accept_juno, enter, free, whole_timetable }
import ./rules/child { Child }
import ./rules/fixtures { child_named, school_of, sep, dec, mar }
import ./rules/school { School }

with test_tabs

fn saved_copy(tab: BrowserTab) -> Text {
  tab.click("File")
  tab.click("Save a copy")
  tab.downloads()[0].text()
}

fn open_copy(tab: BrowserTab, text: Str) {
  tab.add_file("plan.json", "application/json", text.bytes)
  tab.click("File")
  tab.type(css("input[type=file]"), "plan.json")
}

test "a copy opens in another browser" {
  (tab, home) = (open_tab("/"), open_tab("/", browser: "home"))
  tab.click("Accept start and 2 moves")
  open_copy(home, saved_copy(tab))
  home.click("Replace it")
  expect whole_timetable(home) == whole_timetable(tab)
}

test "a damaged copy is turned down" {
  tab = open_tab("/")
  (sound, damaged) = each(
    (`"room":3`, `"room":4`),
    (`"id":12,`, `"id":13,`),
    (`"ratio":8`, `"ratio":1`),
    (`"until_age":27`, `"until_age":12`),
    (`"month":24334`, `"month":24332`),
  )

  open_copy(tab, saved_copy(tab).replace(sound, damaged))
  expect tab.is_visible("That file isn’t a plan that this page can read.")
}

test "a saved plan that can't be read isn't passed off as the sample" {
  tab = open_tab("/")
  tab.store(each(TabStorageArea.local, TabStorageArea.unsent), "school", "scribble")
  tab.reload()
  expect tab.is_visible("The plan saved in this browser couldn’t be read, so this is the sample.")
}

test "the school can be emptied and the sample restored, after asking" {
  tab = open_tab("/")
  before = whole_timetable(tab)
  for answer in ["Cancel", "Remove them"] {
    expect whole_timetable(tab) == before
    tab.click("File")
    tab.click("Remove all children")
    tab.click(answer)
  }

  // An empty room is counted at its youngest age, when two teachers can take six.
  expect tab.count(css(".nobody")) == 4 and free(tab, "Robins in May") == "6 6 6 6 6"
  expect tab.is_visible("Yes, from October.")

  tab.click("File")
  tab.click("Restore the sample")
  tab.click("Replace it")
  expect whole_timetable(tab) == before
}

test "removing all the children keeps what another tab changed while the question was open" {
  (tab, other) = (open_tab("/"), open_tab("/"))
  tab.click("File")
  tab.click("Remove all children")
  other.click("Edit Robins")
  enter(other, "Places", "5")
  tab.click("Remove them")
  expect tab.count(css(".nobody")) == 4 and free(tab, "Robins in May") == "5 5 5 5 5"
}

test "a copy with an id or a date that's wildly out is turned down" {
  tab = open_tab("/")
  (sound, damaged) =
    each((`"id":12,`, `"id":9223372036854775807,`), (`"last_month":24341`, `"last_month":119999`))

  open_copy(tab, saved_copy(tab).replace(sound, damaged))
  expect tab.is_visible("That file isn’t a plan that this page can read.")
}

test "whichever of a copy's numbers is at a limit, it's turned down or the page can use it" {
  set_time_limit(300s)
  ada = Child { ..child_named("Ada", "2024-10-10", [(sep, 0), (dec, 1)]), last_month: mar }
  parts = json.encode(school_of([ada])).split(':').list()
  tab = open_tab("/")
  var opened = 0, refused = 0
  for at, part in parts {
    digits = part.bytes.skip(0, ascii_set("0123456789"))
    if digits == 0 { continue }
    for number in [0, 119_999, Int.max_value()] {
      var damaged = parts.map(each_part => "{each_part}")
      damaged[at] = "{number}{part[digits..]}"
      text = damaged.join(":")

      // The page can't get past this, so there's no need to spend its time.
      if json.try_decode<School>(text) is none { continue }
      tab.reload()
      open_copy(tab, text)
      if tab.is_visible("That file isn’t a plan that this page can read.") {
        refused += 1
        continue
      }

      tab.click("Replace it")
      tab.click(css("#room-0 .name"))
      tab.click("Edit Twos")
      tab.click("Add a room after this")
      expect tab.count(css(".room")) == 4
      opened += 1
    }
  }

  // Four ids are too high, and four months are ages away. The rest are fair.
  expect (opened, refused) == (13, 8)
}

// A test can't kill its browser, but :unsent is the area that Stet puts back after a crash.
test "an accepted place is saved where a crash can't take it" {
  tab = accept_juno()
  expect tab.stored(:unsent, "school") == saved_copy(tab)
}

test "a plan that an earlier version saved is still there, and can be changed" {
  tab = open_blank_tab()
  tab.store(:local, "school", json.encode(school_of([])))
  tab.visit("/")
  tab.click("Accept start")
  tab.click("Undo")
  expect tab.is_visible("Test School") and tab.count(css(".nobody")) == 3
  tab.click("Redo")
  tab.reload()
  expect tab.is_visible("Test School") and tab.is_visible("Juno is on the timetable.")

  tab.store(:unsent, "school", "scribble")
  expect tab.has_text(css(".masthead .alert"), "couldn’t be read, so this is an older one.")
}
