import test_tabs { BrowserTab, css, open_tab }
import ./app
import ./reading { enter, free, whole_timetable }

with test_tabs

fn saved_copy(tab: BrowserTab) -> Text {
  tab.click("File")
  tab.click("Save a copy")
  tab.downloads()[0].text()
}

fn open_copy(tab: BrowserTab, text: Str) {
  tab.add_file("plan.json", "application/json", text.bytes)
  tab.click("File")
  tab.type(css("input[type=file]"), "plan.json")
}

test "a copy opens in another browser" {
  (tab, home) = (open_tab("/"), open_tab("/", browser: "home"))
  tab.click("Accept start and 2 moves")
  open_copy(home, saved_copy(tab))
  home.click("Replace it")
  expect whole_timetable(home) == whole_timetable(tab)
}

test "a damaged copy is turned down" {
  tab = open_tab("/")
  (sound, damaged) = each(
    (`"room":3`, `"room":4`),
    (`"id":12,`, `"id":13,`),
    (`"ratio":8`, `"ratio":1`),
    (`"until_age":27`, `"until_age":12`),
    (`"month":24334`, `"month":24332`),
  )

  open_copy(tab, saved_copy(tab).replace(sound, damaged))
  expect tab.is_visible("That file isn’t a plan that this page can read.")
}

test "a saved plan that can't be read isn't passed off as the sample" {
  tab = open_tab("/")
  tab.store(:local, "school", "scribble")
  tab.reload()
  expect tab.is_visible("The plan saved in this browser couldn’t be read, so this is the sample.")
}

test "the school can be emptied and the sample restored, after asking" {
  tab = open_tab("/")
  before = whole_timetable(tab)
  for answer in ["Cancel", "Remove them"] {
    expect whole_timetable(tab) == before
    tab.click("File")
    tab.click("Remove all children")
    tab.click(answer)
  }

  // An empty room is counted at its youngest age, when two teachers can take six.
  expect tab.count(css(".nobody")) == 4 and free(tab, "Robins in May") == "6 6 6 6 6"
  expect tab.is_visible("Yes, from October.")

  tab.click("File")
  tab.click("Restore the sample")
  tab.click("Replace it")
  expect whole_timetable(tab) == before
}

test "removing all the children keeps what another tab changed while the question was open" {
  (tab, other) = (open_tab("/"), open_tab("/"))
  tab.click("File")
  tab.click("Remove all children")
  other.click("Edit Robins")
  enter(other, "Places", "5")
  tab.click("Remove them")
  expect tab.count(css(".nobody")) == 4 and free(tab, "Robins in May") == "5 5 5 5 5"
}

test "a copy with an id or a date that's wildly out is turned down" {
  tab = open_tab("/")
  (sound, damaged) =
    each((`"id":12,`, `"id":9223372036854775807,`), (`"last_month":24341`, `"last_month":119999`))

  open_copy(tab, saved_copy(tab).replace(sound, damaged))
  expect tab.is_visible("That file isn’t a plan that this page can read.")
}
