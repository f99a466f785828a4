// However a choice in a list is reached, the plan is as if it had been picked directly. Today is in
// March 2027.
import test_tabs { BrowserTab, css, open_tab }
import ./app
import ./reading { saved_in }
import ./rules/child { Child }
import ./rules/fixtures { month, sep }
import ./rules/sample { sample_school }
import ./rules/school { School }

with test_tabs

fn open_child(name: Str) -> BrowserTab {
  tab = open_tab("/")
  tab.click(css("[aria-label^='{name}']"))
  tab
}

fn press_keys(tab: BrowserTab, keys: Str) {
  for key in keys.words() { tab.press(key) }
}

// The sample, but for the months of one child's first steps.
fn sample_with(name: Str, months: [Str]) -> School {
  var school = sample_school(sep - 1)
  child = school.children.find_where(child => child.name == name) else panic("no such child")
  for at, when in months { school.children[child].steps[at].month = month(when) }
  school
}

fn undoes_in_one_step(tab: BrowserTab) -> Bool {
  tab.click("Undo")
  saved_in(tab) == sample_school(sep - 1) and tab.is_disabled("Undo")
}

test "a start that's typed leaves the moves alone" {
  (name, keys, start) =
    each(("Nico", "M a y space 2 0 2 8", "2028-05"), ("Bea", "A p r i l space 2 0 2 8", "2028-04"))

  tab = open_child("{name} in Wrens")
  tab.focus("Starts")
  press_keys(tab, "{keys} tab")
  expect saved_in(tab) == sample_with(name, [start, "2028-09"]) and undoes_in_one_step(tab)
}

test "the arrows may pass a move without pushing it, and a pick pushes it at once" {
  tab = open_child("Nico in Wrens")
  tab.focus("Starts")
  press_keys(tab, "down down down up up tab")
  expect saved_in(tab) == sample_with("Nico", ["2028-07", "2028-09"]) and undoes_in_one_step(tab)

  tab.type("Starts", "October 2028")
  expect saved_in(tab) == sample_with("Nico", ["2028-10", "2028-11"])
  tab.type("Starts", "June 2028")
  tab.click("Undo")
  expect saved_in(tab) == sample_with("Nico", ["2028-10", "2028-11"]) and undoes_in_one_step(tab)
}

test "ending where the list began changes nothing" {
  tab = open_child("Cleo in Finches")
  tab.focus("First room")
  press_keys(tab, "down up tab")
  expect saved_in(tab) == sample_school(sep - 1) and tab.is_disabled("Undo")
}
