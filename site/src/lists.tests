// However a choice in a list is reached, the plan is as if it had been picked directly. Today is in
// March 2027.
import random
import test_tabs { BrowserTab, css, open_tab, wait }
import ./app
import ./helpers { is_untouched, notices, press_keys, save_elsewhere, saved_in }
import ./rules/fixtures { month, position_of, sample_with_larks, the_sample }
import ./rules/school { School }

with test_tabs

fn open_child(name: Str) -> BrowserTab {
  tab = open_tab("/")
  tab.click(css("[aria-label^='{name}']"))
  tab
}

// The sample, but for the months of one child's first steps.
fn sample_with(name: Str, months: [Str]) -> School {
  var school = the_sample()
  child = position_of(school, name)
  for at, when in reverse months { school.children[child].steps[at].month = month(when) }
  school
}

fn undoes_in_one_step(tab: BrowserTab) -> Bool {
  tab.click("Undo")
  is_untouched(tab)
}

test "a start that's typed leaves the moves alone" {
  (name, keys, start) =
    each(("Nico", "M a y space 2 0 2 8", "2028-05"), ("Bea", "A p r i l space 2 0 2 8", "2028-04"))

  tab = open_child("{name} in Wrens")
  tab.focus("Starts")
  press_keys(tab, "{keys} tab")
  expect saved_in(tab) == sample_with(name, [start, "2028-09"]) and undoes_in_one_step(tab)
}

test "the arrows may pass a move without pushing it, and a pick pushes it at once" {
  tab = open_child("Nico in Wrens")
  tab.focus("Starts")
  press_keys(tab, "down down down up up tab")
  expect saved_in(tab) == sample_with("Nico", ["2028-07", "2028-09"]) and undoes_in_one_step(tab)

  tab.type("Starts", "October 2028")
  expect saved_in(tab) == sample_with("Nico", ["2028-10", "2028-11"])
  tab.type("Starts", "June 2028")
  tab.click("Undo")
  expect saved_in(tab) == sample_with("Nico", ["2028-10", "2028-11"]) and undoes_in_one_step(tab)
}

test "ending where the list began changes nothing" {
  tab = open_child("Cleo in Finches")
  tab.focus("First room")
  press_keys(tab, "down up tab")
  expect is_untouched(tab)
}

type Ending = enter | tab | click_away | escape

test "any walk through any list ends as a direct pick would, or as it began if it's canceled" {
  set_time_limit(600s)
  (seed, panel, list) = each(
    (0, "Nico in Wrens", "Starts"),
    (1, "Nico in Wrens", "First room"),
    (2, "Nico in Wrens", "Moves to Robins"),
    (3, "Nico in Wrens", "Moves to Owls"),
    (4, "Nico in Wrens", "Last month"),
    (5, "House rules", "The year begins"),
  )

  var dice = random.new(seed)
  tab = open_tab("/")
  opener = if panel == "House rules" { Text(panel) } else { css("[aria-label^='{panel}']") }
  for ending in Ending.all {
    tab.click(opener)
    tab.focus(list)
    options = tab.texts(css(":focus option"))
    first = options.find(tab.texts(css(":focus option:checked"))[0]) else panic("none is chosen")
    var at: Int = first
    for _ in 0..3 + dice.below(4) {
      is_down = at == 0 or (at + 1 < options.size and dice.below(3) > 0)
      at += if is_down { 1 } else { -1 }
      tab.press(if is_down { "down" } else { "up" })
    }

    // However long she thinks about it, nothing is saved yet.
    wait(5s)
    expect is_untouched(tab)
    if ending == :click_away { tab.click(css("h1")) } else { tab.press(ending.name) }
    if ending == :escape or at == first {
      tab.click(opener)
      tab.focus(list)
      expect tab.texts(css(":focus option:checked")) == [options[first]]
      expect is_untouched(tab)
      continue
    }

    walked = saved_in(tab)
    expect undoes_in_one_step(tab)
    tab.type(list, options[at])
    expect saved_in(tab) == walked and undoes_in_one_step(tab)
  }
}

test "an open list saves what's picked at once, and nothing if it's canceled" {
  set_time_limit(120s)
  tab = open_child("Nico in Wrens")
  if each(true, false) { tab.click("Starts") } else { tab.press_in("Starts", "space") }
  press_keys(tab, "down down down escape")
  wait(5s)
  expect saved_in(tab) == the_sample() and tab.value("Starts") == "{month("2028-06")}"

  press_keys(tab, "space down down down up up enter")
  expect saved_in(tab) == sample_with("Nico", ["2028-07", "2028-09"]) and undoes_in_one_step(tab)
}

test "a choice that would disturb a promise may be passed, and is refused if it's kept" {
  tab = open_child("Iris in Wrens")
  tab.focus("Starts")
  press_keys(tab, "end home down enter")
  expect saved_in(tab) == sample_with("Iris", ["2027-10"]) and notices(tab) == ""

  press_keys(tab, "end tab")
  expect tab.is_visible("That would disturb a promised move.")
  expect tab.value("Starts") == "{month("2027-10")}" and undoes_in_one_step(tab)
}

test "Ctrl+Z takes back a choice that isn't saved yet, and then the edit before it" {
  tab = open_child("Nico in Wrens")
  tab.focus("Starts")
  press_keys(tab, "down enter down ctrl+z")
  expect saved_in(tab) == sample_with("Nico", ["2028-07"])
  press_keys(tab, "ctrl+z tab")
  expect is_untouched(tab)
}

test "a waiting choice stays with its room, or is dropped, when another tab adds or removes one" {
  set_time_limit(120s)
  tab = open_child("Nico in Wrens")
  tab.press_in("First room", "down")
  save_elsewhere(tab, sample_with_larks(0))
  tab.focus("Name")
  expect saved_in(tab) == sample_with_larks(0)

  tab.press_in("Moves to Robins", "up")
  save_elsewhere(tab, the_sample())
  tab.press("enter")
  expect saved_in(tab) == sample_with("Nico", ["2028-06", "2028-08"])
}
