// What's typed in a field is saved by Enter or by leaving it, and by nothing else. Today is in
// March 2027.
import test_tabs { BrowserTab, css, open_tab, wait }
import ./app
import ./helpers { enter, has_line, is_untouched, notices, press_keys, saved_in }
import ./rules/fixtures { date, find_child, month, sep }

with test_tabs

// A test's tab never loses the window's focus, so this sends what Chromium does when one does: a
// change if there's new text, and a blur, though the field is still the active one.
fn look_away(tab: BrowserTab, field: Str) {
  tab.fire_event(field, "change")
  tab.fire_event(field, "blur")
  tab.hide()
  wait(5s)
  tab.show()
}

test "half a birthday waits while she looks at another tab" {
  set_time_limit(120s)
  tab = open_tab("/")
  tab.click("Ada in Robins, September to December")
  tab.focus("Born")
  press_keys(tab, "0 4 2 2")
  look_away(tab, "Born")
  expect is_untouched(tab) and tab.value("Born") == "2024-04-22"

  press_keys(tab, "2 0 2 5")
  if each(true, false) { tab.press("enter") } else { tab.click("Name") }
  ada = find_child(saved_in(tab), "Ada")
  expect ada.born == date("2025-04-22")
  expect ada.steps.map(step => step.month) == [sep, month("2028-05"), month("2029-05")]
  expect notices(tab) == "Shifted 2 moves to follow Ada’s birthday. ×"
  tab.click("Undo")
  expect is_untouched(tab)
}

// Every kind of field that's typed into the plan, with half an entry and the key that completes it.
table Field     | panel: Str                           | label: Str                      | half: Str | rest: Str {
  child_name    | "Wes in Robins, September to August" | "Name"                          | "Jo"      | "e"
  room_name     | "Edit Robins"                        | "Name"                          | "Be"      | "e"
  places        | "Edit Robins"                        | "Places"                        | "1"       | "2"
  from_age      | "Edit Robins"                        | "From age, in months"           | "2"       | "0"
  until_age     | "Edit Wrens"                         | "Until age, in months"          | "2"       | "8"
  teachers      | "Edit Robins"                        | "Teachers on Friday"            | "1"       | "0"
  band_age      | "House rules"                        | "Band 2’s first age"            | "2"       | "3"
  ratio         | "House rules"                        | "Band 3’s children per teacher" | "1"       | "0"
  longest_chain | "House rules"                        | "Most moves in one suggestion"  | "0"       | "2"
  look_ahead    | "House rules"                        | "Months to look ahead"          | "1"       | "2"
  school_name   | "House rules"                        | "School’s name"                 | "El"      | "m"
}

test "whatever is being typed waits through a look away, and is then saved as if there'd been none" {
  set_time_limit(600s)
  tab = open_tab("/")
  for at, field in Field.all {
    whole = "{field.half}{field.rest}"
    tab.click(field.panel)
    enter(tab, field.label, whole)
    expected = saved_in(tab)
    tab.click("Undo")

    tab.type(field.label, field.half)
    look_away(tab, field.label)
    expect is_untouched(tab) and tab.value(field.label) == field.half
    tab.press(field.rest)
    look_away(tab, field.label)
    expect is_untouched(tab) and tab.value(field.label) == whole

    tab.press(if at % 2 == 0 { "enter" } else { "tab" })
    expect saved_in(tab) == expected
    tab.click("Undo")
    expect is_untouched(tab)
    tab.press("escape")
  }
}

test "a list's choice waits through a look away too" {
  tab = open_tab("/")
  tab.click("Nico in Wrens, June to August")
  tab.press_in("Starts", "down")
  tab.fire_event("Starts", "blur")
  wait(5s)
  expect is_untouched(tab) and tab.value("Starts") == "{month("2028-07")}"
  tab.press("tab")
  expect has_line(tab, "Nico in Wrens, July to August")
}

test "a number's arrows still save each step at once" {
  tab = open_tab("/")
  tab.click("Edit Robins")
  tab.type("Places", "9")
  tab.press("up")
  expect saved_in(tab).rooms[1].capacity == 10
}

test "each number's field has its limits, and says so of a number that's over them" {
  set_time_limit(120s)
  cases: List<(Field, Int, Int)> = [
    (:places, 1, 60), (:from_age, 0, 96), (:until_age, 0, 96), (:teachers, 0, 20),
    (:band_age, 0, 96), (:ratio, 1, 30), (:longest_chain, 0, 5), (:look_ahead, 0, 12),
  ]

  tab = open_tab("/")
  for (field, least, most) in cases {
    tab.click(field.panel)
    expect tab.attribute(field.label, "min") == "{least}"
    expect tab.attribute(field.label, "max") == "{most}"
    enter(tab, field.label, "{most + 1}")
    tab.press("tab")
    expect tab.screen().contains("{field.label}: Value must be less than or equal to {most}.")
    expect is_untouched(tab)
    tab.press("escape")
  }
}

test "Escape drops a ratio, and the months to look ahead" {
  set_time_limit(120s)
  tab = open_tab("/")
  tab.click("House rules")
  tab.type("Band 1’s children per teacher", "5")
  tab.press("escape")
  tab.click("Try a child")
  expect is_untouched(tab)

  tab.click("House rules")
  tab.type("Months to look ahead", "7")
  tab.press("escape")
  expect tab.value("Months to look ahead") == "0" and tab.count(css(".months .month")) == 12
  press_keys(tab, "7 enter")
  expect tab.count(css(".months .month")) == 19 and tab.is_visible("Wrens in March 2029")
}

test "Escape drops a birthday, and closes the panel" {
  tab = open_tab("/")
  tab.click("Ada in Robins, September to December")
  tab.type("Born", "2025-04-22")
  tab.press("escape")
  expect not tab.is_visible("Remove Ada")
  tab.click("Ada in Robins, September to December")
  expect tab.value("Born") == "2024-12-22" and is_untouched(tab)
}

test "Escape drops whatever is being typed, in any field, and it shows what's saved again" {
  set_time_limit(600s)
  has_looked_away = each(false, true)
  tab = open_tab("/")
  for field in Field.all {
    tab.click(field.panel)
    saved = tab.value(field.label)
    for text in ["{field.half}{field.rest}", ""] {
      tab.type(field.label, text)
      if has_looked_away { look_away(tab, field.label) }
      tab.press("escape")
      if field.panel == "House rules" {
        expect tab.value(field.label) == saved and tab.is_focused(field.label)
        tab.press("enter")
      }

      tab.click(field.panel)
      expect is_untouched(tab) and tab.value(field.label) == saved
    }

    tab.press("escape")
  }
}

test "Escape goes back to the latest number that was saved, even from one that was refused" {
  tab = open_tab("/")
  tab.click("House rules")
  enter(tab, "Months to look ahead", "3")
  enter(tab, "Months to look ahead", "13")
  tab.press("escape")
  expect tab.value("Months to look ahead") == "3" and saved_in(tab).look_ahead == 3
}
