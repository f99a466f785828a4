// What's typed in a field is saved by Enter or by leaving it, and by nothing else. Today is in
// March 2027.
import test_tabs { BrowserTab, css, open_tab, wait }
import ./app
import ./reading { press_keys, saved_in }
import ./rules/fixtures { date, month, sep }
import ./rules/sample { sample_school }

with test_tabs

// A test's tab never loses the window's focus, so this sends what Chromium does when one does: a
// change if there's new text, and a blur, though the field is still the active one.
fn look_away(tab: BrowserTab, field: Str) {
  tab.fire_event(field, "change")
  tab.fire_event(field, "blur")
  tab.hide()
  wait(5s)
  tab.show()
}

fn is_untouched(tab: BrowserTab) -> Bool {
  saved_in(tab) == sample_school(sep - 1) and tab.is_disabled("Undo")
}

test "half a birthday waits while she looks at another tab" {
  set_time_limit(120s)
  tab = open_tab("/")
  tab.click("Ada in Robins, September to December")
  tab.focus("Born")
  press_keys(tab, "0 4 2 2")
  look_away(tab, "Born")
  expect is_untouched(tab) and tab.value("Born") == "2024-04-22"

  press_keys(tab, "2 0 2 5")
  if each(true, false) { tab.press("enter") } else { tab.click("Name") }
  ada = saved_in(tab).children.first_where(child => child.name == "Ada") else panic("Ada has gone")
  expect ada.born == date("2025-04-22")
  expect ada.steps.map(step => step.month) == [sep, month("2028-05"), month("2029-05")]
  expect tab.texts(css(".toasts")) == ["Shifted 2 moves to follow Ada’s birthday. ×"]
  tab.click("Undo")
  expect is_untouched(tab)
}
