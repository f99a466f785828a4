// Helpers that the page tests share. Their clock starts in March 2027, so the sample's
// year runs from September 2027.
import json
import test_tabs { BrowserTab, css, open_tab, wait }
import ./rules/fixtures { the_sample }
import ./rules/school { School }

pub fn open_school(school: School) -> BrowserTab {
  tab = open_tab("/")
  tab.store(:unsent, "school", json.encode(school))
  tab
}

pub fn saved_in(tab: BrowserTab) -> School {
  json.decode<School>(tab.stored(:unsent, "school") else return the_sample())
}

pub fn headline(tab: BrowserTab) -> Text { tab.texts(css(".verdict")).join("") }

// Each month's mark, as in "blocked, 2 moves, open".
pub fn marks(tab: BrowserTab) -> Text { tab.texts(css(".starts small")).join(", ") }

// The free places from Monday to Friday, as in "2 0 1 0 3".
pub fn free(tab: BrowserTab, room_in_month: Str) -> Text {
  tab.texts(css("button[aria-label='{room_in_month}'] .week > span")).join(" ")
}

pub fn ratio(tab: BrowserTab, room_in_month: Str) -> Text {
  tab.texts(css("button[aria-label='{room_in_month}'] .ratio")).join("")
}

// Whether a line such as "Ada in Robins, September to December" is drawn.
pub fn has_line(tab: BrowserTab, label: Str) -> Bool {
  tab.count(css(".stay [aria-label='{label}']")) == 1
}

// Everything that's drawn on the timetable, to tell whether any of it has changed.
pub fn whole_timetable(tab: BrowserTab) -> List<Text> { tab.texts(css(".room")) }

pub fn enter(tab: BrowserTab, field: Str, text: Str) {
  tab.type(field, text)
  tab.press("enter")
}

pub fn press_keys(tab: BrowserTab, keys: Str) {
  for key in keys.words() { tab.press(key) }
}

pub fn look_ahead(tab: BrowserTab, months: Int) {
  tab.click("House rules")
  enter(tab, "Months to look ahead", "{months}")
  tab.click("Try a child")
}

// Whether the two have the same left edge, give or take a rule's width.
pub fn lines_up(tab: BrowserTab, mark: Str, column: Str) -> Bool {
  (tab.bounding_box(mark).x - tab.bounding_box(column).x).abs() < 2.0
}

// Saves the sample, and comes back to it at five to midnight on November 30.
pub fn open_in_november() -> BrowserTab {
  first_visit = open_tab("/")
  first_visit.click("Accept start and 2 moves")
  first_visit.click("Undo")
  first_visit.close()
  wait(274 * 24h + 14h + 55m)
  open_tab("/")
}
