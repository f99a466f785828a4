// What the page tests share: ways to open the page, to act on it, and to read it back. Their clock
// starts in March 2027, so the sample's year runs from September 2027. The schools and children
// that they share with the tests of the rules are in rules/fixtures.tests.
import json
import test_tabs { BrowserTab, css, open_tab, wait }
import ./rules/fixtures { the_sample }
import ./rules/school { School }

// Tabs share their plan unless they name different browsers.
pub fn open_school(school: School, browser: Str = "tab") -> BrowserTab {
  tab = open_tab("/", browser: browser)
  save_elsewhere(tab, school)
  tab
}

// Asks about Juno in this school, with another birthday.
pub fn open_and_ask(school: School, born: Str) -> BrowserTab {
  tab = open_school(school)
  tab.type("Born", born)
  tab
}

// Accepts the sample's offer: Juno starts in December, and Ada and Cleo move to make room.
pub fn accept_juno(browser: Str = "tab") -> BrowserTab {
  tab = open_tab("/", browser: browser)
  tab.click("Accept start and 2 moves")
  tab
}

// Nobody looked past August when Juno got her place, and it overfills Finches from September.
pub fn accept_juno_then_look_ahead() -> BrowserTab {
  tab = accept_juno()
  look_ahead(tab, 6)
  tab
}

// Saves the sample, and comes back to it at five to midnight on November 30.
pub fn open_in_november() -> BrowserTab {
  first_visit = accept_juno()
  first_visit.click("Undo")
  first_visit.close()
  wait(274 * 24h + 14h + 55m)
  open_tab("/")
}

// Saves a plan as another tab would.
pub fn save_elsewhere(tab: BrowserTab, school: School, is_heard: Bool = true) {
  tab.store(:unsent, "school", json.encode(school), is_heard: is_heard)
}

pub fn enter(tab: BrowserTab, field: Str, text: Str) {
  tab.type(field, text)
  tab.press("enter")
}

pub fn press_keys(tab: BrowserTab, keys: Str) {
  for key in keys.words() { tab.press(key) }
}

pub fn look_ahead(tab: BrowserTab, months: Int) {
  tab.click("House rules")
  enter(tab, "Months to look ahead", "{months}")
  tab.click("Try a child")
}

pub fn remove_all_children(tab: BrowserTab) {
  tab.click("File")
  tab.click("Remove all children")
  tab.click("Remove them")
}

pub fn saved_in(tab: BrowserTab) -> School {
  json.decode<School>(tab.stored(:unsent, "school") else return the_sample())
}

// Whether the plan is still the sample, with nothing to undo.
pub fn is_untouched(tab: BrowserTab) -> Bool {
  saved_in(tab) == the_sample() and tab.is_disabled("Undo")
}

pub fn headline(tab: BrowserTab) -> Text { tab.texts(css(".verdict")).join("") }

// The moves of an offer, a mend or an accepted chain, without the newcomer's own start.
pub fn moves_shown(tab: BrowserTab) -> List<Text> {
  tab.texts(css(".chain:not(.blocked) b")).filter(line => not line.contains(" starts in "))
}

// What an offer says about the look-ahead and the newcomer's last month.
pub fn notes(tab: BrowserTab) -> List<Text> { tab.texts(css(".note")) }

// The messages that have popped up. Each ends with its button's "×".
pub fn notices(tab: BrowserTab) -> Text { tab.texts(css(".toasts")).join("") }

// Each month's mark, as in "blocked, 2 moves, open".
pub fn marks(tab: BrowserTab) -> Text { tab.texts(css(".starts small")).join(", ") }

// The free places from Monday to Friday, as in "2 0 1 0 3".
pub fn free(tab: BrowserTab, room_in_month: Str) -> Text {
  tab.texts(css("button[aria-label='{room_in_month}'] .week > span")).join(" ")
}

pub fn ratio(tab: BrowserTab, room_in_month: Str) -> Text {
  tab.texts(css("button[aria-label='{room_in_month}'] .ratio")).join("")
}

// Whether a line such as "Ada in Robins, September to December" is drawn.
pub fn has_line(tab: BrowserTab, label: Str) -> Bool {
  tab.count(css(".stay [aria-label='{label}']")) == 1
}

// Everything that's drawn on the timetable, to tell whether any of it has changed.
pub fn whole_timetable(tab: BrowserTab) -> List<Text> { tab.texts(css(".room")) }

// Whether the two have the same left edge, give or take a rule's width.
pub fn lines_up(tab: BrowserTab, mark: Str, column: Str) -> Bool {
  (tab.bounding_box(mark).x - tab.bounding_box(column).x).abs() < 2.0
}
