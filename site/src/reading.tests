// Ways for the page tests to read the timetable. Their clock starts in March 2027, so the sample's
// year runs from September 2027.
import test_tabs { BrowserTab, css }

// The free places from Monday to Friday, as in "2 0 1 0 3".
pub fn free(tab: BrowserTab, room_in_month: Str) -> Text {
  tab.texts(css("button[aria-label='{room_in_month}'] .week > span")).join(" ")
}

pub fn ratio(tab: BrowserTab, room_in_month: Str) -> Text {
  tab.texts(css("button[aria-label='{room_in_month}'] .ratio")).join("")
}

// Whether a line such as "Ada in Robins, September to December" is drawn.
pub fn has_line(tab: BrowserTab, label: Str) -> Bool {
  tab.count(css(".stay [aria-label='{label}']")) == 1
}

// Everything that's drawn on the timetable, to tell whether any of it has changed.
pub fn whole_timetable(tab: BrowserTab) -> List<Text> { tab.texts(css(".room")) }

pub fn enter(tab: BrowserTab, field: Str, text: Str) {
  tab.type(field, text)
  tab.press("enter")
}
