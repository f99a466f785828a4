// Changing the month of a move on the timetable, by dragging its arrow or by keys.
import test_tabs { BrowserTab, css, open_blank_tab, open_tab, wait }
import ./app
import ./helpers { free, has_line, lines_up, open_in_november, ratio, whole_timetable }

with test_tabs

// Holds Hugo's move over the first of December.
fn drag_hugo(tab: BrowserTab) {
  tab.point_at("Hugo’s move to Robins", 10.0, 9.0)
  tab.pointer_down()
  tab.point_at("Wrens in January", 2.0, 5.0)
  tab.point_at("Wrens in December", 2.0, 5.0)
}

test "dragging a move shows its cost on the way, and is one step to undo" {
  tab = open_tab("/")
  before = whole_timetable(tab)
  drag_hugo(tab)
  expect ratio(tab, "Robins in December") == "1:3 costs 2"
  expect lines_up(tab, css(".gained:first-child"), "Robins in December")
  expect free(tab, "Robins in December") == "−1 −1 −1 −3 −1"
  expect tab.is_disabled("Undo")

  tab.pointer_up()
  expect has_line(tab, "Hugo in Robins, December to August")
  tab.click("Undo")
  expect whole_timetable(tab) == before and tab.is_disabled("Undo")
}

test "a drag that leaves a list saves the list's choice, and still moves" {
  tab = open_tab("/")
  tab.click("Nico in Wrens, June to August")
  tab.press_in("Starts", "down")
  drag_hugo(tab)
  tab.pointer_up()
  expect has_line(tab, "Nico in Wrens, July to August")
  expect has_line(tab, "Hugo in Robins, December to August")
}

test "Escape lets go of a drag" {
  tab = open_tab("/")
  before = whole_timetable(tab)
  drag_hugo(tab)
  tab.press("escape")
  tab.point_at("Wrens in November", 2.0, 5.0)
  tab.pointer_up()
  expect whole_timetable(tab) == before and tab.is_disabled("Undo")
}

test "an undo in the middle of a drag isn't overwritten by the drop" {
  tab = open_tab("/")
  before = whole_timetable(tab)
  tab.press_in("Otis’s move to Finches", "left")
  drag_hugo(tab)
  tab.press("ctrl+z")
  tab.pointer_up()
  expect whole_timetable(tab) == before
}

test "the arrow keys move a date, as far as the stay's first month" {
  tab = open_tab("/")
  for _ in 0..6 { tab.press_in("Hugo’s move to Robins", "left") }
  expect has_line(tab, "Hugo in Wrens, September")

  // He's 21 months old on October 12.
  expect tab.count(css(".wrong-age")) == 1
  wait(1s)
  expect lines_up(tab, css(".wrong-age"), "Robins in October")
}

test "a promised move has no handle, and nor does any move in a preview" {
  tab = open_tab("/")
  expect tab.count(css("[role=slider][aria-label^=Cleo]")) == 1
  expect tab.count(css("[role=slider][aria-label^=Ben]")) == 0
  tab.click("Preview")
  expect tab.count(css("[role=slider]")) == 0
}

test "trouble is listed, holds up offers, and can be mended by a chain" {
  tab = open_tab("/")
  before = whole_timetable(tab)
  for _ in 0..4 { tab.press_in("Hugo’s move to Robins", "left") }
  expect tab.is_visible("Mend the year first.") and tab.count(css(".offer")) == 0

  tab.click("4 problems")
  expect tab.texts(css(".problems li")) == [
    "Hugo is too young for Robins. October. It takes children from 1y 9m.",
    "Robins is over its ratio on Mondays, Tuesdays, Wednesdays and Thursdays. October. Hugo sets it at 1:3, so the teachers can take 6.",
    "Robins is over its ratio on all five days. November to December. Hugo sets it at 1:3, so the teachers can take 6.",
    "Robins is over its ratio on Wednesdays, Thursdays and Fridays. January. Hugo sets it at 1:3, so the teachers can take 6.",
  ]

  expect tab.texts(css(".chain b")) == ["Hugo moves to Robins in February, not October."]
  tab.click("Preview")
  expect whole_timetable(tab) == before
  tab.click("Accept 1 move")
  expect whole_timetable(tab) == before and tab.is_visible("The year holds.")
}

test "a touch that the browser takes over moves nothing" {
  tab = open_blank_tab()
  tab.add_touch_screen()
  tab.visit("/")
  tab.finger_down("Hugo’s move to Robins", 10.0, 9.0)
  tab.finger_move("Wrens in December", 2.0, 5.0)
  expect has_line(tab, "Hugo in Robins, December to August")
  tab.cancel_touch()
  expect has_line(tab, "Hugo in Robins, February to August") and tab.is_disabled("Undo")
}

test "a move can't be dragged into the past, or out of it" {
  tab = open_in_november()
  for _ in 0..4 { tab.press_in("Hugo’s move to Robins", "left") }
  expect has_line(tab, "Hugo in Robins, December to August")
  expect tab.count(css("[role=slider][aria-label^=Pia]")) == 0
}
