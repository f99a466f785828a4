// The timetable runs on through the months to look ahead.
import test_tabs { BrowserTab, css, open_tab, wait }
import ./app
import ./helpers {
  accept_juno_then_look_ahead, enter, free, has_line, lines_up, look_ahead, whole_timetable,
}

with test_tabs

test "the timetable runs on, with names, figures, red and registers" {
  tab = accept_juno_then_look_ahead()
  expect tab.texts(css(".months p"))[11..]
    == ["Aug", "Sep 2028", "Oct", "Nov", "Dec", "Jan 2029", "Feb"]
  expect free(tab, "Finches in September 2028") == "1 1 2 −1 3"
  expect free(tab, "Finches in January 2029") == "2 3 2 0 2"
  expect tab.count(css(".over")) == 4
  expect has_line(tab, "Juno in Robins, December to August")
  expect has_line(tab, "Juno in Finches, September 2028 to February 2029")

  tab.click("Finches in September 2028")
  expect tab.texts(css("#panel h2")) == ["Finches in September 2028"]
  expect tab.texts(css(".register .free td")).join(" ") == "1 1 2 −1 3"
}

test "the twelve months keep their width, and the rest scroll sideways" {
  tab = open_tab("/")
  tab.resize(each(390, 1440), 900)
  august = tab.bounding_box("Finches in August")
  look_ahead(tab, 12)
  wait(1s)
  now = tab.bounding_box("Finches in August")
  expect (now.x - august.x).abs() < 1.0 and (now.width - august.width).abs() < 0.1
  expect tab.overflows_horizontally(css(".paper")) and not tab.overflows_horizontally(css("html"))
  expect lines_up(tab, css(".stay:has([aria-label^='Ada in Owls'])"), "Owls in January 2029")
}

test "a name that began long before is still in sight beside the later months" {
  tab = accept_juno_then_look_ahead()
  tab.resize(1440, 900)
  tab.scroll_by(css(".paper"), 2000.0, 0.0)
  wait(1s)
  margin = tab.bounding_box(css(".months .margin"))
  expect tab.bounding_box("Finches in December").x < margin.x
  expect tab.bounding_box("Ada in Finches, December to December 2028").x >= margin.x + margin.width
}

// Whether the name on a line begins clear of the margin, and whether its days are on the line too.
fn in_sight(tab: BrowserTab, line: Str) -> (Bool, Bool) {
  margin = tab.bounding_box(css(".months .margin"))
  button = "[aria-label^='{line}']"
  name = tab.bounding_box(css("{button} > :first-child"))
  days = tab.bounding_box(css("{button} .days"))
  (
    name.x >= margin.x + margin.width and name.width > 20.0,
    days.overlaps(tab.bounding_box(css(button))),
  )
}

// March 2028 is the first month in sight, and Gus's last in Finches.
fn scrolled_to_march(width: Int) -> BrowserTab {
  tab = open_tab("/")
  tab.resize(width, 900)
  look_ahead(tab, 6)
  tab.scroll_by(css(".paper"), 2000.0, 0.0)
  wait(1s)
  tab
}

test "a line with only its last month in sight shows its name, and its arrow can be dragged" {
  tab = scrolled_to_march(1440)
  expect in_sight(tab, "Gus in Finches") == (true, false)
  expect in_sight(tab, "Hana in Finches") == (true, true)
  expect not tab.overflows_horizontally(css("[aria-label^='Gus in Finches'] > :first-child"))

  tab.point_at("Gus’s move to Owls", 10.0, 9.0)
  tab.pointer_down()
  tab.point_at("Finches in June", 2.0, 5.0)
  tab.pointer_up()
  expect has_line(tab, "Gus in Finches, September to May")
  expect in_sight(tab, "Gus in Finches") == (true, true)
}

test "a last month keeps its days where both fit, and cuts a long name short of its arrow" {
  tab = scrolled_to_march(1920)
  expect in_sight(tab, "Gus in Finches") == (true, true)

  tab.click("Gus in Finches, September to March")
  enter(tab, "Name", "Gustavo Alejandro Ruiz")
  expect in_sight(tab, "Gustavo Alejandro Ruiz in Finches") == (true, false)
  name = tab.bounding_box(css("#room-2 [aria-label^=Gustavo] > span:first-child"))
  expect name.x + name.width < tab.bounding_box("Gustavo Alejandro Ruiz’s move to Owls").x + 1.0
}

test "a narrow window shows the name on a last month without any look-ahead" {
  tab = open_tab("/")
  tab.resize(390, 800)
  expect in_sight(tab, "Ada in Robins") == (true, true)
  tab.scroll_by(css(".paper"), 3.0 * tab.bounding_box("Robins in December").width, 0.0)
  wait(1s)
  expect in_sight(tab, "Ada in Robins") == (true, false)
}

test "names get their room back when the timetable goes back to its start by itself" {
  set_time_limit(120s)
  tab = scrolled_to_march(1440)
  if each(true, false) {
    look_ahead(tab, 0)
  } else {
    tab.click("Children")
    wait(1s)
    tab.click("Year")
  }

  wait(1s)
  expect in_sight(tab, "Ada in Robins") == (true, true)
}

test "a printout has every line's days, however far the timetable was scrolled" {
  tab = scrolled_to_march(1440)
  tab.set_printing(true)
  expect in_sight(tab, "Gus in Finches") == (true, true)

  tab.set_printing(false)
  wait(1s)
  expect in_sight(tab, "Gus in Finches").0
}

test "an offer's preview scrolls back to the newcomer's start" {
  tab = open_tab("/")
  tab.resize(1440, 900)
  look_ahead(tab, 12)
  tab.type("Last month", "August 2028")
  tab.scroll_by(css(".paper"), 2000.0, 0.0)
  tab.click("Preview")
  wait(1s)
  margin = tab.bounding_box(css(".months .margin"))
  expect tab.bounding_box("Robins in December").x >= margin.x + margin.width - 1.0
}

test "a move in a later month is traced and dragged like any other" {
  tab = accept_juno_then_look_ahead()
  tab.hover("Wes in Finches, September 2028 to February 2029")
  expect lines_up(tab, css(".leaving"), "Robins in September 2028")

  tab.point_at("Wes’s move to Finches", 10.0, 9.0)
  tab.pointer_down()
  tab.point_at("Robins in November 2028", 2.0, 5.0)
  tab.pointer_up()
  expect has_line(tab, "Wes in Robins, September to October 2028")
}

test "a move may be nudged into any trouble, as far as the timetable goes" {
  tab = accept_juno_then_look_ahead()
  for _ in 0..8 { tab.press_in("Wes’s move to Finches", "right") }
  expect has_line(tab, "Wes in Robins, September to February 2029")

  // He turns 39 months on November 20.
  expect tab.count(css("#room-1 .wrong-age")) == 4
}

test "with no months to look ahead again, the timetable is as it was" {
  tab = open_tab("/")
  before = whole_timetable(tab)
  look_ahead(tab, 6)
  expect whole_timetable(tab) != before
  look_ahead(tab, 0)
  expect whole_timetable(tab) == before
}

test "nothing that's clicked or typed makes the page panic while it looks ahead" {
  set_time_limit(240s)
  tab = accept_juno_then_look_ahead()
  tab.click("1 problem")
  tab.run_random_steps(60)
}
