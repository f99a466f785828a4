// The timetable as it's drawn: its lines, its figures and its registers.
import test_tabs { css, open_tab, wait }
import ./helpers { free, has_line, lines_up, open_school, ratio }
import ./rules/fixtures { the_sample }

with test_tabs

test "the timetable shows who's where, and what's free" {
  tab = open_tab("/")
  expect tab.is_visible("September 2027 to August 2028")
  expect has_line(tab, "Ada in Robins, September to December")
  expect has_line(tab, "Ada in Finches, January to August")
  expect has_line(tab, "Mina in Owls, September to June")
  expect tab.texts(css("[aria-label^='Ada in Robins'] .days > span")).join("") == "MT·T·"
  expect free(tab, "Robins in September") == "2 1 2 0 3"

  // Finches has one teacher on Fridays, who can take eight three-year-olds.
  expect free(tab, "Finches in September") == "2 2 2 0 2"
}

test "Cleo's early move costs Owls four places on her days, until she's four" {
  tab = open_tab("/")
  expect free(tab, "Owls in January") == "7 7 7 8 7" and ratio(tab, "Owls in January") == "1:12"
  expect free(tab, "Owls in February") == "2 2 7 3 7"
  expect ratio(tab, "Owls in February") == "1:8 costs 4"
  expect ratio(tab, "Owls in March") == "1:12"
}

test "a line is drawn under the months that it names" {
  tab = open_tab("/")
  line = tab.bounding_box(css(".stay:has([aria-label^='Ada in Finches'])"))
  (january, august) =
    (tab.bounding_box("Finches in January"), tab.bounding_box("Finches in August"))
  expect (line.x - january.x).abs() < 1.0
  expect (line.x + line.width - august.x - august.width).abs() < 1.0
}

test "a month's register shows how its figures are worked out" {
  tab = open_tab("/")
  tab.click("Owls in February")
  expect tab.texts(css(".register tbody th")) == [
    "Lars 5y 1m", "Mina 4y 11m", "Noor 4y 9m", "Quinn 4y 7m", "Dara 4y 4m", "Ben 4y 1m",
    "Cleo 3y 11m",
  ]
  expect tab.texts(css(".register tr:has(.youngest) button")) == ["Ben", "Cleo"]
  expect tab.texts(css(".register tfoot td")).chunks(5).map(row => row.join(" "))
    == ["6 6 5 5 5", "1 1 1 1 1", "1:8 1:8 1:12 1:8 1:12", "8 8 12 8 12", "2 2 7 3 7"]
}

test "pointing at a name traces that child from room to room" {
  tab = open_tab("/")
  tab.hover("Ada in Robins, September to December")
  expect tab.texts(css(".traced .name > :first-child")) == ["Ada", "Ada"]
  expect lines_up(tab, css(".leaving"), "Robins in January")
  expect lines_up(tab, css(".arriving"), "Finches in January")
  tab.hover("Edit Robins")
  expect tab.count(css(".traced")) == 0
}

test "day letters stay off the edges between months, where any move may be traced" {
  var school = the_sample()
  for at in 0..school.children.size {
    school.children[at].name = "{school.children[at].name}{" Li".repeat(at % 9)}"
  }

  tab = open_school(school)
  for width in [390, 1280, 1440, 1920] {
    tab.resize(width, 900)
    wait(1s)
    edges = tab.bounding_boxes(css(".months .month")).map(month => month.x)
    letters = tab.bounding_boxes(css(".stay .days > span"))
    expect letters.count(box => edges.any(x => box.x < x + 1.0 and x - 1.0 < box.x + box.width))
      == 0
  }
}

test "the page fits a phone, and a preview scrolls to the newcomer's room" {
  tab = open_tab("/")
  tab.resize(390, 800)
  expect not tab.overflows_horizontally(css("html"))
  tab.click("Preview")
  wait(1s)
  expect 0.0 < tab.bounding_box("Edit Robins").y < 400.0
}

test "nothing that's clicked or typed makes the page panic" {
  set_time_limit(180s)
  open_tab("/").run_random_steps(80)
}
