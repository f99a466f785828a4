// Trouble in the months to look ahead is listed under "After the year". Today is in March 2027.
import test_tabs { BrowserTab, css, wait }
import ./app
import ./helpers {
  accept_juno, accept_juno_then_look_ahead, free, headline, look_ahead, open_school,
  whole_timetable,
}
import ./rules/calendar { Month }
import ./rules/child { Child, Step }
import ./rules/fixtures { promised_twice, this_march }
import ./rules/school { School }

with test_tabs

fn listed(tab: BrowserTab) -> List<Text> { tab.texts(css(".look-ahead .problems li")) }

fn overfull(months: Str) -> Text {
  "Finches is overfull on Mondays. {months}. It has 2 children for 1 place."
}

test "the trouble that Juno's place brings is listed and counted, and the year still holds" {
  tab = accept_juno()
  tab.click("Trouble")
  expect not tab.is_visible("After the year") and tab.count(css(".count")) == 0

  look_ahead(tab, 6)
  tab.click("1 problem")
  expect headline(tab) == "The year holds." and tab.is_visible("After the year")
  expect listed(tab) == [
    "Finches is overfull on Thursdays. September 2028 to December 2028. It has 9 children for 8 places.",
  ]
}

const no_chain = "No chain was found for these."

fn suggested(tab: BrowserTab) -> List<Text> { tab.texts(css(".look-ahead :is(p, .chain b)")) }

fn open_junos_trouble() -> BrowserTab {
  tab = accept_juno_then_look_ahead()
  tab.click("1 problem")
  tab
}

test "a chain that clears the first months is previewed, accepted, told and undone" {
  tab = open_junos_trouble()
  before = whole_timetable(tab)
  wes = "Wes moves to Finches in November 2028, not September 2028."
  expect suggested(tab) == ["Every day would hold through October 2028.", wes]

  tab.click("Preview")
  expect free(tab, "Finches in October 2028") == "1 2 2 0 4" and tab.count(css(".gained")) == 2
  previewed = whole_timetable(tab)
  tab.click("Accept 1 move")
  expect whole_timetable(tab) == previewed and headline(tab) == "The year holds."
  expect listed(tab) == [
    "Finches is overfull on Thursdays. November 2028 to December 2028. It has 9 children for 8 places.",
  ]
  expect suggested(tab) == [no_chain]
  expect tab.is_visible("Tell the families") and tab.texts(css(".chain b")) == [wes]

  tab.click("Undo")
  expect whole_timetable(tab) == before and not tab.is_visible("Tell the families")
}

test "a preview scrolls to the later month that it's about" {
  tab = open_junos_trouble()
  tab.resize(each(390, 1440), 900)
  tab.click("Preview")
  wait(1s)
  (margin, paper) = (tab.bounding_box(css(".months .margin")), tab.bounding_box(css(".paper")))
  month = tab.bounding_box("Robins in September 2028")
  expect margin.x + margin.width - 1.0 <= month.x
    and month.x + 2.0 * month.width < paper.x + paper.width
  expect 0.0 < tab.bounding_box("Edit Robins").y < 400.0
}

test "two promises for one place get no chain, until one is unticked" {
  tab = open_school(promised_twice(3))
  tab.click("1 problem")
  expect listed(tab) == [overfull("September 2028 to November 2028")]
    and suggested(tab) == [no_chain]

  tab.click("Uma in Robins, September to August")
  tab.click("Promised: move to Finches")
  tab.click(css("#back"))
  expect suggested(tab) == [
    "Every day would hold through November 2028.",
    "Uma moves to Finches in December 2028, not September 2028.",
  ]

  look_ahead(tab, 6)
  tab.click("1 problem")
  expect suggested(tab) == [
    "Every day would hold through January 2029.",
    "Uma moves to Finches in February 2029, not September 2028.",
  ]
}

test "nothing is suggested for later months while the year has trouble" {
  tab = open_junos_trouble()
  tab.press_in("Hugo’s move to Robins", "left")
  expect headline(tab) == "1 move would mend it." and listed(tab).size == 1 and suggested(tab) == []
  tab.click("Accept 1 move")
  expect suggested(tab).size == 2
}

// Ada and Uma share the one place from last January, and the year ends just before this month.
fn year_ending_before(end_month: Month) -> School {
  school = promised_twice(3)
  children = school.children.map(child => {
    var steps = copy child.steps
    for at in 0..2 { steps[at].month -= 20 }
    Child { ..child, born: child.born.plus_days(-610) else panic("no such date"), steps }
  })

  School { ..school, first_month: end_month - 12, children }
}

test "a problem that runs past the year's end is listed on both sides, with the later part last" {
  tab = open_school(year_ending_before(this_march + 2))
  tab.click("3 problems")
  expect headline(tab) == "This one needs you."
  expect tab.texts(css("#panel :is(h3, .problems li)")) == [
    "This month",
    overfull("March"),
    "What’s wrong",
    overfull("April"),
    "After the year",
    overfull("May 2027 to July 2027"),
  ]
}

test "once the year is over, later problems are listed from the month under way" {
  tab = open_school(year_ending_before(this_march - 1))
  tab.click("1 problem")
  expect headline(tab) == "" and listed(tab) == [overfull("March 2027 to April 2027")]
  expect tab.is_visible("This year has no months left to plan. Move it on under House rules.")
}

test "nothing is suggested once the year has no months left" {
  // Uma's move is in May, and isn't promised.
  (end_month, is_suggested) =
    each((this_march + 2, true), (this_march + 1, false), (this_march, false))
  var school = School { ..year_ending_before(end_month), look_ahead: 4 }
  school.children[1].steps[1] = Step { month: this_march + 2, room: 1 }
  tab = open_school(school)
  tab.click("1 problem")
  expect listed(tab).size == 1 and suggested(tab).is_empty() != is_suggested
  expect tab.is_visible("This year has no months left to plan. Move it on under House rules.")
    != is_suggested
}
