// Trouble in the months to look ahead is listed under "After the year". Today is in March 2027.
import test_tabs { BrowserTab, css, open_tab }
import ./app
import ./reading { headline, look_ahead, open_school }
import ./rules/calendar { Month }
import ./rules/child { Child }
import ./rules/fixtures { promised_twice, sep }
import ./rules/school { School }

with test_tabs

const march: Month = sep - 6

fn listed(tab: BrowserTab) -> List<Text> { tab.texts(css(".after-year .problems li")) }

fn overfull(months: Str) -> Text {
  "Finches is overfull on Mondays. {months}. It has 2 children for 1 place."
}

test "the trouble that Juno's place brings is listed and counted, and the year still holds" {
  tab = open_tab("/")
  tab.click("Accept start and 2 moves")
  tab.click("Trouble")
  expect not tab.is_visible("After the year") and tab.count(css(".count")) == 0

  look_ahead(tab, 6)
  tab.click("1 problem")
  expect headline(tab) == "The year holds." and tab.is_visible("After the year")
  expect listed(tab) == [
    "Finches is overfull on Thursdays. September 2028 to December 2028. It has 9 children for 8 places.",
  ]
}

// Ada and Uma share the one place from last January, and the year ends just before this month.
fn year_ending_before(end_month: Month) -> School {
  school = promised_twice(3)
  children = school.children.map(child => {
    var steps = copy child.steps
    for at in 0..2 { steps[at].month -= 20 }
    Child { ..child, born: child.born.plus_days(-610) else panic("no such date"), steps }
  })

  School { ..school, first_month: end_month - 12, children }
}

test "a problem that runs past the year's end is listed on both sides, with the later part last" {
  tab = open_school(year_ending_before(march + 2))
  tab.click("3 problems")
  expect headline(tab) == "This one needs you."
  expect tab.texts(css("#panel :is(h3, .problems li)")) == [
    "This month",
    overfull("March"),
    "What’s wrong",
    overfull("April"),
    "After the year",
    overfull("May 2027 to July 2027"),
  ]
}

test "once the year is over, later problems are listed from the month under way" {
  tab = open_school(year_ending_before(march - 1))
  tab.click("1 problem")
  expect headline(tab) == "" and listed(tab) == [overfull("March 2027 to April 2027")]
  expect tab.is_visible("This year has no months left to plan. Move it on under House rules.")
}
