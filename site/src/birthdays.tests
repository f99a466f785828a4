// A child's moves follow a corrected birthday. Today is in March 2027.
import test_tabs { BrowserTab, css, open_tab, wait }
import ./app
import ./helpers {
  enter, has_line, headline, is_untouched, notices, open_in_november, open_school, saved_in,
}
import ./rules/fixtures { child_named, find_child, month, school_with, the_sample }
import ./rules/school { School }
import ./words/phrases { month_and_year }

with test_tabs

// The child's birthday as it's saved, and then their start and each move.
fn dates_of(tab: BrowserTab, name: Str) -> Text {
  school = saved_in(tab)
  child = find_child(school, name)
  steps = child.steps.map(step => "{school.rooms[step.room].name} {month_and_year(step.month)}")
  "{child.born}: {steps.join(", ")}"
}

fn problems(tab: BrowserTab) -> List<Text> {
  tab.click("Back")
  tab.click(css("[role=tab]:has(.count)"))
  tab.texts(css(".problems li"))
}

test "Ada's moves follow her birthday, in one step that outlasts a reload" {
  corrected = "2025-04-22: Robins September 2027, Finches May 2028, Owls May 2029"
  tab = open_tab("/")
  tab.click("Ada in Robins, September to December")
  enter(tab, "Born", "2025-04-22")

  // Leaving the field after Enter doesn't shift them again.
  tab.focus("Name")
  expect dates_of(tab, "Ada") == corrected and has_line(tab, "Ada in Finches, May to August")
  expect notices(tab) == "Shifted 2 moves to follow Ada’s birthday. ×"
  expect tab.value("Moves to Owls") == "{month("2029-05")}"
  tab.click("Back")
  tab.click("Trouble")
  expect headline(tab) == "The year holds."

  tab.click("Undo")
  expect dates_of(tab, "Ada")
    == "2024-12-22: Robins September 2027, Finches January 2028, Owls January 2029"
  expect is_untouched(tab)
  tab.click("Redo")
  expect dates_of(tab, "Ada") == corrected and tab.is_disabled("Redo")

  tab.reload()
  tab.click("Ada in Robins, September to April")
  expect dates_of(tab, "Ada") == corrected and tab.value("Born") == "2025-04-22"
}

test "the day of the month doesn't count, and an empty field changes nothing" {
  tab = open_tab("/")
  tab.click("Ada in Robins, September to December")
  enter(tab, "Born", "2024-12-02")
  expect dates_of(tab, "Ada")
    == "2024-12-02: Robins September 2027, Finches January 2028, Owls January 2029"
  expect notices(tab) == ""

  corrected = "2025-01-01: Robins September 2027, Finches February 2028, Owls February 2029"
  tab.type("Born", "2025-01-01")
  tab.focus("Name")
  expect dates_of(tab, "Ada") == corrected
  tab.type("Born", "")
  tab.focus("Name")
  expect dates_of(tab, "Ada") == corrected and tab.value("Born") == "2025-01-01"
}

test "a move that follows a birthday may cause trouble, and moves nobody else" {
  tab = open_tab("/")
  tab.click("Hana in Finches, September to April")
  enter(tab, "Born", "2024-08-14")
  expect dates_of(tab, "Hana") == "2024-08-14: Finches September 2027, Owls September 2028"
  expect notices(tab) == "Shifted 1 move to follow Hana’s birthday. ×"
  expect problems(tab)
    == ["Finches is overfull on Thursdays. May to August. It has 9 children for 8 places."]
  expect saved_in(tab).children.filter(child => child.name != "Hana")
    == the_sample().children.filter(child => child.name != "Hana")
}

test "moves stop short of the start and of each other, and the rest shift in full" {
  tab = open_tab("/")
  tab.click("Pia in Wrens, September to October")
  enter(tab, "Born", "2024-08-08")
  expect dates_of(tab, "Pia")
    == "2024-08-08: Wrens September 2027, Robins October 2027, Finches November 2027, Owls September 2028"
  expect notices(tab) == "Shifted 3 moves to follow Pia’s birthday. ×"
  expect problems(tab).has("Pia is too old for Wrens. September. It takes children under 2y 3m.")
}

// Vi and Uma started in Wrens in January 2027.
fn under_way(first_month: Str) -> School {
  start = (month("2027-01"), 0)
  children = [
    child_named("Vi", "2025-02-10", [start, (month("2027-03"), 1), (month("2028-03"), 2)]),
    child_named("Uma", "2025-05-10", [start, (month("2027-06"), 1), (month("2028-06"), 2)]),
  ]

  School { ..school_with(the_sample().rooms, children), first_month: month(first_month) }
}

test "a move that has happened stays, and none goes earlier than next month" {
  // It's today that counts, even where the year has been moved on.
  tab = open_school(under_way(each("2027-01", "2027-09")))
  tab.click(css("[aria-label^='Vi in Robins']"))
  enter(tab, "Born", "2025-04-10")
  expect dates_of(tab, "Vi")
    == "2025-04-10: Wrens January 2027, Robins March 2027, Finches May 2028"
  expect notices(tab) == "Shifted 1 move to follow Vi’s birthday. ×"

  wait(10s)
  tab.click(css("[aria-label^='Uma in Robins']"))
  enter(tab, "Born", "2025-01-10")
  expect dates_of(tab, "Uma")
    == "2025-01-10: Wrens January 2027, Robins April 2027, Finches February 2028"
  expect notices(tab) == "Shifted 2 moves to follow Uma’s birthday. ×"
}

test "a month that began while the page was open has begun" {
  tab = open_in_november()
  tab.click("Ada in Robins, September to December")
  wait(6m)
  enter(tab, "Born", "2024-10-22")
  expect dates_of(tab, "Ada")
    == "2024-10-22: Robins September 2027, Finches January 2028, Owls November 2028"
  expect notices(tab) == "Shifted 1 move to follow Ada’s birthday. ×"
}

test "a last month stays, and moves shift past it" {
  tab = open_tab("/")
  tab.click("Lars in Owls, September to August")
  enter(tab, "Born", "2023-01-15")
  expect dates_of(tab, "Lars") == "2023-01-15: Owls September 2027" and notices(tab) == ""
  expect tab.value("Last month") == "{month("2028-08")}"

  tab.click("Nell in Robins, September to February")
  tab.type("Last month", "May 2028")
  enter(tab, "Born", "2025-06-15")
  expect dates_of(tab, "Nell")
    == "2025-06-15: Robins September 2027, Finches July 2028, Owls July 2029"
  expect tab.value("Last month") == "{month("2028-05")}"
  expect has_line(tab, "Nell in Robins, September to May")
  expect tab.count(css("[aria-label^='Nell in Finches']")) == 0
}

test "a promised move stays, isn't counted, and stops the moves before it" {
  tab = open_tab("/")
  tab.click("Ben in Finches, September to December")
  enter(tab, "Born", "2024-06-13")
  expect dates_of(tab, "Ben") == "2024-06-13: Finches September 2027, Owls January 2028"
  expect notices(tab) == "" and tab.is_checked("Promised: move to Owls")

  tab.click("Pia in Wrens, September to October")
  tab.click("Promised: move to Finches")
  enter(tab, "Born", "2026-12-08")
  expect dates_of(tab, "Pia")
    == "2026-12-08: Wrens September 2027, Robins October 2028, Finches November 2028, Owls January 2031"
  expect notices(tab) == "Shifted 2 moves to follow Pia’s birthday. ×"
}
