// The page's answers and edits in a school of 96 children.
import test_tabs { css, open_tab }
import ./app
import ./helpers { enter, marks, open_school, save_elsewhere, saved_in }
import ./rules/child { Child }
import ./rules/fixtures { the_sample, sep }
import ./rules/school { School }

with test_tabs

// Three of every sample child, in rooms whose ages overlap so far that most of them could move.
fn large_school() -> School {
  var school = School { ..the_sample(), longest_chain: 5 }
  few = copy school.children
  school.children = List.filled_by(3 * few.size, id => Child { ..few[id / 3], id })
  for at in 0..school.rooms.size {
    school.rooms[at].capacity *= 3
    school.rooms[at].from_age -= 6
    school.rooms[at].until_age += 6
    for day in 0..5 { school.rooms[at].teachers[day] *= 3 }
  }

  school
}

test "a school of 96 children gets a definite answer for every month" {
  set_time_limit(120s)
  tab = open_school(large_school())
  tab.type("Name", "Jo")

  // Everyone starts in September, so nobody can move until October. Then it takes a move out of
  // Robins and another out of Finches, until the Adas' own move in January.
  expect marks(tab) == "blocked{", 2 moves".repeat(3)}{", open".repeat(8)}"
}

test "a month that the search gives up on isn't called blocked" {
  set_time_limit(240s)
  tab = open_tab("/")
  tab.type("Born", "2026-09-01")
  tab.click("Tuesday")
  save_elsewhere(tab, large_school())
  expect tab.texts(css(".starts small"))[1] == "unsure" and tab.is_visible("March works.")
  expect tab.has_text(css(".why-not"), "too many chains to try them all")
}

test "a school of 96 children can look a whole year ahead" {
  set_time_limit(240s)
  tab = open_tab("/")
  tab.type("Last month", "August 2028")
  save_elsewhere(tab, School { ..large_school(), look_ahead: 12 })
  expect tab.count(css(".figures .month")) == 4 * 24

  // She has gone by then, so the later months make no difference.
  expect marks(tab) == "blocked{", 2 moves".repeat(3)}{", open".repeat(8)}"
}

test "a birthday can be corrected from one end of its range to the other" {
  set_time_limit(240s)
  var school = School { ..large_school(), look_ahead: 12 }
  school.children[0].name = "Zoe"
  tab = open_school(school)
  tab.click("Zoe in Wrens, September to October")
  enter(tab, "Born", "1990-01-01")
  expect saved_in(tab).children[0].steps.map(step => step.month - sep) == [0, 1, 2, 3]

  // That's a month short of 211 years. A copy of the plan would still open.
  enter(tab, "Born", "2200-12-31")
  expect saved_in(tab).children[0].steps.map(step => step.month - sep) == [0, 2532, 2533, 2534]
  expect saved_in(tab).is_plausible()
}
