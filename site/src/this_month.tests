// Trouble in the month under way is what an inspector would find. Today is in March 2027.
import test_tabs { css }
import ./app
import ./reading { headline, open_school }
import ./rules/calendar { Month, Weekday }
import ./rules/fixtures { child_named, room_named, school_with }
import ./rules/school { School }

with test_tabs

const march: Month = 2027 * 12 + 2
const overfull = "Robins is overfull on all five days. March. It has 2 children for 1 place."

// Ada and Uma share the one place in Robins until Ada moves.
fn two_in_robins(ada_moves: Month) -> School {
  school = school_with(
    [room_named("Robins", 21, 39, places: 1), room_named("Finches", 33, 72)],
    [
      child_named("Ada", "2024-05-10", [(march, 0), (ada_moves, 1)], days: Weekday.all),
      child_named("Uma", "2025-01-10", [(march, 0), (march + 11, 1)], days: Weekday.all),
    ],
  )

  School { ..school, first_month: march }
}

test "a room that's overfull today is counted and listed, and holds up no offer" {
  tab = open_school(two_in_robins(march + 1))
  expect tab.texts(css(".count")) == ["1"]
  tab.click("1 problem")
  expect headline(tab) == "The months ahead hold." and tab.count(css(".chain")) == 0
  expect tab.texts(css("#panel :is(h3, li)")) == ["This month", overfull]

  tab.click("Try a child")
  tab.type("Born", "2024-01-14")
  tab.click("From April")
  expect headline(tab) == "Yes, from April."
}

test "this month's problems come before the others, and hold up no mend" {
  tab = open_school(two_in_robins(march + 3))
  tab.click("2 problems")
  expect tab.texts(css("#panel :is(h3, .problems li)")) == [
    "This month",
    overfull,
    "What’s wrong",
    "Robins is overfull on all five days. April to May. It has 2 children for 1 place.",
  ]
  expect tab.texts(css(".chain b")) == ["Ada moves to Finches in April, not June."]

  tab.click("Accept 1 move")
  expect headline(tab) == "The months ahead hold." and tab.is_visible("1 problem")
}

test "in the year's last month, its problems are listed though nothing is left to plan" {
  tab = open_school(School { ..two_in_robins(march + 1), first_month: march - 11 })
  tab.click("1 problem")
  expect headline(tab) == "The months ahead hold."
  expect tab.is_visible("This year has no months left to plan. Move it on under House rules.")
  expect tab.texts(css("#panel :is(h3, li)")) == ["This month", overfull]
}
