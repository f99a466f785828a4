// Trouble in the month under way is what an inspector would find. Today is in March 2027.
import random
import test_tabs { css, open_tab }
import time { Date }
import ./app
import ./helpers { headline, open_school, save_elsewhere }
import ./rules/calendar { Month, Weekday, first_of }
import ./rules/child { Child }
import ./rules/fixtures { child_named, room_named, school_with, this_march }
import ./rules/school { School }
import ./rules/year_model { holds, holds_in }

with test_tabs

const overfull = "Robins is overfull on all five days. March. It has 2 children for 1 place."

// Ada and Uma share the one place in Robins until Ada moves.
fn two_in_robins(ada_moves: Month) -> School {
  school = school_with(
    [room_named("Robins", 21, 39, places: 1), room_named("Finches", 33, 72)],
    [
      child_named("Ada", "2024-05-10", [(this_march, 0), (ada_moves, 1)], days: Weekday.all),
      child_named("Uma", "2025-01-10", [(this_march, 0), (this_march + 11, 1)], days: Weekday.all),
    ],
  )

  School { ..school, first_month: this_march }
}

test "a room that's overfull today is counted and listed, and holds up no offer" {
  tab = open_school(two_in_robins(this_march + 1))
  expect tab.texts(css(".count")) == ["1"]
  tab.click("1 problem")
  expect headline(tab) == "The months ahead hold." and tab.count(css(".chain")) == 0
  expect tab.texts(css("#panel :is(h3, li)")) == ["This month", overfull]

  tab.click("Try a child")
  tab.type("Born", "2024-01-14")
  tab.click("From April")
  expect headline(tab) == "Yes, from April."
}

test "this month's problems come before the others, and hold up no mend" {
  tab = open_school(two_in_robins(this_march + 3))
  tab.click("2 problems")
  expect tab.texts(css("#panel :is(h3, .problems li)")) == [
    "This month",
    overfull,
    "What’s wrong",
    "Robins is overfull on all five days. April to May. It has 2 children for 1 place.",
  ]
  expect tab.texts(css(".chain b")) == ["Ada moves to Finches in April, not June."]

  tab.click("Accept 1 move")
  expect headline(tab) == "The months ahead hold." and tab.is_visible("1 problem")
}

test "in the year's last month, its problems are listed though nothing is left to plan" {
  tab = open_school(School { ..two_in_robins(this_march + 1), first_month: this_march - 11 })
  tab.click("1 problem")
  expect headline(tab) == "The months ahead hold."
  expect tab.is_visible("This year has no months left to plan. Move it on under House rules.")
  expect tab.texts(css("#panel :is(h3, li)")) == ["This month", overfull]
}

test "wherever today falls, each room that breaks a rule now is listed, and nothing that's over" {
  set_time_limit(240s)
  var kinds = Set<(Bool, Bool)>()
  tab = open_tab("/")
  tab.click("Trouble")
  for seed in 0..84 {
    school = school_around_march(seed)
    save_elsewhere(tab, school)
    is_in_year = school.first_month <= this_march < school.first_month + 12
    broken_now =
      [0, 1].filter(room => is_in_year and not holds_in(school, school.children, room, this_march))
    holds_ahead = holds(school, school.children, max(school.first_month, this_march + 1))
    kinds.add((broken_now.is_empty(), holds_ahead))

    listed = tab.texts(css(".this-month li"))
    expect [0, 1].filter(room => listed.any(line => line.contains(school.rooms[room].name)))
      == broken_now
    expect listed.all(line => line.contains(". March."))
    expect (headline(tab) == "The months ahead hold.")
      == (holds_ahead and not broken_now.is_empty())
    expect (headline(tab) == "The year holds.")
      == (holds_ahead and broken_now.is_empty() and school.first_month + 11 > this_march)

    count = tab.count(css(".problems li"))
    expect (count == listed.size) == holds_ahead
    expect tab.texts(css(".count, .tools .danger")).join(", ")
      == if count == 0 { "" } else { "{count.with_noun("problem", "problems")}, {count}" }
  }

  // Trouble came up now, ahead, in both and in neither.
  expect kinds.size == 4
}

// The year may be over, under way or still to come. Any kind of trouble may last a month or
// several.
fn school_around_march(seed: Int) -> School {
  var dice = random.new(seed)
  var children: List<Child> = []
  for _ in 0..3 {
    (start, room) = (this_march - 2 + dice.below(4), dice.below(2))
    children.push(Child {
      ..child_named("Kim", "2025-01-01", [(start, room)]),
      born: Date {
        ..first_of(this_march - 22 - 12 * room - dice.below(18)),
        day: 1 + dice.below(28),
      },
      last_month: start + dice.below(3),
    })
  }

  var school =
    school_with([room_named("Robins", 21, 39, places: 1), room_named("Finches", 33, 51)], children)
  school.rooms[1].teachers = [dice.below(3); 5]
  School { ..school, first_month: this_march + 1 - seed % 14 }
}
