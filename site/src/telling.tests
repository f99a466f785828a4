// Once a chain is accepted, the director works down its list of moves and tells each family.
import test_tabs { BrowserTab, css }
import ./app
import ./helpers { accept_juno, moves_shown, open_school }
import ./rules/child { Child }
import ./rules/fixtures { child_named, the_sample, dec }

with test_tabs

const ada = "Ada moves to Finches in December, not January."
const cleo = "Cleo moves to Owls in December, not February."

// Sol has been given a place that takes the same two moves as Juno's.
fn accept_a_mend() -> BrowserTab {
  var school = the_sample()
  school.children.push(Child { ..child_named("Sol", "2025-08-14", [(dec, 1)]), id: 99 })
  tab = open_school(school)
  tab.click("See the trouble")
  tab.click("Accept 2 moves")
  tab
}

test "a mend's moves are still listed once it's accepted" {
  expect moves_shown(accept_a_mend()) == [ada, cleo]
}

test "promising one of an offer's moves doesn't hide the other" {
  tab = accept_juno()
  tab.click("Ada in Robins, September to November")
  tab.click("Promised: move to Finches")
  tab.click(css("#back"))
  expect moves_shown(tab) == [ada, cleo]
}

test "whatever is done next, just the moves that are still planned are listed" {
  set_time_limit(240s)
  tab = if each(true, false) { accept_a_mend() } else { accept_juno() }
  cases: List<(List<Text>, List<Text>)> = [
    (["Wes in Robins, September to August", "Friday"], [ada, cleo]),
    (["Pia in Wrens, September to October", "Remove Pia"], [ada, cleo]),
    (["Edit Wrens", "Add a room after this"], [ada, cleo]),
    (["Undo", "Redo"], [ada, cleo]),
    (["Ada in Robins, September to November", "Remove Ada"], [cleo]),
    (["Cleo in Finches, September to November", "Remove Cleo"], [ada]),
    // This overfills Robins, and no chain mends it.
    (["Otis in Robins, September to October", "Thursday"], [ada, cleo]),
    // These are the same chain's moves, suggested again, and aren't listed twice.
    (["Undo"], [ada, cleo]),
  ]

  (clicks, expected) = cases[each(0..8)]
  for control in clicks { tab.click(control) }
  tab.press("escape")
  expect moves_shown(tab) == expected
}
