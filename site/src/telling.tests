// Once a chain is accepted, the director works down its list of moves and tells each family.
import json
import test_tabs { BrowserTab, css, open_tab }
import ./app
import ./rules/child { Child }
import ./rules/fixtures { child_named, sep, dec }
import ./rules/sample { sample_school }

with test_tabs

const ada = "Ada moves to Finches in December, not January."
const cleo = "Cleo moves to Owls in December, not February."

fn moves_shown(tab: BrowserTab) -> List<Text> {
  tab.texts(css(".chain:not(.blocked) b")).filter(line => not line.starts_with("Juno"))
}

// Sol has been given a place that takes the same two moves as Juno's.
fn accept_a_mend() -> BrowserTab {
  var school = sample_school(sep - 1)
  school.children.push(Child { ..child_named("Sol", "2025-08-14", [(dec, 1)]), id: 99 })
  tab = open_tab("/")
  tab.store(:local, "school", json.encode(school))
  tab.click("See the trouble")
  tab.click("Accept 2 moves")
  tab
}

fn accept_an_offer() -> BrowserTab {
  tab = open_tab("/")
  tab.click("Accept start and 2 moves")
  tab
}

test "a mend's moves are still listed once it's accepted" {
  expect moves_shown(accept_a_mend()) == [ada, cleo]
}

test "promising one of an offer's moves doesn't hide the other" {
  tab = accept_an_offer()
  tab.click("Ada in Robins, September to November")
  tab.click("Promised: move to Finches")
  tab.click(css("#back"))
  expect moves_shown(tab) == [ada, cleo]
}
