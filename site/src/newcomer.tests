// Once a start is accepted, the page goes on telling of that child and her chain. Today is in
// March 2027.
import test_tabs { BrowserTab, css, open_tab }
import ./app
import ./reading { enter, headline, saved_in }
import ./rules/fixtures { sep }
import ./rules/sample { sample_school }

with test_tabs

const accepted_moves: List<Text> = [
  "Ada moves to Finches in December, not January.",
  "Cleo moves to Owls in December, not February.",
]

const next_moves: List<Text> = [
  "Nell moves to Finches in December, not March.",
  "Emil moves to Owls in December, not March.",
]

fn moves_shown(tab: BrowserTab) -> List<Text> {
  tab.texts(css(".chain:not(.blocked) b")).filter(line => not line.contains(" starts in "))
}

fn accept_juno() -> BrowserTab {
  tab = open_tab("/")
  tab.click("Accept start and 2 moves")
  tab
}

fn correct(tab: BrowserTab, name: Str, field: Str, text: Str) {
  tab.click(css("[aria-label^='{name} in Robins']"))
  enter(tab, field, text)
  tab.click(css("#back"))
}

fn tells_of(tab: BrowserTab, name: Str) -> Bool {
  headline(tab) == "{name} is on the timetable."
    and moves_shown(tab) == accepted_moves
    and tab.count(css("#panel .primary")) == 0
}

fn makes_offer(tab: BrowserTab, moves: [Text]) -> Bool {
  headline(tab) == "Not until December."
    and moves_shown(tab) == moves
    and tab.is_visible("Accept start and 2 moves")
}

test "correcting Juno's birthday and name keeps her chain listed, until it's undone" {
  tab = accept_juno()
  correct(tab, "Juno", "Born", "2025-08-15")
  expect tells_of(tab, "Juno")
  expect not tab.has_text(css("#panel"), "Nell") and not tab.has_text(css("#panel"), "Emil")

  correct(tab, "Juno", "Name", "Juno Lee")
  expect tells_of(tab, "Juno Lee") and saved_in(tab).children.size == 33

  for _ in 0..3 { tab.click("Undo") }
  expect saved_in(tab) == sample_school(sep - 1) and makes_offer(tab, accepted_moves)
}

test "a child who's accepted with no name can be named, and then the next one tried" {
  tab = open_tab("/")
  tab.type("Name", "")
  tab.click("Accept start and 2 moves")
  correct(tab, "New child", "Name", "Zoe")
  expect tells_of(tab, "Zoe")
  expect tab.texts(css(".chain span"))[0] == "That makes room for Zoe in Robins on Thursdays."

  tab.click("Try another child")
  expect makes_offer(tab, next_moves)
}
