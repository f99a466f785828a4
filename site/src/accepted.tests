// Once a chain is accepted, the director works down its list of moves and tells each family. After
// a start, the page also goes on telling of that child. Today is in March 2027.
import random
import test_tabs { BrowserTab, css, open_tab }
import ./app
import ./helpers {
  accept_juno, enter, headline, moves_shown, open_school, save_elsewhere, saved_in,
}
import ./rules/child { Child }
import ./rules/edits { with_child }
import ./rules/fixtures { child_named, the_sample, dec }

with test_tabs

const ada = "Ada moves to Finches in December, not January."
const cleo = "Cleo moves to Owls in December, not February."

// What a second child like Juno would be offered.
const next_moves: List<Text> = [
  "Nell moves to Finches in December, not March.",
  "Emil moves to Owls in December, not March.",
]

// Sol has been given a place that takes the same two moves as Juno's.
fn accept_a_mend() -> BrowserTab {
  var school = the_sample()
  school.children.push(Child { ..child_named("Sol", "2025-08-14", [(dec, 1)]), id: 99 })
  tab = open_school(school)
  tab.click("See the trouble")
  tab.click("Accept 2 moves")
  tab
}

test "a mend's moves are still listed once it's accepted" {
  expect moves_shown(accept_a_mend()) == [ada, cleo]
}

test "promising one of an offer's moves doesn't hide the other" {
  tab = accept_juno()
  tab.click("Ada in Robins, September to November")
  tab.click("Promised: move to Finches")
  tab.click(css("#back"))
  expect moves_shown(tab) == [ada, cleo]
}

test "a start's moves and a mend's are listed side by side, each under its own tab" {
  tab = accept_juno()
  tab.press_in("Hugo’s move to Robins", "left")
  tab.click(css("[role=tab]:has(.count)"))
  tab.click("Accept 1 move")
  hugo = "Hugo moves to Robins in February, not January."
  expect moves_shown(tab) == [hugo]
  tab.click("Try a child")
  expect moves_shown(tab) == [ada, cleo]

  tab.click("Try another child")
  tab.click("Accept start and 2 moves")
  expect moves_shown(tab) == next_moves
  tab.click("Trouble")
  expect moves_shown(tab) == [hugo]
}

test "whatever is done next, just the moves that are still planned are listed" {
  set_time_limit(240s)
  tab = if each(true, false) { accept_a_mend() } else { accept_juno() }
  cases: List<(List<Text>, List<Text>)> = [
    (["Wes in Robins, September to August", "Friday"], [ada, cleo]),
    (["Pia in Wrens, September to October", "Remove Pia"], [ada, cleo]),
    (["Edit Wrens", "Add a room after this"], [ada, cleo]),
    (["Undo", "Redo"], [ada, cleo]),
    (["Ada in Robins, September to November", "Remove Ada"], [cleo]),
    (["Cleo in Finches, September to November", "Remove Cleo"], [ada]),
    // This overfills Robins, and no chain mends it.
    (["Otis in Robins, September to October", "Thursday"], [ada, cleo]),
    // These are the same chain's moves, suggested again, and aren't listed twice.
    (["Undo"], [ada, cleo]),
  ]

  (clicks, expected) = cases[each(0..8)]
  for control in clicks { tab.click(control) }
  tab.press("escape")
  expect moves_shown(tab) == expected
}

fn correct(tab: BrowserTab, name: Str, field: Str, text: Str) {
  tab.click(css("[aria-label^='{name} in Robins']"))
  enter(tab, field, text)
  tab.click(css("#back"))
}

fn tells_of(tab: BrowserTab, name: Str) -> Bool {
  headline(tab) == "{name} is on the timetable."
    and moves_shown(tab) == [ada, cleo]
    and tab.count(css("#panel .primary")) == 0
}

fn makes_offer(tab: BrowserTab, moves: [Text]) -> Bool {
  headline(tab) == "Not until December."
    and moves_shown(tab) == moves
    and tab.is_visible("Accept start and 2 moves")
}

test "correcting Juno's birthday and name keeps her chain listed, until it's undone" {
  tab = accept_juno()
  correct(tab, "Juno", "Born", "2025-08-15")
  expect tells_of(tab, "Juno")
  expect not tab.has_text(css("#panel"), "Nell") and not tab.has_text(css("#panel"), "Emil")

  correct(tab, "Juno", "Name", "Juno Lee")
  expect tells_of(tab, "Juno Lee") and saved_in(tab).children.size == 33

  for _ in 0..3 { tab.click("Undo") }
  expect saved_in(tab) == the_sample() and makes_offer(tab, [ada, cleo])
}

test "a child who's accepted with no name can be named, and then the next one tried" {
  tab = open_tab("/")
  tab.type("Name", "")
  tab.click("Accept start and 2 moves")
  correct(tab, "New child", "Name", "Zoe")
  expect tells_of(tab, "Zoe")
  expect tab.texts(css(".chain span"))[0] == "That makes room for Zoe in Robins on Thursdays."

  tab.click("Try another child")
  expect makes_offer(tab, next_moves)
}

test "other days and another month still ask about Juno, until another child is tried" {
  tab = accept_juno()
  tab.click("Tuesday")
  tab.click("From May")
  expect tells_of(tab, "Juno")

  tab.click("Try another child")
  expect headline(tab) == "Yes, from May." and moves_shown(tab) == []
  expect tab.is_visible("New child starts in Robins in May.")
}

type Deed = rename | rebirth | change_days | ask_again | undo | redo

test "whatever is corrected, undone or redone, the page tells of her for as long as she's there" {
  set_time_limit(600s)
  for seed in 0..4 {
    var dice = random.new(seed)
    var deeds: List<Deed> = Deed.all[..] + [:rename, :rebirth, :undo, :undo]
    dice.shuffle(edit deeds)
    tab = accept_juno(browser: "{seed}")
    for count, deed in deeds {
      name = saved_in(tab).children[32].name
      match deed {
        :rename => correct(tab, name, "Name", "Jo {count}")
        :rebirth => correct(tab, name, "Born", "2025-{(6 + dice.below(5)).zero_pad(2)}-1{count}")
        :change_days => {
          tab.click(css("[aria-label^='{name} in Robins']"))
          tab.click("Friday")
          tab.click(css("#back"))
        }
        :ask_again => for control in ["From May", "Tuesday", "From October", "Tuesday"] {
          tab.click(control)
          expect tells_of(tab, name)
        }
        :undo => tab.click("Undo")
        :redo => if tab.is_enabled("Redo") { tab.click("Redo") }
      }

      if tab.is_disabled("Undo") {
        expect makes_offer(tab, [ada, cleo])
        tab.click("Redo")
      }

      expect tells_of(tab, saved_in(tab).children[32].name)
    }

    tab.close()
  }
}

test "she's followed through corrections in another tab" {
  tab = accept_juno()
  var child = copy saved_in(tab).children[32]
  child.name = "Juno Lee"
  save_elsewhere(tab, with_child(saved_in(tab), child))
  child.born.day = 15
  save_elsewhere(tab, with_child(saved_in(tab), child))
  expect tells_of(tab, "Juno Lee")
}

test "another name or birthday, or a reload, asks about another child" {
  set_time_limit(120s)
  tab = accept_juno()
  correct(tab, "Juno", "Name", "Zoe")
  match each("name", "birthday", "reload") {
    "name" => tab.type("Name", "Sol")
    "birthday" => tab.type("Born", "2025-08-16")
    else => tab.reload()
  }

  expect makes_offer(tab, next_moves)
}

test "asking about her again lists her chain, which again outlasts a correction" {
  tab = accept_juno()
  tab.click("Try another child")
  tab.type("Name", "juno")
  expect tells_of(tab, "Juno")
  correct(tab, "Juno", "Born", "2025-08-15")
  tab.type("Born", "2025-08-15")
  correct(tab, "Juno", "Name", "Zoe")
  expect tells_of(tab, "Zoe")
}

// A new child takes the next id, which is Juno's once she has gone.
test "her twin isn't taken for her, and Undo brings her back" {
  tab = accept_juno()
  correct(tab, "Juno", "Name", "Zoe")
  tab.click(css("[aria-label^='Zoe in Robins']"))
  tab.click("Remove Zoe")
  tab.click("Children")
  tab.click("Add an enrolled child")
  tab.type("Child’s name", "Sol")
  tab.type("Birthday", "2025-08-14")
  tab.click("Add")
  tab.click(css("#back"))
  expect headline(tab) == "Mend the year first."

  for _ in 0..2 { tab.click("Undo") }
  expect tells_of(tab, "Zoe")
}
