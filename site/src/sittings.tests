// A director's sitting at the page, with edits, chains, Undo and Redo in any order. The rules are
// proved, so this is about the handlers: what they pass to the rules, and what they save.
import random
import test_tabs { BrowserTab, css, open_tab }
import ./app
import ./helpers { enter, open_school, saved_in }
import ./rules/child { Child }
import ./rules/fixtures { sample_with_larks, sep }
import ./rules/school { School }
import ./words/phrases { month_from }

with test_tabs

type Deed =
  | accept
  | nudge
  | promise
  | redate
  | change_start
  | change_first_room
  | change_last_month
  | change_days
  | change_birthday
  | remove_child
  | add_room
  | remove_room
  | undo
  | redo

test "nothing disturbs a promise on the side, and each deed is one step to undo" {
  set_time_limit(600s)
  var effective = Set<Deed>(), chains = 0
  for seed in 0..6 {
    var dice = random.new(seed)
    tab = open_tab("/", browser: "{seed}")
    var versions: List<School> = [saved_in(tab)], at = 0
    var deeds: List<Deed> = Deed.all[..] + Deed.all + [:accept, :undo, :redo]
    dice.shuffle(edit deeds)
    for count, deed in deeds {
      before = copy versions[at]
      expected = perform(tab, deed, before, "New {count}", edit dice)
      after = saved_in(tab)
      if after != before { effective.add(deed) }
      if deed == :accept and after.children[..before.children.size] != before.children {
        chains += 1
      }

      match deed {
        :undo => at = max(at - 1, 0)
        :redo => at = min(at + 1, versions.size - 1)
        else => {
          expect promises_in(after) == expected
          if after != before {
            versions = versions[..at + 1] + [after]
            at += 1
          }
        }
      }

      expect after == versions[at]
      expect after.children.all(child => {
        child.steps.all(step => not step.is_promised or child.room_in(step.month) == step.room)
      })
    }

    for earlier in reverse versions[..at] {
      tab.click("Undo")
      expect saved_in(tab) == earlier
    }

    expect tab.is_disabled("Undo")
    tab.close()
  }

  // Each kind of deed changed the plan at least once, and several chains moved somebody.
  expect chains >= 3
  expect Deed.all.filter(deed => not effective.has(deed)) == []
}

// The child and the room are known by their ids, which no edit changes.
data Promise { child: Int, room: Int, month: Int }

fn promises_in(school: School) -> Set<Promise> {
  Set.of(school.children.flat_map(child => {
    child.steps
      .filter(step => step.is_promised)
      .map(step => Promise { child: child.id, room: school.rooms[step.room].id, month: step.month })
  }))
}

// Returns the promises that should stand afterward.
fn perform(
  tab: BrowserTab,
  deed: Deed,
  school: School,
  new_name: Str,
  edit dice: random.Rng,
) -> Set<Promise> {
  var promises = promises_in(school)
  child = pick_child(school, edit dice)
  tab.press("escape")
  match deed {
    :accept => accept_a_chain(tab, school, new_name)
    :nudge => {
      handle = css("#room-0 [role=slider][aria-label^={["Hugo", "Kofi", "Lena"][dice.below(3)]}]")
      if tab.count(handle) == 1 { tab.press_in(handle, "left") }
    }
    :promise => {
      step = child.steps[1 + dice.below(child.steps.size - 1)]
      open_child(tab, child)
      tick = "Promised: move to {school.rooms[step.room].name}"
      expect tab.is_enabled(tick) == child.is_enrolled(step.month)
      if tab.is_disabled(tick) { return promises }
      tab.click(tick)
      promise = Promise { child: child.id, room: school.rooms[step.room].id, month: step.month }
      if step.is_promised { promises.swap_remove(promise) } else { promises.add(promise) }
    }
    :redate => {
      step = child.steps[1 + dice.below(child.steps.size - 1)]
      choose(
        tab,
        child,
        ".move:has([aria-label$='to {school.rooms[step.room].name}']) select",
        edit dice,
      )
    }
    :change_start => choose(tab, child, ".pair > :first-child select", edit dice)
    :change_first_room => choose(tab, child, ".pair > :last-child select", edit dice)
    :change_last_month => choose(tab, child, "section > label select", edit dice)
    :change_days => {
      open_child(tab, child)
      tab.click("Thursday")
    }
    :change_birthday => {
      open_child(tab, child)
      born = child.born.plus_days(dice.below(1000) - 500) else panic("that isn't a date")
      enter(tab, "Born", "{born}")
    }
    :remove_child => {
      open_child(tab, child)
      tab.click("Remove {child.name}")
      promises.retain(promise => promise.child != child.id)
    }
    :add_room => {
      tab.click("Edit {school.rooms[dice.below(school.rooms.size)].name}")
      tab.click("Add a room after this")
    }
    :remove_room => {
      newest = school.rooms.max_by(room => room.id) else panic("a school has a room")
      tab.click("Edit {newest.name}")
      if not tab.is_disabled("Remove this room") { tab.click("Remove this room") }
    }
    :undo => if not tab.is_disabled("Undo") { tab.click("Undo") }
    :redo => if not tab.is_disabled("Redo") { tab.click("Redo") }
  }

  promises
}

// A child who's on the timetable and has a move. Most often, it's one with a promise to disturb.
fn pick_child(school: School, edit dice: random.Rng) -> Child {
  drawn = school.children.filter(
    child => child.steps.size > 1 and child.steps[0].month < school.end_month()
  )
  promised = drawn.filter(child => child.steps.any(step => step.is_promised))
  choices = if promised.is_empty() or dice.below(3) == 0 { drawn } else { promised }
  choices[dice.below(choices.size)]
}

fn open_child(tab: BrowserTab, child: Child) {
  tab.click(css("#room-{child.steps[0].room} .stay [aria-label^='{child.name} in ']"))
}

// Picks any of the options in one of a child's lists.
fn choose(tab: BrowserTab, child: Child, list: Str, edit dice: random.Rng) {
  open_child(tab, child)
  if tab.is_disabled(css(list)) { return }
  options = tab.texts(css("{list} option"))
  tab.type(css(list), options[dice.below(options.size)])
}

// Accepts the offer, or the mend if the year is in trouble. The moves that were shown have to be
// just the dates that change in what's saved.
fn accept_a_chain(tab: BrowserTab, before: School, name: Str) {
  tab.click("Try a child")
  enter(tab, "Name", name)
  if tab.is_visible("See the trouble") { tab.click("See the trouble") }
  if tab.count(css("#panel .primary")) == 0 { return }
  shown = tab.texts(css(".chain:not(.blocked) b")).filter(line => not line.starts_with(name))
  tab.click(css("#panel .primary"))

  after = saved_in(tab)
  var moves: List<Text> = []
  for at, child in before.children {
    for step, was in child.steps {
      now = after.children[at].steps[step]
      if now == was { continue }
      (to, from) = (month_from(sep, now.month), month_from(sep, was.month))
      room = before.rooms[was.room].name
      moves.push(
        if child.last_month is some(last) and last < now.month {
          "{child.name} leaves without the move to {room} that was planned for {from}."
        } else {
          "{child.name} moves to {room} in {to}, not {from}."
        }
      )
    }
  }

  expect shown.sorted() == moves.sorted()
}

test "a double click on anything that adds or removes is one step to undo" {
  set_time_limit(240s)
  (panel, control) = each(
    ("Wes in Robins, September to August", "Remove Wes"),
    ("Edit Wrens", "Add a room before this"),
    ("Edit Larks", "Add a room after this"),
    ("Edit Larks", "Remove this room"),
    ("House rules", "Add an age band"),
    ("House rules", "Remove band 3"),
  )

  tab = open_school(sample_with_larks(3))
  tab.click(panel)

  // Pointing needs a real layout, in which the second click lands on whatever is there by then.
  tab.point_at(control, 12.0, 12.0)
  tab.double_click(control)
  tab.click("Undo")
  expect saved_in(tab) == sample_with_larks(3)
}
