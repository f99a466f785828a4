import ./fixtures { school_of }

fn version(number: Int) -> School { School { ..school_of([]), name: "Version {number}" } }

type Press = change | undo | redo

test "Undo and Redo walk along a plain list of versions" (presses: List<Press>) {
  var history = History(), school = version(0)
  var numbers: List<Int> = [0], at = 0
  for count, press in presses {
    match press {
      :change => {
        history.record(school, "change {count + 1}")
        school = version(count + 1)
        numbers = numbers[..at + 1] + [count + 1]
        at += 1
      }
      :undo => {
        expect history.undo(edit school) == (at > 0)
        at = max(at - 1, 0)
      }
      :redo => {
        expect history.redo(edit school) == (at + 1 < numbers.size)
        at = min(at + 1, numbers.size - 1)
      }
    }

    expect school == version(numbers[at])
    expect history.latest_change == if at == 0 { "" } else { "change {numbers[at]}" }
    expect (history.can_undo(), history.can_redo()) == (at > 0, at + 1 < numbers.size)
  }
}

test "the latest 200 changes can be undone" {
  var history = History(), school = version(205)
  for number in 0..205 { history.record(version(number), "a change") }
  for number in reverse 5..205 {
    expect history.undo(edit school) and school == version(number)
  }

  expect not history.undo(edit school) and school == version(5)
}
