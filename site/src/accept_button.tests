// Accept takes only the chain that was shown. Today is in March 2027.
import test_tabs { BrowserTab, css, wait }
import ./app
import ./helpers { open_school, save_elsewhere, saved_in }
import ./rules/edits { with_child, with_move }
import ./rules/fixtures { find_child, month, the_sample }
import ./rules/school { School }

with test_tabs

fn moving(school: School, name: Str, room: Size, when: Str) -> School {
  child = find_child(school, name)
  with_child(school, with_move(child, room, month(when)) else panic("that move is promised"))
}

// After the year, one chain clears the first months, and another then clears more.
fn two_chains(kit_moves: Str) -> School {
  var school = School { ..the_sample(), look_ahead: 12 }
  school.rooms[3].capacity = 10
  moving(moving(school, "Kit", 3, kit_moves), "Felix", 3, "2029-05")
}

fn open_trouble(school: School) -> BrowserTab {
  tab = open_school(school)
  tab.resize(1440, 900)
  tab.click(css("[role=tab]:has(.count)"))
  tab
}

fn families_to_tell(tab: BrowserTab) -> List<Text> {
  tab.texts(css("#panel section:not(:has(.primary)) .chain b"))
}

test "a double click accepts Wes's move alone, and a separate click the next chain" {
  set_time_limit(120s)
  school = two_chains("2028-10")
  wes_moved = moving(school, "Wes", 2, "2028-10")
  tab = open_trouble(school)
  button = tab.bounding_box("Accept 1 move")
  tab.point_at("Accept 1 move", button.width / 2.0, button.height - 4.0)
  tab.double_click("Accept 1 move")
  expect saved_in(tab) == wes_moved
  expect families_to_tell(tab) == ["Wes moves to Finches in October 2028, not September 2028."]

  tab.click("Undo")
  expect saved_in(tab) == school and tab.is_disabled("Undo")
  tab.click("Redo")
  expect saved_in(tab) == wes_moved
  tab.click("Accept 3 moves")
  expect families_to_tell(tab).map(line => Text(line.cut(' ').0)).sorted()
    == ["Felix", "Nell", "Ravi"]
}

type Subject = offer | mend | look_ahead_mend
type Gesture = double_click | double_tap | enter_twice | hold_through_a_change

const accept = "#panel .primary"

// Whichever is accepted, there's then another chain to suggest.
fn open_at(subject: Subject) -> (BrowserTab, School) {
  school = match subject {
    :offer => the_sample()
    :mend => moving(two_chains("2028-10"), "Hugo", 1, "2028-01")
    :look_ahead_mend => two_chains("2028-10")
  }

  (if subject == :offer { open_school(school) } else { open_trouble(school) }, school)
}

test "no gesture on any Accept takes a chain that wasn't shown as it began" {
  set_time_limit(600s)
  (tab, before) = open_at(Subject.all[each(0..3)])
  tab.click(css(accept))
  accepted = saved_in(tab)
  tab.click("Undo")
  wait(10s)

  // The next chain's button is likeliest to land on the lower edge.
  button = tab.bounding_box(css(accept))
  (x, y) = (button.width / 2.0, button.height - 4.0)
  tab.point_at(css(accept), x, y)
  match Gesture.all[each(0..4)] {
    :double_click => tab.double_click(css(accept))
    :double_tap => {
      panel = tab.bounding_box(css("#panel"))
      place = tab.bounding_box(css(accept))
      for _ in 0..2 {
        tab.finger_down(css("#panel"), place.x + x - panel.x, place.y + y - panel.y)
        tab.finger_up()
      }
    }
    :enter_twice => {
      tab.press_in(css(accept), "enter")
      tab.press("enter")
    }
    :hold_through_a_change => {
      tab.pointer_down()
      save_elsewhere(tab, accepted)
      tab.pointer_up()
      expect saved_in(tab) == accepted
      return
    }
  }

  expect saved_in(tab) == accepted
  tab.click("Undo")
  expect saved_in(tab) == before and tab.is_disabled("Undo")
}
