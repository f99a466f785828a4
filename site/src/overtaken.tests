// A change is turned down if another tab has saved one that this tab hasn't heard of.
import test_tabs { BrowserTab, css, open_tab }
import ./app
import ./helpers { notices, open_school, save_elsewhere }
import ./rules/fixtures { sample_with_larks }
import ./rules/school { School }

with test_tabs

fn rename_elsewhere(tab: BrowserTab) {
  renamed = School { ..sample_with_larks(3), name: "Elm Street" }
  save_elsewhere(tab, renamed, is_heard: false)
}

test "a child who couldn't be added is still in the form, to try again" {
  tab = open_tab("/")
  tab.click("Children")
  tab.click("Add an enrolled child")
  tab.type("Child’s name", "Sol")
  tab.type("Birthday", "2025-03-10")
  rename_elsewhere(tab)
  tab.click("Add")
  expect tab.count(css("dialog form")) == 1 and tab.value("Child’s name") == "Sol"

  tab.click("Add")
  expect tab.texts(css("h1, #panel h2")) == ["Elm Street", "Sol"]
}

test "a change that's turned down isn't announced, and leaves its panel open" {
  set_time_limit(120s)
  (panel, control) = each(
    ("Wes in Robins, September to August", "Remove Wes"),
    ("Wes in Robins, September to August", "Thursday"),
    ("Wes in Robins, September to August", "Promised: move to Finches"),
    ("Edit Wrens", "Add a room before this"),
    ("Edit Larks", "Add a room after this"),
    ("Edit Larks", "Remove this room"),
    ("Try a child", css("#panel .primary")),
  )

  tab = open_school(sample_with_larks(3))
  tab.click(panel)
  headings = tab.texts(css("#panel h2"))
  rename_elsewhere(tab)
  tab.click(control)
  expect notices(tab) == "The plan has just changed, so that wasn’t done. Have another look. ×"
  expect tab.texts(css("#panel h2")) == headings
}

test "a birthday that's turned down isn't said to have shifted any moves" {
  tab = open_tab("/")
  tab.click("Ada in Robins, September to December")
  tab.type("Born", "2025-04-22")
  rename_elsewhere(tab)
  tab.press("enter")
  expect notices(tab) == "The plan has just changed, so that wasn’t done. Have another look. ×"
  expect tab.count(css("[aria-label='Ada in Robins, September to December']")) == 1
}
