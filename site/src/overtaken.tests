// A change is turned down if another tab has saved one that this tab hasn't heard of.
import json
import test_tabs { BrowserTab, css, open_tab }
import ./app
import ./rules/fixtures { sep }
import ./rules/sample { sample_school }
import ./rules/school { School }

with test_tabs

fn rename_elsewhere(tab: BrowserTab) {
  renamed = School { ..sample_school(sep - 1), name: "Elm Street" }
  tab.store(:local, "school", json.encode(renamed), is_heard: false)
}

test "a child who couldn't be added is still in the form, to try again" {
  tab = open_tab("/")
  tab.click("Children")
  tab.click("Add an enrolled child")
  tab.type("Child’s name", "Sol")
  tab.type("Birthday", "2025-03-10")
  rename_elsewhere(tab)
  tab.click("Add")
  expect tab.count(css("dialog form")) == 1 and tab.value("Child’s name") == "Sol"

  tab.click("Add")
  expect tab.texts(css("h1, #panel h2")) == ["Elm Street", "Sol"]
}
