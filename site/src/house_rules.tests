// The ratios, the longest chain, the look-ahead and the year's first month.
import json
import test_tabs { css, open_tab }
import ./app
import ./helpers { enter, free, has_line, look_ahead, ratio }
import ./rules/fixtures { school_of }

with test_tabs

test "the ratios can be changed, removed and added to" {
  tab = open_tab("/")
  tab.click("House rules")
  enter(tab, "Band 3’s children per teacher", "10")
  expect ratio(tab, "Owls in February") == "1:10 costs 2"
  enter(tab, "Band 4’s first age", "47")
  expect ratio(tab, "Owls in February") == "1:12"
  tab.click("Remove band 4")
  expect free(tab, "Owls in September") == "7 6 7 7 7"
  tab.click("Add an age band")
  expect tab.value("Band 4’s first age") == "48"
}

test "age bands are added a year apart, as far as the oldest age" {
  tab = open_tab("/")
  tab.click("House rules")
  for _ in 0..4 { tab.click("Add an age band") }
  expect tab.value("Band 5’s first age") == "60" and tab.value("Band 8’s first age") == "96"
  expect tab.value("Band 8’s children per teacher") == "12" and tab.is_disabled("Add an age band")
}

test "a band that's out of order is turned down" {
  tab = open_tab("/")
  tab.click("House rules")
  enter(tab, "Band 3’s children per teacher", "4")
  enter(tab, "Band 3’s first age", "24")
  expect tab.value("Band 3’s children per teacher") == "8" and tab.is_disabled("Undo")
}

test "a shorter chain means a later start" {
  tab = open_tab("/")
  tab.click("House rules")
  enter(tab, "Most moves in one suggestion", "1")
  tab.click("Try a child")
  expect tab.is_visible("Not until January.")
}

test "the year can be moved on, and everyone keeps their dates" {
  tab = open_tab("/")
  tab.click("House rules")
  tab.type("The year begins", "September 2028")
  expect has_line(tab, "Ada in Owls, January to August")
  expect tab.count(css("[aria-label^=Lars]")) == 0

  tab.type("The year begins", "April 2026")
  tab.click("Try a child")
  expect tab.is_visible("This year has no months left to offer. Move it on under House rules.")
}

test "a double click removes one band" {
  tab = open_tab("/")
  tab.click("House rules")
  tab.double_click("Remove band 2")
  expect tab.count(css(".bands button")) == 3 and tab.value("Band 2’s first age") == "36"
}

test "the months to look ahead are one step to undo, and outlast a reload" {
  tab = open_tab("/")
  look_ahead(tab, 6)
  tab.click("House rules")
  tab.click("Undo")
  expect tab.value("Months to look ahead") == "0" and tab.is_disabled("Undo")

  tab.click("Redo")
  tab.reload()
  tab.click("House rules")
  expect tab.value("Months to look ahead") == "6"
}

test "the months to look ahead are from 0 to 12" {
  tab = open_tab("/")
  tab.click("House rules")
  enter(tab, "Months to look ahead", each("13", "-1", "", "2.5"))
  expect tab.is_disabled("Undo")
  enter(tab, "Months to look ahead", "12")
  expect tab.is_enabled("Undo")
}

test "a plan that was saved before there was a look-ahead opens with none" {
  saved = json.encode(school_of([])).replace(`"look_ahead":0,`, "")
  expect not saved.contains("look_ahead")

  tab = open_tab("/")
  tab.store(:unsent, "school", saved)
  tab.click("House rules")
  expect tab.is_visible("Test School") and tab.value("Months to look ahead") == "0"
}
