import test_tabs { BrowserTab, css, open_tab }
import ./app

with test_tabs

fn verdict(tab: BrowserTab) -> Text { tab.texts(css(".verdict")).join("") }

test "the page opens on the earliest start, and the chain that blocks October" {
  tab = open_tab("/")
  expect verdict(tab) == "Not until December."
  expect tab.texts(css(".starts small"))[..5]
    == ["blocked", "blocked", "blocked", "2 moves", "open"]
  expect tab.texts(css(".offer .chain b")) == [
    "Juno starts in Robins in December.",
    "Ada moves to Finches in December, not January.",
    "Cleo moves to Owls in December, not February.",
  ]
  expect tab.texts(css(".why-not .chain b")) == [
    "Juno needs Ada’s place.",
    "Ada can’t move until Finches has a Thursday free.",
    "Ben’s move to Owls is promised for January.",
  ]
}

test "the other choices that it suggests do work" {
  tab = open_tab("/")
  expect tab.texts(css(".offer .link")) == ["start in January", "Mon+Tue", "Mon+Wed", "Mon+Fri"]
  tab.click("start in January")
  expect verdict(tab) == "Yes, from January." and tab.count(css(".chain li")) == 1

  tab.click("From October")
  tab.click("Mon+Fri")
  expect verdict(tab) == "Yes, from October."
  expect tab.texts(css(".day-picker [aria-pressed=true]")) == ["Mon", "Fri"]
}

test "a form that's half filled in gets no answer" {
  tab = open_tab("/")
  tab.click("Monday")
  tab.click("Thursday")
  expect verdict(tab) == ""
  tab.click("Friday")
  expect verdict(tab) == "Yes, from October."
  tab.type("Born", each("", "0002-08-14"))
  expect tab.is_visible("Give a birthday and at least one day, to see the earliest start.")
}

test "a baby waits until she's old enough for a room" {
  tab = open_tab("/")
  tab.type("Name", "Pip")
  tab.type("Born", "2027-06-15")
  expect verdict(tab) == "Not until July."
  expect tab.has_text(css(".why-not"), "Pip is 3m on October 1")
  tab.type("Born", "2027-11-15")
  expect verdict(tab) == "Nothing from October on."
}
