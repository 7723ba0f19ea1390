import test_tabs { css, open_tab, role }
import ./steps { enter, rows }

with test_tabs

test "the printout has each wall's list and marks, and nothing else of the page" {
  tab = open_tab("/")
  on_screen = rows(tab)
  tab.click("Print site sheets")
  expect tab.is_visible("Close") and tab.is_visible(css("#board"))
  tab.set_printing(true)
  expect tab.texts(css(".site-sheet h2")) == [
    "North: cutting list",
    "North: plate marks",
    "Bathroom: cutting list",
    "Bathroom: plate marks",
    "All walls: cutting list",
  ]
  expect rows(tab, selector: ".site-sheet:nth-of-type(1)") == on_screen
  expect tab.count(css(".site-sheet:nth-of-type(1) .tag")) == 48
  expect tab.count(css(".site-sheet:nth-of-type(2) .mark")) == 41
  expect not tab.is_visible("Close") and not tab.is_visible(css("#board"))
}

test "one wall can be printed alone, and its warnings go with it" {
  tab = open_tab("/")
  tab.click(role(:tab, "Bathroom"))
  tab.focus("Door D1")
  enter(tab, "From left end", "300")
  enter(tab, "Opening width", "2400")
  tab.click("Print site sheets")
  tab.click("Every wall")
  expect tab.texts(css(".site-sheet h2")) == ["Bathroom: cutting list", "Bathroom: plate marks"]
  expect tab.count(css(".site-sheet .warnings p")) == 2
  expect tab.texts(css(".site-sheet .flagged")) == ["NO SIZE"]
  expect tab.texts(css(".site-sheet strong")) == ["Sizes not confirmed", "Sizes not confirmed"]
}

test "the sheets stop saying that the sizes aren't confirmed once they are" {
  tab = open_tab("/")
  tab.click("Lintel table")
  tab.click("This table and every wall's sizes are from my engineer")
  tab.press("ctrl+p")
  expect tab.count(css(".site-sheet")) == 5 and tab.count(css(".site-sheet strong")) == 0
}

test "a lintel that's thinner than its wall is to be packed out, on the page and on the sheets" {
  tab = open_tab("/")
  enter(tab, "Timber depth", "140")
  notes: List<Text> = [
    "W1's lintel is 95 thinner than the wall. Set it flush with one face, and its packing flush with the other.",
    "D1's lintel is 95 thinner than the wall. Set it flush with one face, and its packing flush with the other.",
  ]
  expect tab.texts(css(".bench .packing")) == notes
  tab.click("Print site sheets")
  expect tab.texts(css(".site-sheet:nth-of-type(1) .packing")) == notes
}
