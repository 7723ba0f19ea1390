import test_tabs { css, open_tab }
import ./steps { chain, enter }

with test_tabs

test "changing a row resizes the lintels that use it" {
  tab = open_tab("/")
  tab.click("Lintel table")
  for (field, text) in [
    ("span", "890"), ("depth", "120"), ("thickness", "100"), ("grade", "F17"), ("jambs", "3"),
  ] {
    enter(tab, "Row 1 {field}", text)
  }

  expect tab.texts(css(".lintel-label")) == ["190 × 45 MGP10", "120 × 100 F17"]
  expect tab.count(css(".jamb")) == 10
  expect tab.is_visible("D1's lintel is 100 thick, and would stand out from this wall.")
  enter(tab, "Row 1 span", "889")
  expect tab.texts(css(".lintel-label")) == ["190 × 45 MGP10", "140 × 45 MGP10"]
}

test "an opening is flagged until a whole row covers it" {
  tab = open_tab("/")
  tab.click("Lintel table")
  tab.click("Remove row 3")
  tab.click("Remove row 3")
  tab.type("Span", "1600")
  tab.type("Lintel depth", "150")
  tab.click("Add row")
  expect tab.has_text(css(".warnings"), "W1 is 1510 wide")
  tab.type("Lintel thickness", "63")
  tab.type("Lintel grade", "LVL")
  tab.type("Jambs", "1")
  tab.click("Add row")
  expect tab.texts(css(".lintel-label")) == ["150 × 63 LVL", "90 × 45 MGP10"]
  expect tab.count(css(".warnings p")) == 0 and tab.value("Span") == ""
}

test "the sizes are called made up until the builder vouches for them" {
  tab = open_tab("/")
  tab.click("Enter your engineer's")
  expect tab.count(css(".notice")) == 1
  tab.click("This table and every wall's sizes are from my engineer")
  expect tab.count(css(".notice")) == 0
}

test "Backspace in the lintel table doesn't remove the window that was last selected" {
  tab = open_tab("/")
  tab.click("Window W1")
  tab.click("Lintel table")
  tab.press_in("Add row", "backspace")
  expect chain(tab) == "780 1510 1550 890 1270 6000 2700"
}

test "a row that's half typed is still there after a look at another list" {
  tab = open_tab("/")
  tab.click("Lintel table")
  fields = ["Span", "Lintel depth", "Lintel thickness", "Lintel grade"]
  for field in fields { tab.type(field, "200") }

  tab.click("Cutting list")
  tab.click("Lintel table")
  for field in fields { expect tab.value(field) == "200" }
}
