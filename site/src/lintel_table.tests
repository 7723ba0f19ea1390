import test_tabs { css, open_tab }
import ./rules/lintels { Lintel }
import ./steps { add_lintel_row, chain, enter, is_untouched, listed, pick }

with test_tabs

test "changing a row resizes the lintels that use it" {
  tab = open_tab("/")
  tab.click("Lintel table")
  for (field, text) in [
    ("span", "890"), ("depth", "120"), ("thickness", "100"), ("grade", "F17"), ("jambs", "3"),
  ] {
    enter(tab, "Row 1 {field}", text)
  }

  expect tab.texts(css(".lintel-label")) == ["190 × 45 MGP10", "120 × 100 F17"]
  expect tab.count(css(".jamb")) == 10
  expect tab.is_visible("D1's lintel is 100 thick, and would stand out from this wall.")
  enter(tab, "Row 1 span", "889")
  expect tab.texts(css(".lintel-label")) == ["190 × 45 MGP10", "140 × 45 MGP10"]
}

test "an opening is flagged until a whole row covers it" {
  tab = open_tab("/")
  tab.click("Lintel table")
  tab.click("Remove row 3")
  tab.click("Remove row 3")
  tab.type("Span", "1600")
  tab.type("Lintel depth", "150")
  tab.click("Add row")
  expect tab.has_text(css(".warnings"), "W1 is 1510 wide")
  tab.type("Lintel thickness", "63")
  tab.type("Lintel grade", "LVL")
  tab.type("Jambs", "1")
  tab.click("Add row")
  expect tab.texts(css(".lintel-label")) == ["150 × 63 LVL", "90 × 45 MGP10"]
  expect tab.count(css(".warnings p")) == 0 and tab.value("Span") == ""
}

test "the sizes are called made up until the builder vouches for them" {
  tab = open_tab("/")
  tab.click("Enter your engineer's")
  expect tab.count(css(".notice")) == 1
  tab.click("This table and every wall's sizes are from my engineer")
  expect tab.count(css(".notice")) == 0
}

test "Backspace in the lintel table doesn't remove the window that was last selected" {
  tab = open_tab("/")
  tab.click("Window W1")
  tab.click("Lintel table")
  tab.press_in("Add row", "backspace")
  expect is_untouched(tab)
}

test "a row that's half typed is still there after a look at another list" {
  tab = open_tab("/")
  tab.click("Lintel table")
  fields = ["Span", "Lintel depth", "Lintel thickness", "Lintel grade"]
  for field in fields { tab.type(field, "200") }

  tab.click("Cutting list")
  tab.click("Lintel table")
  for field in fields { expect tab.value(field) == "200" }
}

test "of two rows with the same span and depth, the first is used, with no warning" {
  tab = open_tab("/")
  tab.click("Lintel table")
  add_lintel_row(tab, Lintel { span: 1800, depth: 190, thickness: 63, grade: "LVL", jambs: 3 })
  expect tab.texts(css(".lintel-label"))[0] == "190 × 45 MGP10"
  expect tab.count(css(".warnings p")) == 0
  tab.click("Remove row 3")
  tab.click("Cutting list")
  expect listed(tab, "Lintel")[0] == "190 × 63 LVL|1780|1"
  expect listed(tab, "Lintel packing")[0] == "190 × 27 MGP10|1780|1"
  expect listed(tab, "Jamb stud") == ["90 × 45 MGP10|2055|8"]
}

test "a low wall with deep lintels refuses a window, but can be lowered once it has one" {
  tab = open_tab("/")
  pick(tab, "Start a new job")
  tab.click("Lintel table")
  add_lintel_row(tab, Lintel { span: 2400, depth: 240, thickness: 45, grade: "LVL", jambs: 2 })
  enter(tab, "Frame height", "2429")
  tab.click("Add window")
  expect tab.has_text(css(".toast"), "no room") and tab.count(css(".handle")) == 0
  enter(tab, "Frame height", "2430")
  tab.click("Add window")
  expect tab.value("Opening width") == "1210" and tab.value("From left end") == "1190"
  expect tab.value("Head height") == "2100"
  enter(tab, "Head height", "2070")
  enter(tab, "Frame height", "2400")
  expect tab.count(css(`.hole[x="1190"][y="-2070"][width="1210"]`)) == 1
  expect chain(tab) == "1190 1210 1200 3600 2400" and tab.count(css(".warnings p")) == 0
}

test "a new row's fields have the limits that a row in the table is held to" {
  (field, cell, least, most) = each(
    ("Span", "Row 1 span", 100, 20_000),
    ("Lintel depth", "Row 1 depth", 20, 1000),
    ("Lintel thickness", "Row 1 thickness", 20, 1000),
    ("Jambs", "Row 1 jambs", 1, 4),
  )

  tab = open_tab("/")
  tab.click("Lintel table")
  expect tab.attribute(field, "min") == "{least}" and tab.attribute(field, "max") == "{most}"
  enter(tab, cell, "{most + 1}")
  expect tab.has_text(css(".toast"), "{cell} wasn't changed. Enter {least} to {most}")
}
