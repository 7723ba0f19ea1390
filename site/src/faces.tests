// A wall whose two faces have different sheets.
import test_tabs { BrowserTab, css, open_tab, role }
import ./steps {
  enter, enter_other_face, example_order, figure, join_at, other_face, other_sheets, rows, sheet,
  to_buy,
}

with test_tabs

test "the other face starts off, begins with the first face's sheets, and doesn't follow them" {
  tab = open_tab("/")
  expect other_sheets(tab) is none
  tab.click(other_face)
  expect other_sheets(tab) == "1200 from 0"
  enter(tab, "Sheets start at", "1200")
  enter(tab, "Sheet width", "900")
  expect other_sheets(tab) == "1200 from 0"
  tab.click(other_face)
  tab.click(other_face)
  expect other_sheets(tab) == "900 from 1200"
}

test "it begins with a width that was still being typed" {
  tab = open_tab("/")
  tab.type("Sheet width", "1350")
  tab.click(other_face)
  expect other_sheets(tab) == "1350 from 0"
}

test "the same joins on both faces leave the cutting list, the marks and the order as they were" {
  tab = open_tab("/")
  listed = rows(tab)
  tab.click("Plate marks")
  marks = tab.texts(css(".mark"))
  tab.click(other_face)
  expect tab.texts(css(".mark")) == marks and marks.size == 41
  tab.click("Cutting list")
  expect rows(tab) == listed and figure(tab, "Pieces to cut") == "48"
  tab.click("Timber order")
  expect to_buy(tab) == example_order and tab.has_text(css(".covers"), ": 71 pieces on 21 sticks.")
}

test "a join of the other face that would be in a bay gets a stud, which is listed and marked" {
  tab = open_tab("/")
  stud = css(`#board .stud[x="5078"][width="45"]`)
  expect tab.count(stud) == 0
  enter_other_face(tab, "6000", "5100")
  expect tab.count(stud) == 1 and figure(tab, "Pieces to cut") == "50"
  expect rows(tab).sum(row => row.cut_last('|').1?.to_int() else 0) == 50
  tab.click("Plate marks")
  expect tab.texts(css(".mark .figure")).count(it => it == "5078") == 2
}

test "the other face's fields have the first face's limits, and say why they refuse" {
  (field, text, reason) = each(
    ("Other sheet width", "299", "Enter 300 to 6000 mm."),
    ("Other sheet width", "6001", "Enter 300 to 6000 mm."),
    ("Other sheets start at", "-1", "Enter 0 to 20000 mm."),
    ("Other sheets start at", "20001", "Enter 0 to 20000 mm."),
    ("Other sheets start at", "wide", "Enter a whole number."),
  )

  tab = open_tab("/")
  tab.click(other_face)
  saved = tab.stored(:unsent, "job")
  enter(tab, field, text)
  expect tab.has_text(css(".toast"), "{field} wasn't changed. {reason}")
  expect other_sheets(tab) == "1200 from 0" and tab.stored(:unsent, "job") == saved
}

test "a copy has its own other face, which Undo brings back and turning it off forgets" {
  tab = open_tab("/")
  enter_other_face(tab, "2900", "3600")
  tab.click("Copy wall")
  expect tab.value("Wall name") == "Wall 1" and other_sheets(tab) == "2900 from 3600"
  tab.click(other_face)
  expect other_sheets(tab) is none
  tab.click(role(:tab, "North"))
  expect other_sheets(tab) == "2900 from 3600"
  tab.click("Undo")
  expect tab.value("Wall name") == "Wall 1" and other_sheets(tab) == "2900 from 3600"
  tab.click(other_face)
  tab.click(other_face)
  expect other_sheets(tab) == "1200 from 0"
}

test "a new wall has it off, even after one that has it on" {
  tab = open_tab("/")
  enter_other_face(tab, "2900", "3600")
  tab.click("Add wall")
  expect tab.value("Wall name") == "Wall 1" and other_sheets(tab) is none
}

fn expect_joins(tab: BrowserTab, within: Str, first: [Int], other: [Int], shared: [Int]) {
  expect tab.count(css("{within} .sheet-join")) == first.size + other.size + shared.size
  for x in first { expect tab.count(css("{within} {join_at(x, "first")}")) == 1 }

  for x in other { expect tab.count(css("{within} {join_at(x, "other")}")) == 1 }

  for x in shared {
    expect tab.count(css("{within} {join_at(x, "shared")}")) == 1
  }
}

fn join_key(tab: BrowserTab, within: Str) -> Text {
  tab.texts(css("{within} .join-key span")).join(", ")
}

const full_key = "First face, Other face, Both faces"

test "each join is drawn as one face's or as shared, and is counted once" {
  tab = open_tab("/")
  expect_joins(tab, "#board", [1200, 2400, 3600, 4800], [], [])
  expect join_key(tab, ".bench") == ""
  tab.click(other_face)
  expect_joins(tab, "#board", [], [], [1200, 2400, 3600, 4800])
  expect figure(tab, "Sheet joins on timber") == "4 of 4" and join_key(tab, ".bench") == full_key
  enter(tab, "Other sheet width", "6000")
  expect_joins(tab, "#board", [1200, 2400, 3600, 4800], [], [])
  expect figure(tab, "Sheet joins on timber") == "4 of 4"
  enter(tab, "Other sheet width", "2400")
  enter(tab, "Other sheets start at", "4800")
  expect_joins(tab, "#board", [1200, 3600], [], [2400, 4800])
  expect figure(tab, "Sheet joins on timber") == "4 of 4"
  enter(tab, "Other sheets start at", "3600")
  expect_joins(tab, "#board", [2400, 4800], [], [1200, 3600])
  enter(tab, "Other sheet width", "2900")
  expect_joins(tab, "#board", [1200, 2400, 4800], [700], [3600])
  expect figure(tab, "Sheet joins on timber") == "5 of 5"
}

test "the switch hides both faces' joins and their key on the page, and they're still printed" {
  tab = open_tab("/")
  enter_other_face(tab, "2900", "3600")
  tab.click(role(:switch, "Sheet joins"))
  expect_joins(tab, "#board", [], [], [])
  expect join_key(tab, ".bench") == "" and figure(tab, "Sheet joins on timber") == "5 of 5"
  tab.click("Print site sheets")
  (north, bathroom) = (sheet(tab, "North: cutting list"), sheet(tab, "Bathroom: cutting list"))
  expect_joins(tab, north, [1200, 2400, 4800], [700], [3600])
  expect_joins(tab, bathroom, [1200, 2400], [], [])
  expect join_key(tab, north) == full_key and join_key(tab, bathroom) == ""
}

fn join_lines(tab: BrowserTab, within: Str = ".lists") -> List<Text> {
  tab.texts(css("{within} .joins"))
}

test "while it's off, one line under the plate marks gives the joins" {
  tab = open_tab("/")
  tab.click("Plate marks")
  expect join_lines(tab) == ["Sheets join at 1200, 2400, 3600, 4800."]
  tab.click(role(:tab, "Bathroom"))
  expect join_lines(tab) == ["Sheets join at 1200, 2400."]
  enter(tab, "Sheet width", "3000")
  expect join_lines(tab) == ["Sheets have no joins."]
}

test "while it's on, each face has its line" {
  tab = open_tab("/")
  tab.click("Plate marks")
  first = "First face's sheets join at 1200, 2400, 3600, 4800."
  tab.click(other_face)
  expect join_lines(tab) == [first, "Other face's sheets join at 1200, 2400, 3600, 4800."]
  enter(tab, "Other sheet width", "6000")
  expect join_lines(tab) == [first, "Other face's sheets have no joins."]
  enter(tab, "Other sheet width", "2400")
  enter(tab, "Other sheets start at", "4800")
  expect join_lines(tab) == [first, "Other face's sheets join at 2400, 4800."]
  enter(tab, "Other sheets start at", "3600")
  other = "Other face's sheets join at 1200, 3600."
  expect join_lines(tab) == [first, other]
  enter(tab, "Sheet width", "6000")
  expect join_lines(tab) == ["First face's sheets have no joins.", other]
}

test "each wall's lines are printed with its plate marks" {
  tab = open_tab("/")
  enter_other_face(tab, "2900", "3600")
  tab.click("Print site sheets")
  expect join_lines(tab, within: sheet(tab, "North: plate marks")) == [
    "First face's sheets join at 1200, 2400, 3600, 4800.",
    "Other face's sheets join at 700, 3600.",
  ]
  expect join_lines(tab, within: sheet(tab, "Bathroom: plate marks"))
    == ["Sheets join at 1200, 2400."]
}
