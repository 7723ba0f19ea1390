// The example in README.md, step by step. If a figure changes here, change it there too.
import test_tabs { css, open_tab }
import ./rules/lintels { Lintel }
import ./steps { add_lintel_row, enter, figure, pick, rows, to_buy }

with test_tabs

test "the kitchen wall comes out as README.md shows" {
  tab = open_tab("/")
  pick(tab, "Start a new job")
  tab.click("Lintel table")
  add_lintel_row(tab, Lintel { span: 1500, depth: 140, thickness: 45, grade: "MGP10", jambs: 1 })
  enter(tab, "Wall name", "Kitchen")
  enter(tab, "Length", "3000")
  enter(tab, "Frame height", "2700")
  expect tab.value("Sheet width") == "1200"

  tab.click("Add window")
  expect tab.texts(css(".hole-size")) == ["1200h × 1210w", "head 2100"]
  enter(tab, "From left end", "900")
  expect figure(tab, "Widest stud centres") == "577 of 600 allowed"
  expect figure(tab, "Pieces to cut") == "24"

  tab.click("Cutting list")
  expect rows(tab) == [
    "1|Bottom plate|90 × 45 MGP10|3000|1",
    "2|Top plate|90 × 45 MGP10|3000|2",
    "3|Common stud|90 × 45 MGP10|2565|4",
    "4|King stud|90 × 45 MGP10|2565|2",
    "5|Jamb stud|90 × 45 MGP10|2055|2",
    "6|Lintel|140 × 45 MGP10|1300|1",
    "7|Lintel packing|140 × 45 MGP10|1300|1",
    "8|Sill trimmer|90 × 45 MGP10|1210|1",
    "9|Sill stud|90 × 45 MGP10|810|2",
    "10|Jack stud|90 × 45 MGP10|370|4",
    "11|Nogging|90 × 45 MGP10|532|1",
    "12|Nogging|90 × 45 MGP10|360|2",
    "13|Nogging|90 × 45 MGP10|178|1",
  ]

  tab.click("Plate marks")
  expect tab.texts(css(".plate-bottom .figure")).join(", ")
    == "0, 405, 810, 855, 1178, 1644, 2110, 2155, 2378, 2955"

  tab.click("Timber order")
  expect to_buy(tab)
    == ["90 × 45 MGP10|5 of 6000 1 of 4800|34.8 m", "140 × 45 MGP10|1 of 2700|2.7 m"]
  expect tab.count(css(".warnings p")) == 0

  tab.click("Print site sheets")
  expect tab.texts(css(".site-sheet h2"))
    == ["Kitchen: cutting list", "Kitchen: plate marks", "Timber order", "Saw plan"]
}
