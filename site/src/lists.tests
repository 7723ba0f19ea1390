import test_tabs { css, open_tab }
import ./steps { enter, rows }

with test_tabs

test "the example wall's cutting list is the one that was worked out by hand" {
  tab = open_tab("/")
  expect rows(tab) == [
    "1|Bottom plate|90 × 45 MGP10|6000|1",
    "2|Top plate|90 × 45 MGP10|6000|2",
    "3|Common stud|90 × 45 MGP10|2565|5",
    "4|King stud|90 × 45 MGP10|2565|4",
    "5|Junction stud|90 × 45 MGP10|2565|3",
    "6|Jamb stud|90 × 45 MGP10|2055|6",
    "7|Lintel|190 × 45 MGP10|1690|1",
    "8|Lintel|90 × 45 MGP10|980|1",
    "9|Sill trimmer|90 × 45 MGP10|1510|1",
    "10|Sill stud|90 × 45 MGP10|810|2",
    "11|Jack stud|90 × 45 MGP10|420|3",
    "12|Jack stud|90 × 45 MGP10|320|6",
    "13|Nogging|90 × 45 MGP10|545|2",
    "14|Nogging|90 × 45 MGP10|510|1",
    "15|Nogging|90 × 45 MGP10|343|1",
    "16|Nogging|90 × 45 MGP10|342|1",
    "17|Nogging|90 × 45 MGP10|263|1",
    "18|Nogging|90 × 45 MGP10|127|1",
    "19|Junction block|90 × 45 MGP10|70|2",
    "20|Junction block|90 × 45 MGP10|45|2",
  ]
  expect tab.texts(css(".totals li")) == ["90 × 45 MGP10 71.4 m", "190 × 45 MGP10 1.7 m"]
}

test "each line has as many timbers on the drawing as it says, tagged with its number" {
  tab = open_tab("/")
  enter(tab, "Length", "9000")
  enter(tab, "Sheets start at", "470")
  tab.click("Add window")
  tab.click("Item numbers")
  tags = tab.texts(css(".tag"))
  expect tags.size == tab.count(css(".timber")) and rows(tab).size > 20
  for row in rows(tab) {
    cells = row.split('|').list()
    expect "{tags.count(tag => tag == cells[0])}" == cells[4]
  }
}

test "pointing at a line lights up its timbers" {
  tab = open_tab("/")
  tab.hover(css(".cutting b", text: "2055"))
  expect tab.count(css(".lit")) == 6 and tab.count(css(".jamb.lit")) == 6
  tab.hover("Add door")
  expect tab.count(css(".lit")) == 0
}

test "a lintel that the table doesn't cover is listed with no size" {
  tab = open_tab("/")
  enter(tab, "Timber depth", "70")
  enter(tab, "Timber grade", "F7")
  tab.focus("Window W1")
  enter(tab, "Opening width", "2200")
  expect rows(tab).has("7|Lintel|NO SIZE|2380|1")
  expect rows(tab).has("9|Sill trimmer|70 × 45 F7|2200|1")
}
