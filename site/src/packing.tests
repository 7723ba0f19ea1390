// Lintel packing and flat packers, as the builder sees them on the page.
import test_tabs { css, open_tab, role }
import ./steps { add_low_wall, enter, figure, listed, rows }

with test_tabs

test "each of the example's thin lintels has its packing listed and counted" {
  tab = open_tab("/")
  expect listed(tab, "Lintel packing") == ["190 × 45 MGP10|1690|1", "90 × 45 MGP10|980|1"]
  expect figure(tab, "Pieces to cut") == "48"
  expect tab.texts(css(".totals li")) == ["90 × 45 MGP10 72.3 m", "190 × 45 MGP10 3.4 m"]
  tab.click(role(:tab, "Bathroom"))
  expect listed(tab, "Lintel packing") == ["90 × 25 MGP10|860|1"]
  tab.click("All walls")
  expect listed(tab, "Lintel packing")
    == ["190 × 45 MGP10|1690|1", "90 × 45 MGP10|980|1", "90 × 25 MGP10|860|1"]
}

test "a lintel that's at least as thick as its wall has no packing and no note" {
  thickness = each(90, 100)
  tab = open_tab("/")
  tab.click("Lintel table")
  enter(tab, "Row 3 thickness", "{thickness}")
  tab.click("Cutting list")
  expect listed(tab, "Lintel packing") == ["90 × 45 MGP10|980|1"]
    and figure(tab, "Pieces to cut") == "47"
  expect tab.texts(css(".packing")) == [
    "D1's lintel is 45 thinner than the wall. Set it flush with one face, and its packing flush with the other.",
  ]
  expect tab.is_visible("W1's lintel is {thickness} thick, and would stand out from this wall.")
    == (thickness == 100)
}

test "the drawing has a key to its dashed outlines only while it has packing" {
  tab = open_tab("/")
  key = "A dashed outline is packing, hidden behind the lintel."
  expect tab.texts(css(".packing-key")) == [key]
  tab.click("Print site sheets")
  expect tab.texts(css(".site-sheet .packing-key")) == [key, key]
  tab.click("Close")
  tab.click("Add wall")
  expect tab.count(css(".packing-key")) == 0
}

test "packing has its own number, which stays off the lintel however long the wall is" {
  tab = open_tab("/")
  enter(tab, "Length", each("6000", "20000"))
  tab.click("Item numbers")
  number = rows(tab).find_where(row => row.contains("|Lintel packing|90 ")) else panic("D1 has it")
  tag = tab.bounding_box(css(".tag", text: "{number + 1}"))
  label = tab.bounding_box(css(".lintel-label", text: "90 × 45 MGP10"))

  // The tag's disc hangs at the bottom of its line, and is as tall as the tag is wide.
  expect tag.y + tag.height - tag.width > label.y + label.height
}

test "a flat packer is drawn, numbered, listed and counted, but isn't in the metres or the marks" {
  tab = open_tab("/")
  add_low_wall(tab)
  expect rows(tab)[9] == "10|Flat packer|90 × 10 MGP10|2280|1"
  expect listed(tab, "Jack stud") == [] and figure(tab, "Pieces to cut") == "24"
  expect tab.texts(css(".totals li"))
    == ["90 × 45 MGP10 38.5 m", "240 × 45 LVL 2.3 m", "240 × 45 MGP10 2.3 m"]
  expect tab.count(css(`.flat_packer[x="660"][y="-2350"][width="2280"][height="10"]`)) == 1
  tab.click("Item numbers")
  expect tab.count(css(".tag", text: "10")) == 1
  tab.click("Plate marks")
  expect tab.texts(css(".plate-top .figure")) == ["0", "307", "615", "2940", "3247", "3555"]
}
