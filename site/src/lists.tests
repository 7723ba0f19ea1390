import test_tabs { BrowserTab, css, open_tab }
import ./steps { add_opening, enter, listed, pick, rows }

with test_tabs

test "the example wall's cutting list is the one that was worked out by hand" {
  tab = open_tab("/")
  expect rows(tab) == [
    "1|Bottom plate|90 × 45 MGP10|6000|1",
    "2|Top plate|90 × 45 MGP10|6000|2",
    "3|Common stud|90 × 45 MGP10|2565|5",
    "4|King stud|90 × 45 MGP10|2565|4",
    "5|Junction stud|90 × 45 MGP10|2565|3",
    "6|Jamb stud|90 × 45 MGP10|2055|6",
    "7|Lintel|190 × 45 MGP10|1690|1",
    "8|Lintel|90 × 45 MGP10|980|1",
    "9|Lintel packing|190 × 45 MGP10|1690|1",
    "10|Lintel packing|90 × 45 MGP10|980|1",
    "11|Sill trimmer|90 × 45 MGP10|1510|1",
    "12|Sill stud|90 × 45 MGP10|810|2",
    "13|Jack stud|90 × 45 MGP10|420|3",
    "14|Jack stud|90 × 45 MGP10|320|6",
    "15|Nogging|90 × 45 MGP10|545|2",
    "16|Nogging|90 × 45 MGP10|510|1",
    "17|Nogging|90 × 45 MGP10|343|1",
    "18|Nogging|90 × 45 MGP10|342|1",
    "19|Nogging|90 × 45 MGP10|263|1",
    "20|Nogging|90 × 45 MGP10|127|1",
    "21|Junction block|90 × 45 MGP10|70|2",
    "22|Junction block|90 × 45 MGP10|45|2",
  ]
  expect tab.texts(css(".totals li")) == ["90 × 45 MGP10 72.3 m", "190 × 45 MGP10 3.4 m"]
}

test "each line has as many timbers on the drawing as it says, tagged with its number" {
  tab = open_tab("/")
  enter(tab, "Length", "9000")
  enter(tab, "Sheets start at", "470")
  tab.click("Add window")
  tab.click("Item numbers")
  tags = tab.texts(css(".tag"))
  expect tags.size == tab.count(css(".timber")) and rows(tab).size > 20
  for row in rows(tab) {
    cells = row.split('|').list()
    expect "{tags.count(tag => tag == cells[0])}" == cells[4]
  }
}

test "pointing at a line lights up its timbers" {
  tab = open_tab("/")
  tab.hover(css(".cutting b", text: "2055"))
  expect tab.count(css(".lit")) == 6 and tab.count(css(".jamb.lit")) == 6
  tab.hover("Add door")
  expect tab.count(css(".lit")) == 0
}

test "that's so when the list is sorted another way" {
  tab = open_tab("/")
  tab.click("Cut to")
  expect rows(tab)[0].starts_with("22|")
  tab.hover(css(".cutting b", text: "2055"))
  expect tab.count(css(".lit")) == 6 and tab.count(css(".jamb.lit")) == 6
}

test "a lintel that the table doesn't cover is listed with no size" {
  tab = open_tab("/")
  enter(tab, "Timber depth", "70")
  enter(tab, "Timber grade", "F7")
  tab.focus("Window W1")
  enter(tab, "Opening width", "2200")
  expect rows(tab).has("7|Lintel|NO SIZE|2380|1")
  expect rows(tab).has("10|Sill trimmer|70 × 45 F7|2200|1")
}

fn marks_on(tab: BrowserTab, plate: Str) -> Text {
  figures = tab.texts(css(".plate-{plate} .figure"))
  letters = tab.texts(css(".plate-{plate} .letter"))
  List.filled_by(figures.size, i => figures[i] + letters[i]).join(" ")
}

test "each plate has a mark for every upright that's nailed to it" {
  tab = open_tab("/")
  tab.click("Plate marks")
  expect marks_on(tab, "top")
    == "0X 90T 645K 690C 735C 1178C 1734C 2290C 2335C 2380K 2767X 3155T 3270T 3578X 3750K 3795C 4262C 4730C 4775K 5365X 5955X"
  expect marks_on(tab, "bottom")
    == "0X 90T 645K 690J 735J 1178S 1734S 2290J 2335J 2380K 2767X 3155T 3270T 3578X 3750K 3795J 4730J 4775K 5365X 5955X"
}

test "a packer is marked, and a mark where two strips meet is on just the second" {
  tab = open_tab("/")
  pick(tab, "Start a new job")
  enter(tab, "Length", "3200")
  tab.click("Add door")
  enter(tab, "Opening width", "2890")
  enter(tab, "From left end", "110")
  tab.click("Plate marks")
  expect marks_on(tab, "bottom") == "0X 45P 65J 3000J 3045K 3155X"
  expect tab.texts(css(`[aria-label="Marks from 3000 to 3200"] .plate-bottom .figure`))
    == ["3000", "3045", "3155"]
  expect tab.count(css(`.plate-top .mark-packer[x="45"][width="20"]`)) == 1
}

test "the notes say where plates are joined, met and cut out" {
  tab = open_tab("/")
  enter(tab, "Longest plate", "4200")
  tab.click("Plate marks")
  expect tab.texts(css(".note")) == [
    "Join the bottom plate at 3292.",
    "Join the top plate at 3817.",
    "Join the upper top plate at 2402.",
    "A1 meets this wall from 0 to 90.",
    "A2 meets this wall from 3200 to 3270.",
    "Once the wall is standing, cut the bottom plate out of D1, from 3840 to 4730.",
  ]
}

test "a bottom plate is joined at least 300 from a doorway, though a top plate may be nearer" {
  tab = open_tab("/")
  tab.click("Add wall")
  enter(tab, "Length", "9000")
  tab.click("Add door")
  for (door_left, bottom, top) in [
    (5500, 5116, 5477), (5080, 4200, 5992), (4810, 6000, 6000), (4811, 4171, 6000),
  ] {
    enter(tab, "From left end", "{door_left}")
    tab.click("Plate marks")
    notes = tab.texts(css(".note"))
    expect notes[..2] == ["Join the bottom plate at {bottom}.", "Join the top plate at {top}."]
    if door_left == 5500 { expect notes[2] == "Join the upper top plate at 4200." }

    tab.click("Cutting list")
    expect rows(tab)[..2] == [
      "1|Bottom plate|90 × 45 MGP10|{max(bottom, 9000 - bottom)}|1",
      "2|Bottom plate|90 × 45 MGP10|{min(bottom, 9000 - bottom)}|1",
    ]
  }
}

fn add_wall(tab: BrowserTab, length: Str, longest_plate: Str) {
  tab.click("Add wall")
  enter(tab, "Length", length)
  enter(tab, "Longest plate", longest_plate)
}

fn plate_joins(tab: BrowserTab) -> List<Text> {
  tab.texts(css(".note")).filter(note => note.starts_with("Join"))
}

test "a bottom plate is joined under a window sooner than beside a doorway, with no warning" {
  tab = open_tab("/")
  add_wall(tab, length: "4800", longest_plate: "3000")
  add_opening(tab, "window", left: 600, width: 1210)
  add_opening(tab, "door", left: 2000, width: 890)
  tab.click("Plate marks")
  expect plate_joins(tab) == [
    "Join the bottom plate at 1516.",
    "Join the bottom plate at 3600.",
    "Join the top plate at 2957.",
    "Join the upper top plate at 1516.",
    "Join the upper top plate at 3600.",
  ]
  expect tab.count(css(".warnings p")) == 0
}

test "a top plate can be joined over a lintel's flat packer, where no stud stands" {
  tab = open_tab("/")
  add_wall(tab, length: "6000", longest_plate: "4200")
  add_opening(tab, "door", left: 1500, width: 1830)
  enter(tab, "Frame height", "2440")
  expect listed(tab, "Flat packer") == ["90 × 10 MGP10|2010|1"] and listed(tab, "Jack stud") == []
  tab.click("Plate marks")
  expect plate_joins(tab) == [
    "Join the bottom plate at 4200.",
    "Join the top plate at 4200.",
    "Join the upper top plate at 1477.",
    "Join the upper top plate at 2876.",
  ]

  // The top plate has no mark between the door's two king studs.
  expect marks_on(tab, "top").contains(" 1365K 3420K ")
}
