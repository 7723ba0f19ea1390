import test_tabs { css, open_tab }
import ./steps { chain, enter, figure }

with test_tabs

test "the first wall is drawn with its lintels, sheet joins and dimensions" {
  tab = open_tab("/")
  expect tab.texts(css(".lintel-label")) == ["190 × 45 MGP10", "90 × 45 MGP10"]
  expect tab.texts(css(".dimension text")) == ["780", "1510", "1550", "890", "1270", "6000", "2700"]
  expect tab.texts(css(".hole-size")) == ["1200h × 1510w", "head 2100", "2100h × 890w", "head 2100"]
  expect tab.count(css(".sheet-join")) == 4
  expect tab.count(css(`.lintel[x="690"][y="-2290"][width="1690"][height="190"]`)) == 1
  expect tab.count(css(`.sill[x="780"][y="-900"][width="1510"][height="45"]`)) == 1
}

test "each of a wall's fields changes its own part of the drawing" {
  tab = open_tab("/")
  for (field, text) in [
    ("Length", "5400"), ("Frame height", "2440"), ("Sheet width", "1350"),
    ("Sheets start at", "300"), ("Stud thickness", "35"), ("Plate thickness", "40"),
    ("Longest plate", "3000"),
  ] {
    enter(tab, field, text)
  }

  tab.click("Two top plates")
  expect chain(tab) == "780 1510 1550 890 670 5400 2440"
  expect tab.count(css(`.sheet-join[x1="3000"]`)) == 1
  expect tab.count(css(`.stud[x="2983"][y="-2400"][width="35"][height="2360"]`)) == 1
  expect tab.count(css(`#board .top_plate`)) == 2
  expect tab.count(css(`#board .nogging`)) > 0
  enter(tab, "Nogging spacing", "2400")
  expect tab.count(css(`#board .nogging`)) == 0
}

test "a window is added, measured and removed" {
  tab = open_tab("/")
  tab.click("Add window")
  for (field, text) in [
    ("From left end", "5000"), ("Opening width", "700"), ("Head height", "2000"),
    ("Opening height", "500"),
  ] {
    enter(tab, field, text)
  }

  expect tab.count(css(`.hole[x="5000"][y="-2000"][width="700"][height="500"]`)) == 1
  tab.click("Remove W2")
  expect tab.count(css(".hole")) == 2
}

test "a door's head is typed, and the keys undo and redo that" {
  tab = open_tab("/")
  tab.click("Select D1")
  enter(tab, "Head height", "2340")
  tab.press_in("Door D1", "ctrl+z")
  expect tab.count(css(`.hole[x="3840"][y="-2100"][height="2100"]`)) == 1
  tab.press_in("Door D1", "ctrl+shift+z")
  expect tab.count(css(`.hole[x="3840"][y="-2340"][height="2340"]`)) == 1
}

test "a wall with no room for a door says so" {
  tab = open_tab("/")
  enter(tab, "Length", "600")
  tab.click("Add door")
  expect tab.has_text(css(".toast"), "no room")
}

test "an entry that makes no sense is turned down" {
  tab = open_tab("/")
  tab.type("Length", "6")
  tab.focus("Wall name")
  expect tab.is_visible("Length wasn't changed. Enter 200 to 20000 mm.")
  enter(tab, "Length", "5.4")
  expect tab.is_visible("Length wasn't changed. Enter a whole number.")
  enter(tab, "Wall name", " ")
  expect tab.value("Length") == "6000" and tab.value("Wall name") == "North"
  expect tab.is_disabled("Undo")
}

test "an entry that's left unfinished goes to the fixture that it was typed for" {
  tab = open_tab("/")
  tab.click("Window W1")
  tab.type("Opening width", "1000")
  tab.click("Door D1")
  expect chain(tab) == "780 1000 2060 890 1270 6000 2700"
  expect tab.value("Opening width") == "890"
}

test "the figures are those of the wall that's drawn" {
  tab = open_tab("/")
  expect tab.texts(css(".figures dd")) == ["590 of 600 allowed", "4 of 4", "2 of 2", "48"]
  enter(tab, "Stud spacing", "450")
  expect figure(tab, "Widest stud centres") == "443 of 450 allowed"
}

test "an opening is flagged as soon as it's wider than the table" {
  tab = open_tab("/")
  tab.click("Window W1")
  enter(tab, "Opening width", "2100")
  expect tab.count(css(".warnings p")) == 0
  enter(tab, "Opening width", "2101")
  expect tab.has_text(
    css(".warnings"),
    "W1 is 2101 wide, which is more than your lintel table covers.",
  )
  expect figure(tab, "Lintels with a size") == "1 of 2"
}

test "what no longer fits is flagged, and comes back when there's room" {
  tab = open_tab("/")
  enter(tab, "Frame height", "2300")
  expect tab.texts(css(".warnings p"))
    == ["W1 isn't framed, because there's no room for its lintel under the top plate."]
  expect tab.is_visible("W1 doesn't fit") and tab.count(css(".hole")) == 1
  enter(tab, "Frame height", "2400")
  expect tab.count(css(".warnings p")) == 0 and tab.count(css(".hole")) == 2
}

test "a door that's left off the drawing by a shorter wall can still be moved" {
  tab = open_tab("/")
  enter(tab, "Length", "12000")
  tab.click("Door D1")
  enter(tab, "From left end", "10000")
  tab.click("Select W1")
  enter(tab, "Length", "5000")
  tab.click("Select D1")
  enter(tab, "From left end", "3600")
  expect chain(tab) == "780 1510 1310 890 510 5000 2700"
}

test "Delete and Backspace remove a fixture only while it has the focus" {
  set_time_limit(2m)
  key = each("delete", "backspace")
  tab = open_tab("/")
  tab.click("Lintel table")
  tab.click("Select W1")

  // Tab goes once round the page, from the first control after the drawing to the last before it.
  tab.focus("Zoom in")
  for _ in 0..200 {
    if tab.is_focused("Window W1") { break }
    if tab.count(css("input:not([type=checkbox]):focus")) == 0 { tab.press(key) }
    expect tab.count(css(".handle")) == 4
    tab.press("tab")
  }

  // A key that's held down mustn't go on to the next fixture.
  tab.press(key)
  tab.press(key)
  expect tab.texts(css(".picker button")) == ["A1", "A2", "D1"]
}

test "every list fits a phone" {
  tab = open_tab("/")
  tab.resize(390, 800)
  expect not tab.overflows_horizontally(css(".cutting > :first-child"))
  expect not tab.overflows_horizontally(css(`.lists > [role="tablist"]`))
  for listing in ["Plate marks", "Lintel table", "All walls", "Timber order", "Cutting list"] {
    tab.click(listing)
    expect not tab.overflows_horizontally(css("html"))
  }
}

test "on a phone, the strips scroll and don't shrink" {
  tab = open_tab("/")
  tab.resize(390, 800)
  tab.click("Plate marks")
  expect tab.overflows_horizontally(css(".rolls"))
}

test "nothing that's done at random breaks the page" {
  set_time_limit(120s)
  open_tab("/").run_random_steps(80)
}
