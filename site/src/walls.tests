import json
import test_tabs { css, open_tab, role }
import ./rules/job { Job, example_job }
import ./steps { chain, enter, pick, rows }

with test_tabs

test "a new wall takes the timber of the last, and a copy takes its openings too" {
  tab = open_tab("/")
  tab.click(role(:tab, "Bathroom"))
  tab.click("Copy wall")
  expect tab.value("Wall name") == "Wall 1" and chain(tab) == "1560 790 650 3000 2700"
  enter(tab, "Sheets start at", "300")
  tab.click("Add wall")
  expect tab.value("Wall name") == "Wall 2" and chain(tab) == "3600 2700"
  expect tab.value("Stud spacing") == "450" and tab.value("Sheets start at") == "0"
}

test "Undo brings back a removed wall, and the last wall can't be removed" {
  tab = open_tab("/")
  tab.click("Remove wall")
  expect tab.value("Wall name") == "Bathroom" and tab.is_disabled("Remove wall")
  tab.click("Undo")
  expect tab.value("Wall name") == "North"
}

test "an unfinished entry stays with its own wall, and Undo goes back there" {
  tab = open_tab("/")
  tab.type("Length", "4000")
  tab.click(role(:tab, "Bathroom"))
  expect tab.value("Length") == "3000" and tab.count(css(".warning-dot")) == 1
  tab.click("All walls")
  expect tab.has_text(css(".whole-job .alert"), "North: D1 isn't framed")
  tab.click("Undo")
  expect tab.value("Length") == "6000" and tab.count(css(".warning-dot")) == 0
}

test "the list for all walls adds up their timbers" {
  tab = open_tab("/")
  tab.click("Copy wall")
  tab.click("All walls")
  expect rows(tab)[..4] == [
    "1|Bottom plate|90 × 45 MGP10|6000|2",
    "2|Bottom plate|70 × 35 MGP10|3000|1",
    "3|Top plate|90 × 45 MGP10|6000|4",
    "4|Top plate|70 × 35 MGP10|3000|1",
  ]
  expect tab.texts(css(".totals li"))[0] == "90 × 45 MGP10 145.5 m"
}

test "the list for all walls has the last of many, and that wall's warnings" {
  tab = open_tab("/")
  pick(tab, "Start a new job")
  for _ in 0..11 { tab.click("Add wall") }

  enter(tab, "Length", "1500")
  tab.click("Add door")
  tab.click("All walls")
  expect rows(tab)[..4] == [
    "1|Bottom plate|90 × 45 MGP10|3600|11",
    "2|Bottom plate|90 × 45 MGP10|1500|1",
    "3|Top plate|90 × 45 MGP10|3600|22",
    "4|Top plate|90 × 45 MGP10|1500|2",
  ]
  expect tab.has_text(css(".whole-job .alert"), "Wall 12: D1 is 890 wide")

  // A bare wall has 3 plates, 7 studs and 6 noggings.
  last_wall = tab.count(css("#board .timber"))
  expect tab.texts(css(".whole-job > .muted"))[0]
    .starts_with("{11 * 16 + last_wall} pieces for 12 walls.")
}

test "Redo shows the wall that it changes" {
  tab = open_tab("/")
  enter(tab, "Length", "5400")
  tab.click(role(:tab, "Bathroom"))
  tab.click("Undo")
  tab.click("Redo")
  expect tab.value("Wall name") == "North" and tab.value("Length") == "5400"
}

type Move = edit_wall | other_wall | undo | redo

test "however walls are edited, switched, undone and redone, none changes out of sight" (
  moves: [Move; 8],
) {
  set_time_limit(5m)
  tab = open_tab("/")
  var before = example_job()
  for step, move in moves {
    match move {
      :edit_wall => enter(tab, "Length", "{7000 + step}")
      :other_wall =>
        tab.click(role(:tab, if tab.value("Wall name") == "North" { "Bathroom" } else { "North" }))
      :undo => tab.press_in("Add door", "ctrl+z")
      :redo => tab.press_in("Add door", "ctrl+shift+z")
    }

    after = json.decode<Job>(tab.stored(:unsent, "job") else continue)
    for index, wall in after.walls {
      expect wall == before.walls[index] or wall.name == tab.value("Wall name")
    }

    before = after
  }
}

test "Undo keeps the last 200 edits" {
  set_time_limit(3m)
  tab = open_tab("/")
  tab.press_in("Window W1", "right")
  for _ in 0..100 {
    tab.press("up")
    tab.press("down")
  }

  for _ in 0..200 {
    expect not tab.is_disabled("Undo")
    tab.click("Undo")
  }

  expect tab.is_disabled("Undo")
  expect tab.value("From left end") == "790" and tab.value("Head height") == "2100"
}

test "Undo can't erase what another tab has done" {
  (tab, other) = (open_tab("/"), open_tab("/"))
  tab.press_in("Window W1", "right")
  expect not tab.is_disabled("Undo")
  other.press_in("Door D1", "right")
  expect chain(tab) == "790 1510 1550 890 1260 6000 2700" and tab.is_disabled("Undo")
}
