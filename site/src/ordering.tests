// The Timber order tab.
import test_tabs { BrowserTab, css, open_tab, role }
import ./steps { add_low_wall, enter, example_order, left_out, rows, saw_plan, to_buy }

with test_tabs

fn open_order() -> BrowserTab {
  tab = open_tab("/")
  tab.click("Timber order")
  tab
}

fn tick(tab: BrowserTab, wall: Str) { tab.click(role(:checkbox, wall)) }

fn covers(tab: BrowserTab) -> Text { tab.texts(css(".lists .covers")).join("|") }

test "the example has its order and its saw plan" {
  tab = open_order()
  expect covers(tab) == "This order covers North, Bathroom: 71 pieces on 21 sticks."
  expect to_buy(tab) == example_order and left_out(tab) == []
  plan = saw_plan(tab)
  expect plan[..3] == [
    "90 × 45 MGP10|1 of 6000, offcut 0|North 1 6000",
    "90 × 45 MGP10|2 of 6000, offcut 0|North 2 6000",
    "90 × 45 MGP10|1 of 6000, offcut 1|North 3 2565, North 3 2565, Bathroom 6 860",
  ]
  expect plan.has("90 × 45 MGP10|1 of 2400, offcut 785|{List.filled(5, "North 14 320").join(", ")}")
  expect plan[plan.size - 2..] == [
    "190 × 45 MGP10|1 of 3600, offcut 214|North 7 1690, North 9 1690",
    "90 × 35 MGP10|1 of 2400, offcut 1537|Bathroom 7 860 rip to 25",
  ]
}

test "the order covers just the ticked walls" {
  tab = open_order()
  tick(tab, "North")
  expect covers(tab) == "This order covers Bathroom: 23 pieces on 8 sticks."
  expect to_buy(tab) == [example_order[1], "90 × 45 MGP10|1 of 2400|2.4 m", example_order[3]]
  expect saw_plan(tab)[0]
    == "70 × 35 MGP10|1 of 6000, offcut 1|Bathroom 1 3000, Bathroom 3 2630, Bathroom 9 360"
  enter(tab, "Saw cut", "0")
  expect saw_plan(tab)[0] == "70 × 35 MGP10|1 of 6000, offcut 0|Bathroom 1 3000, Bathroom 2 3000"
  tab.click("All walls")
  expect tab.texts(css(".whole-job > .muted"))[0].starts_with("71 pieces for 2 walls.")
  tab.click("Timber order")
  tick(tab, "Bathroom")
  expect covers(tab) == "No wall is ticked, so there's nothing to buy." and to_buy(tab) == []
  expect saw_plan(tab) == []
}

test "a new wall and a copy start ticked, and a tick stays with its wall" {
  tab = open_order()
  tick(tab, "North")
  tab.click(each("Copy wall", "Add wall"))
  expect covers(tab).starts_with("This order covers Bathroom, Wall 1:")
  tab.click(role(:tab, "North"))
  tab.click("Remove wall")
  expect covers(tab).starts_with("This order covers Bathroom, Wall 1:")
}

test "a tick is undone and redone without leaving the wall that's open" {
  tab = open_order()
  tick(tab, "Bathroom")
  tab.click("Undo")
  expect to_buy(tab) == example_order and tab.value("Wall name") == "North"
  tab.click("Redo")
  expect not tab.is_checked(role(:checkbox, "Bathroom")) and tab.value("Wall name") == "North"
}

test "a lintel with no size and its warning show only while their wall is ticked" {
  tab = open_order()
  tab.click("Select W1")
  enter(tab, "Opening width", "2200")
  expect left_out(tab) == ["North item 7 (Lintel), 1 at 2380. It has no size."]
  expect tab.has_text(css(".timber-order .alert"), "North: W1 is 2200 wide")
  tick(tab, "North")
  expect left_out(tab) == [] and tab.count(css(".timber-order .alert")) == 0
}

const lintels = "Stock lengths for 190 × 45 MGP10"

test "plates that are longer than the stock are left out until they're shortened" {
  tab = open_order()
  enter(tab, "Stock lengths", "5400, 2400 5400")
  expect tab.value("Stock lengths") == "2400, 5400"
  why = `The longest stock length of 90 × 45 MGP10 is 5400. Lower this wall's "Longest plate", or add a longer stock length.`
  expect left_out(tab) == [
    "North item 1 (Bottom plate), 1 at 6000. {why}",
    "North item 2 (Top plate), 2 at 6000. {why}",
  ]
  expect to_buy(tab)[0] == "90 × 45 MGP10|11 of 5400|59.4 m"
  enter(tab, "Longest plate", "5400")
  expect left_out(tab) == [] and covers(tab).ends_with("74 pieces on 23 sticks.")
  expect to_buy(tab) == [
    "90 × 45 MGP10|14 of 5400|75.6 m",
    "70 × 35 MGP10|7 of 5400|37.8 m",
    "190 × 45 MGP10|1 of 5400|5.4 m",
    "90 × 35 MGP10|1 of 2400|2.4 m",
  ]
}

test "a size's own length changes that size alone, until it's cleared" {
  tab = open_order()
  for (length, bought, sticks) in [
    ("3383", "1 of 3383|3.4 m", "1 of 3383, offcut 0"),
    ("3382", "2 of 3382|6.8 m", "1 of 3382, offcut 1689; 1 of 3382, offcut 1689"),
    ("1690", "2 of 1690|3.4 m", "1 of 1690, offcut 0; 1 of 1690, offcut 0"),
  ] {
    enter(tab, lintels, length)
    expect to_buy(tab) == example_order[..2] + ["190 × 45 MGP10|{bought}"] + example_order[3..]
    expect left_out(tab) == []
    plan = saw_plan(tab).filter(row => row.starts_with("190 × 45"))
    expect plan.map(row => Text(row.split('|').list()[1])).join("; ") == sticks
  }

  enter(tab, lintels, "1689")
  expect to_buy(tab) == example_order[..2] + example_order[3..]
  why = "The longest stock length of 190 × 45 MGP10 is 1689."
  expect left_out(tab) == [
    "North item 7 (Lintel), 1 at 1690. {why}",
    "North item 9 (Lintel packing), 1 at 1690. {why}",
  ]
  if each(true, false) {
    enter(tab, lintels, "")
  } else {
    tab.click("Clear the lengths for 190 × 45 MGP10")
  }

  expect to_buy(tab) == example_order and tab.value(lintels) == ""
}

test "a size keeps its own lengths while no wall uses it" {
  tab = open_order()
  enter(tab, lintels, "1800")
  tab.click("Select W1")
  enter(tab, "Opening width", "2200")
  expect left_out(tab) == ["North item 7 (Lintel), 1 at 2380. It has no size."]
  expect tab.has_text(css(".timber-order .alert"), "North: W1 is 2200 wide")
  expect to_buy(tab)
    == ["90 × 45 MGP10|11 of 6000 1 of 5400|71.4 m", example_order[1], example_order[3]]
  expect tab.value(lintels) == "1800" and tab.is_visible("(not needed now)")
  enter(tab, "Opening width", "1510")
  expect to_buy(tab)[2] == "190 × 45 MGP10|2 of 1800|3.6 m"
}

test "a flat packer is ripped from a stud, unless it's as thick as one" {
  tab = open_order()
  add_low_wall(tab)
  tick(tab, "North")
  tick(tab, "Bathroom")
  expect covers(tab) == "This order covers Wall 1: 24 pieces on 10 sticks."
  expect to_buy(tab) == [
    "90 × 45 MGP10|5 of 6000 1 of 5400 1 of 4200 1 of 2400|42.0 m",
    "240 × 45 LVL|1 of 2400|2.4 m",
    "240 × 45 MGP10|1 of 2400|2.4 m",
  ]

  // The first four sticks take three rows.
  expect tab.texts(css(".stick > p > b"))[..3] == ["1 of 6000", "2 of 6000", "1 of 6000"]
  expect saw_plan(tab)[3]
    == "90 × 45 MGP10|1 of 6000, offcut 66|Wall 1 4 2305, Wall 1 10 2280 rip to 10, Wall 1 9 810, Wall 1 12 262, Wall 1 12 262"
  enter(tab, "Frame height", "2475")
  expect saw_plan(tab).any(row => row.contains("Wall 1 10 2280"))
  expect not saw_plan(tab).any(row => row.contains("rip"))
  tab.click("Cutting list")
  expect rows(tab)[11].starts_with("12|Nogging|90 × 45 MGP10|262|")
}

test "on a phone, every bar is to one scale, and even a 45 block can be read" {
  tab = open_order()
  tab.resize(390, 800)
  scale = tab.bounding_boxes(css(".bar"))[0].width / 6000.0
  for (shapes, figures) in [(".bar", ".stick > p > b"), (".bar > div", ".stick li > b")] {
    lengths = tab.texts(css(figures)).map(it => it.words().list().last()?.to_float())
    boxes = tab.bounding_boxes(css(shapes))
    expect boxes.size == lengths.size
    for i, box in boxes {
      expect (box.width - (lengths[i] else panic("it ends with a length")) * scale).abs() < 0.1
    }
  }

  expect tab.texts(css(".stick li")).count(it => it == "North 22 45") == 2
  labels = tab.bounding_boxes(css(".stick li"))
  for i, label in labels {
    expect label.x >= 0.0 and label.x + label.width <= 390.0 and label.height >= 18.0
    expect not labels[..i].any(other => other.overlaps(label))
  }
}

fn lengths_from_600(count: Int) -> Text {
  List.filled_by(count, index => "{600 + 300 * index}").join(", ")
}

test "a bad entry is refused whole, with its reason" {
  tab = open_order()
  for (field, text, reason) in [
    ("Stock lengths", "2400, 599", "Enter 600 to 20000 mm."),
    ("Stock lengths", "20001", "Enter 600 to 20000 mm."),
    ("Stock lengths", "4,800", "Enter 600 to 20000 mm."),
    ("Stock lengths", "2400, 5.4", "Enter whole numbers, as in 2400, 3600."),
    ("Stock lengths", lengths_from_600(21)[..], "Enter up to 20 lengths."),
    ("Stock lengths", " , ", "Enter at least one length."),
    (lintels, "599", "Enter 600 to 20000 mm."),
    (lintels, lengths_from_600(21)[..], "Enter up to 20 lengths."),
    ("Saw cut", "11", "Enter 0 to 10 mm."),
    ("Saw cut", "-1", "Enter 0 to 10 mm."),
  ] {
    before = tab.value(field)
    enter(tab, field, text)
    expect tab.value(field) == before
    tab.focus("Wall name")
    expect tab.is_visible("{field} wasn't changed. {reason}")
    expect to_buy(tab) == example_order and tab.is_disabled("Undo")
    tab.click("Dismiss")
  }

  enter(tab, "Stock lengths", "{lengths_from_600(20)}, 600")
  expect tab.value("Stock lengths") == lengths_from_600(20)
}

test "each entry is one step to undo, whether it ends with Enter or by leaving its field" {
  tab = open_order()
  presses_enter = each(true, false)
  for (field, text) in [("Stock lengths", "6000 3000"), (lintels, "1800"), ("Saw cut", "10")] {
    before = tab.value(field)
    tab.type(field, text)
    if presses_enter { tab.press("enter") }
    tab.focus("Wall name")
    changed = to_buy(tab)
    expect changed != example_order
    tab.click("Undo")
    expect to_buy(tab) == example_order and tab.value(field) == before and tab.is_disabled("Undo")
    tab.click("Redo")
    expect to_buy(tab) == changed
    tab.click("Undo")
  }
}

test "one short stock length leaves out every longer piece, wall by wall and item by item" {
  tab = open_order()
  enter(tab, "Stock lengths", "2400")
  expect left_out(tab).map(line => Text(line.cut('.').0)) == [
    "North item 1 (Bottom plate), 1 at 6000",
    "North item 2 (Top plate), 2 at 6000",
    "North item 3 (Common stud), 5 at 2565",
    "North item 4 (King stud), 4 at 2565",
    "North item 5 (Junction stud), 3 at 2565",
    "Bathroom item 1 (Bottom plate), 1 at 3000",
    "Bathroom item 2 (Top plate), 1 at 3000",
    "Bathroom item 3 (Common stud), 6 at 2630",
    "Bathroom item 4 (King stud), 2 at 2630",
  ]
  expect covers(tab) == "This order covers North, Bathroom: 46 pieces on 18 sticks."
}

test "a grade in other capitals is ordered apart, and packing in whatever thickness it has" {
  tab = open_order()
  enter(tab, "Timber grade", "mgp10")
  expect covers(tab) == "This order covers North, Bathroom: 71 pieces on 22 sticks."
  expect to_buy(tab).has("90 × 45 mgp10|12 of 6000|72.0 m")
  expect to_buy(tab).has("90 × 45 MGP10|1 of 2400|2.4 m")
  tab.click("Undo")
  tab.click("Lintel table")
  enter(tab, "Row 3 thickness", "35")
  tab.click("Timber order")
  expect to_buy(tab).filter(row => row.starts_with("190 ×"))
    == ["190 × 35 MGP10|1 of 2400|2.4 m", "190 × 55 MGP10|1 of 2400|2.4 m"]
}
