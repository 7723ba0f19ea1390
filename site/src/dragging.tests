import test_tabs { BrowserTab, css, open_blank_tab, open_tab, wait }
import ./steps { chain, rows }

with test_tabs

const untouched = "780 1510 1550 890 1270 6000 2700"

// Points at a place on the wall, in millimetres along and up.
fn point(tab: BrowserTab, x: F64, y: F64) { tab.point_at(css("#board"), x, -y) }

fn pull(tab: BrowserTab, from: F64, to: F64) {
  point(tab, from, 1500.0)
  tab.pointer_down()
  point(tab, to, 1500.0)
}

fn open_touch_tab() -> BrowserTab {
  tab = open_blank_tab()
  tab.add_touch_screen()
  tab.visit("/")
  tab
}

test "the frame is rebuilt during a drag, which is saved as one step" {
  tab = open_tab("/")
  pull(tab, 1500.0, 1600.0)
  point(tab, 1800.0, 1530.0)
  expect chain(tab) == "1080 1510 1250 890 1270 6000 2700"
  expect tab.count(css(`.lintel[x="990"][y="-2290"]`)) == 1
  tab.pointer_up()
  tab.click("Undo")
  expect chain(tab) == untouched and tab.is_disabled("Undo")
  tab.click("Redo")
  tab.reload()
  expect chain(tab).starts_with("1080 1510")
}

test "Escape puts a dragged window back, and a click doesn't move it" {
  tab = open_tab("/")
  pull(tab, 1500.0, 1800.0)
  tab.press("escape")
  point(tab, 1900.0, 1500.0)
  tab.pointer_up()
  pull(tab, 1500.0, 1510.0)
  tab.pointer_up()
  expect chain(tab) == untouched and tab.is_disabled("Undo")
  expect tab.count(css(".knob")) == 4
}

test "a window that's stretched past the table loses its lintel's size" {
  tab = open_tab("/")
  tab.click("Window W1")
  pull(tab, 2290.0, 2990.0)
  tab.pointer_up()
  expect chain(tab).starts_with("780 2210")
  expect tab.texts(css(".lintel-label")) == ["NO SIZE: ask your engineer", "90 × 45 MGP10"]
}

test "a drag is dropped when another tab changes the job" {
  (tab, other) = (open_tab("/"), open_tab("/"))
  pull(tab, 4200.0, 4500.0)
  other.click("Door D1")
  other.press("delete")
  point(tab, 4600.0, 1500.0)
  tab.pointer_up()
  expect chain(tab) == "780 1510 3710 6000 2700"
}

test "the keys nudge and remove the fixture that has the focus" {
  tab = open_tab("/")
  tab.press_in("Window W1", "right")
  tab.press("shift+left")
  expect chain(tab).starts_with("690 1510")
  tab.press("delete")
  expect chain(tab) == "3840 890 1270 6000 2700"
  tab.press("ctrl+z")
  expect chain(tab).starts_with("690 1510")
}

test "a finger drags a window when the wall isn't zoomed" {
  tab = open_touch_tab()
  tab.finger_down(css("#board"), 1500.0, -1500.0)
  tab.finger_move(css("#board"), 1800.0, -1500.0)
  tab.finger_up()
  expect chain(tab) == "1080 1510 1250 890 1270 6000 2700"
}

test "a finger moves each handle and knob just as the mouse does" {
  set_time_limit(2m)
  tab = open_touch_tab()

  // These are the window and its four knobs, the door and an adjoining wall.
  for (x, y) in [
    (1200.0, 1800.0), (780.0, 1500.0), (2290.0, 1500.0), (1535.0, 2100.0), (1535.0, 900.0),
    (4200.0, 1000.0), (3235.0, 1000.0),
  ] {
    tab.click("Select W1")
    point(tab, x, y)
    tab.pointer_down()
    point(tab, x - 300.0, y - 300.0)
    tab.pointer_up()
    by_mouse = rows(tab)
    tab.click("Undo")

    tab.click("Select W1")
    tab.finger_down(css("#board"), x, -y)
    tab.finger_move(css("#board"), x - 300.0, 300.0 - y)
    tab.finger_up()
    expect (x, y, rows(tab)) == (x, y, by_mouse)
    tab.click("Undo")
  }
}

test "a finger drags a door, and it stays under the finger when the wall is zoomed" {
  tab = open_touch_tab()
  tab.click("Zoom in")
  wait(1s)
  tab.finger_down(css("#board"), 4000.0, -1200.0)
  tab.finger_move(css("#board"), 4100.0, -1200.0)
  tab.finger_move(css("#board"), 4300.0, -1200.0)
  tab.finger_up()
  tab.reload()
  expect chain(tab) == "780 1510 1850 890 970 6000 2700"
}

test "a window that's dragged up goes up" {
  tab = open_tab("/")
  pull(tab, 1500.0, 1500.0)
  point(tab, 1500.0, 1700.0)
  tab.pointer_up()
  expect tab.value("Head height") == "2300" and tab.value("Opening height") == "1200"
}

test "Undo can't erase what another tab has done" {
  (tab, other) = (open_tab("/"), open_tab("/"))
  tab.press_in("Window W1", "right")
  expect not tab.is_disabled("Undo")
  other.press_in("Door D1", "right")
  expect chain(tab) == "790 1510 1550 890 1260 6000 2700" and tab.is_disabled("Undo")
}

test "a width that's typed is kept when a finger touches the next door" {
  tab = open_touch_tab()
  tab.tap("Select W1")
  tab.type("Opening width", "1000")
  tab.finger_down(css("#board"), 4200.0, -1500.0)
  tab.finger_up()
  expect chain(tab) == "780 1000 2060 890 1270 6000 2700" and tab.value("Opening width") == "890"
}

// Types in a field with W1 selected, then touches the wall at `x` and slides the finger along. It
// returns the dimensions and the cutting list that this gives, and then undoes it.
fn touch_after_typing(
  tab: BrowserTab,
  field: Str,
  presses_enter: Bool,
  x: F64,
  slide: F64,
) -> Text {
  tab.click("Select W1")
  tab.type(field, "1000")
  if presses_enter { tab.press("enter") }
  tab.finger_down(css("#board"), x, -1800.0)
  tab.finger_move(css("#board"), x + slide, -1800.0)
  tab.finger_up()
  wait(1s)  // A second touch any sooner would be a double tap, and would zoom in.
  outcome = "{chain(tab)} {rows(tab).join(" ")}"
  while not tab.is_disabled("Undo") { tab.click("Undo") }

  outcome
}

test "wherever a finger lands or drags, it's as if Enter had been pressed first" {
  set_time_limit(3m)
  tab = open_touch_tab()
  for field in ["From left end", "Opening height", "Stud spacing"] {
    // The finger drags W1 itself and a door, and touches an adjoining wall and the bare frame.
    for (x, slide) in [(1200.0, 200.0), (4200.0, 200.0), (3235.0, 0.0), (5600.0, 0.0)] {
      entered = touch_after_typing(tab, field, true, x, slide)
      expect (field, x, touch_after_typing(tab, field, false, x, slide)) == (field, x, entered)
    }
  }
}
