// Moving and stretching fixtures by mouse and keys. Fingers are in touching.tests.
import test_tabs { BrowserTab, css, open_tab }
import ./steps { chain, is_untouched, open_phone, point }

with test_tabs

fn pull(tab: BrowserTab, from: F64, to: F64) {
  point(tab, from, 1500.0)
  tab.pointer_down()
  point(tab, to, 1500.0)
}

test "the frame is rebuilt during a drag, which is saved as one step" {
  tab = open_tab("/")
  pull(tab, 1500.0, 1600.0)
  point(tab, 1800.0, 1530.0)
  expect chain(tab) == "1080 1510 1250 890 1270 6000 2700"
  expect tab.count(css(`.lintel[x="990"][y="-2290"]`)) == 1
  tab.pointer_up()
  tab.click("Undo")
  expect is_untouched(tab)
  tab.click("Redo")
  tab.reload()
  expect chain(tab).starts_with("1080 1510")
}

test "Escape puts a dragged window back, and a click doesn't move it" {
  tab = open_tab("/")
  pull(tab, 1500.0, 1800.0)
  tab.press("escape")
  point(tab, 1900.0, 1500.0)
  tab.pointer_up()
  pull(tab, 1500.0, 1510.0)
  tab.pointer_up()
  expect is_untouched(tab)
  expect tab.count(css(".knob")) == 4
}

test "a mouse drags once it has gone 4 pixels" {
  tab = open_phone()
  pull(tab, 1200.0, 1300.0)
  tab.pointer_up()
  expect tab.value("From left end") == "880"
}

test "a window that's stretched past the table loses its lintel's size" {
  tab = open_tab("/")
  tab.click("Window W1")
  pull(tab, 2290.0, 2990.0)
  tab.pointer_up()
  expect chain(tab).starts_with("780 2210")
  expect tab.texts(css(".lintel-label")) == ["NO SIZE: ask your engineer", "90 × 45 MGP10"]
}

test "a drag is dropped when another tab changes the job" {
  (tab, other) = (open_tab("/"), open_tab("/"))
  pull(tab, 4200.0, 4500.0)
  other.click("Door D1")
  other.press("delete")
  point(tab, 4600.0, 1500.0)
  tab.pointer_up()
  expect chain(tab) == "780 1510 3710 6000 2700"
}

test "the keys nudge and remove the fixture that has the focus" {
  tab = open_tab("/")
  tab.press_in("Window W1", "right")
  tab.press("shift+left")
  expect chain(tab).starts_with("690 1510")
  tab.press("delete")
  expect chain(tab) == "3840 890 1270 6000 2700"
  tab.press("ctrl+z")
  expect chain(tab).starts_with("690 1510")
}

test "a window that's dragged up goes up" {
  tab = open_tab("/")
  pull(tab, 1500.0, 1500.0)
  point(tab, 1500.0, 1700.0)
  tab.pointer_up()
  expect tab.value("Head height") == "2300" and tab.value("Opening height") == "1200"
}
