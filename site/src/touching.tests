// What fingers do on the drawing: drags, taps that slip, and pinches.
import test_tabs { BrowserTab, css, wait }
import ./steps { chain, is_untouched, open_phone, open_touch_screen, point, rows }

with test_tabs

// Places on the example's first wall, in millimetres along and up.
const on_window = (1200.0, 1500.0)
const on_right_dot = (2290.0, 1500.0)
const on_door = (4200.0, 1500.0)
const on_studs = (2800.0, 1500.0)

// Each kind of thing that can be dragged while W1 is selected, with the fixture that it's part of.
const grips: List<((F64, F64), Text)> = [
  (on_window, "Window W1"),
  ((780.0, 1500.0), "Window W1"),
  (on_right_dot, "Window W1"),
  ((1535.0, 2100.0), "Window W1"),
  ((1535.0, 900.0), "Window W1"),
  (on_door, "Door D1"),
  ((3235.0, 1000.0), "Adjoining wall A2"),
]

// A finger that's down, and where it landed on the page, in pixels.
data Finger { number: Int, x: F64, y: F64 }

fn land(tab: BrowserTab, place: (F64, F64), number: Int = 1) -> Finger {
  (plate, body) = (tab.bounding_box(css("#board .bottom_plate")), tab.bounding_box(css("body")))
  scale = plate.width / 6000.0
  x = plate.x + place.0 * scale - body.x
  y = plate.y + plate.height - place.1 * scale - body.y
  tab.finger_down(css("body"), x, y, finger: number)
  Finger { number, x, y }
}

// Slides the finger until it's this many pixels right of and down from where it landed.
fn slide(tab: BrowserTab, finger: Finger, right: F64, down: F64) {
  tab.finger_move(css("body"), finger.x + right, finger.y + down, finger: finger.number)
}

fn touch(tab: BrowserTab, place: (F64, F64), right: F64, down: F64) {
  slide(tab, land(tab, place), right, down)
  tab.finger_up()
  wait(1s)  // A second touch any sooner would be a double tap.
}

test "a finger drags a window when the wall isn't zoomed" {
  tab = open_touch_screen()
  tab.finger_down(css("#board"), 1500.0, -1500.0)
  tab.finger_move(css("#board"), 1800.0, -1500.0)
  tab.finger_up()
  expect chain(tab) == "1080 1510 1250 890 1270 6000 2700"
}

test "a finger moves each handle and knob just as the mouse does" {
  set_time_limit(2m)
  tab = open_touch_screen()
  for (place, _) in grips {
    (x, y) = place
    tab.click("Select W1")
    point(tab, x, y)
    tab.pointer_down()
    point(tab, x - 300.0, y - 300.0)
    tab.pointer_up()
    by_mouse = rows(tab)
    tab.click("Undo")

    tab.click("Select W1")
    tab.finger_down(css("#board"), x, -y)
    tab.finger_move(css("#board"), x - 300.0, 300.0 - y)
    tab.finger_up()
    expect (x, y, rows(tab)) == (x, y, by_mouse)
    tab.click("Undo")
  }
}

test "a finger drags a door, and it stays under the finger when the wall is zoomed" {
  tab = open_touch_screen()
  tab.click("Zoom in")
  wait(1s)
  tab.finger_down(css("#board"), 4000.0, -1200.0)
  tab.finger_move(css("#board"), 4100.0, -1200.0)
  tab.finger_move(css("#board"), 4300.0, -1200.0)
  tab.finger_up()
  tab.reload()
  expect chain(tab) == "780 1510 1850 890 970 6000 2700"
}

test "a width that's typed is kept when a finger touches the next door" {
  tab = open_touch_screen()
  tab.tap("Select W1")
  tab.type("Opening width", "1000")
  tab.finger_down(css("#board"), 4200.0, -1500.0)
  tab.finger_up()
  expect chain(tab) == "780 1000 2060 890 1270 6000 2700" and tab.value("Opening width") == "890"
}

// Types in a field with W1 selected, then touches the wall at `x` and slides the finger along. It
// returns the dimensions and the cutting list that this gives, and then undoes it.
fn touch_after_typing(
  tab: BrowserTab,
  field: Str,
  presses_enter: Bool,
  x: F64,
  slide: F64,
) -> Text {
  tab.click("Select W1")
  tab.type(field, "1000")
  if presses_enter { tab.press("enter") }
  tab.finger_down(css("#board"), x, -1800.0)
  tab.finger_move(css("#board"), x + slide, -1800.0)
  tab.finger_up()
  wait(1s)  // A second touch any sooner would be a double tap, and would zoom in.
  outcome = "{chain(tab)} {rows(tab).join(" ")}"
  while not tab.is_disabled("Undo") { tab.click("Undo") }

  outcome
}

test "wherever a finger lands or drags, it's as if Enter had been pressed first" {
  set_time_limit(3m)
  tab = open_touch_screen()
  for field in ["From left end", "Opening height", "Stud spacing"] {
    // The finger drags W1 itself and a door, and touches an adjoining wall and the bare frame.
    for (x, slide) in [(1200.0, 200.0), (4200.0, 200.0), (3235.0, 0.0), (5600.0, 0.0)] {
      entered = touch_after_typing(tab, field, true, x, slide)
      expect (field, x, touch_after_typing(tab, field, false, x, slide)) == (field, x, entered)
    }
  }
}

test "a tap that slips only selects a window, and a longer slide drags it" {
  set_time_limit(2m)
  tab = open_phone()
  for (right, down) in [(2.0, 2.0), (7.0, 7.0), (10.0, 0.0)] {
    touch(tab, on_window, right, down)
    expect tab.value("From left end") == "780" and tab.value("Head height") == "2100"
    expect tab.name_of(css(".handle.selected")) == "Window W1" and is_untouched(tab)
  }

  touch(tab, on_right_dot, 6.0, 0.0)
  expect tab.value("Opening width") == "1510" and is_untouched(tab)

  touch(tab, on_window, 20.0, 0.0)
  expect tab.value("From left end") == "1140"
  tab.click("Undo")
  expect is_untouched(tab)
}

// These go all the way round, 10 pixels from the middle.
const ring: List<(F64, F64)> = [
  (10.0, 0.0), (8.0, 6.0), (6.0, 8.0), (0.0, 10.0), (-6.0, 8.0), (-8.0, 6.0), (-10.0, 0.0),
  (-8.0, -6.0), (-6.0, -8.0), (0.0, -10.0), (6.0, -8.0), (8.0, -6.0),
]

test "whatever a finger lands on, it only selects until it's been more than 10 pixels away" {
  set_time_limit(3m)
  tab = open_phone()
  for (place, fixture) in grips {
    touch(tab, on_window, 0.0, 0.0)
    tapping = land(tab, place)
    for (right, down) in ring { slide(tab, tapping, right, down) }

    tab.finger_up()
    wait(1s)
    expect (place, is_untouched(tab)) == (place, true)
    expect tab.name_of(css(".handle.selected")) == fixture

    // Once it has been further than that, it's a drag even if it comes most of the way back.
    touch(tab, on_window, 0.0, 0.0)
    dragging = land(tab, place)
    slide(tab, dragging, -7.5, 7.5)
    slide(tab, dragging, -3.0, 3.0)
    tab.finger_up()
    wait(1s)
    expect (place, tab.is_disabled("Undo")) == (place, false)
    tab.click("Undo")
  }
}

fn drawn_width(tab: BrowserTab) -> F64 { tab.bounding_box(css("#board")).width }

// Moves two fingers straight apart by 30 pixels each, and gives how many times as far apart that
// leaves them.
fn spread(tab: BrowserTab, first: Finger, second: Finger) -> F64 {
  (across, down) = (second.x - first.x, second.y - first.y)
  apart = across.hypot(down)
  slide(tab, first, -30.0 * across / apart, -30.0 * down / apart)
  slide(tab, second, 30.0 * across / apart, 30.0 * down / apart)
  (apart + 60.0) / apart
}

test "a pinch on a window or a door zooms, and moves neither" {
  (first, second) = each((on_window, (1900.0, 1500.0)), (on_studs, on_door), (on_door, on_studs))
  tab = open_phone()
  before = drawn_width(tab)
  _ = spread(tab, land(tab, first), land(tab, second, number: 2))
  tab.finger_up()
  tab.finger_up(finger: 2)
  expect is_untouched(tab) and drawn_width(tab) > before * 1.2
}

test "a second finger abandons a drag, and the first can't take it up again" {
  tab = open_phone()
  first = land(tab, on_window)
  slide(tab, first, 20.0, 0.0)
  expect chain(tab).starts_with("1140 1510")
  _ = land(tab, (5600.0, 1500.0), number: 2)
  expect is_untouched(tab)
  tab.finger_up(finger: 2)
  slide(tab, first, 40.0, 0.0)
  tab.finger_up()
  expect is_untouched(tab)
}

// The drawing grows just as the gap between the fingers did, and the job is as it was.
fn expect_zoom_alone(tab: BrowserTab, first: Finger, second: Finger) {
  before = drawn_width(tab)
  wanted = spread(tab, first, second)
  expect is_untouched(tab)
  tab.finger_up(finger: first.number)
  tab.finger_up(finger: second.number)
  wait(1s)
  expect is_untouched(tab) and (drawn_width(tab) / before - wanted).abs() < 0.02
}

test "two fingers zoom and change nothing, whatever each lands on" {
  set_time_limit(3m)
  places = [on_window, (1535.0, 2100.0), (3235.0, 600.0), (4200.0, 1800.0), (4200.0, 2500.0)]
  first = places[each(0..5)]
  tab = open_phone()
  for second in places.filter(it => it != first) {
    touch(tab, on_window, 0.0, 0.0)
    expect_zoom_alone(tab, land(tab, first), land(tab, second, number: 2))
    tab.press_in("Elevation", "0")
    wait(1s)
  }
}

test "a drag that turns into a pinch zooms from where the finger has got to" {
  set_time_limit(2m)
  tab = open_phone()
  for (place, _) in grips {
    touch(tab, on_window, 0.0, 0.0)
    first = land(tab, place)
    slide(tab, first, -15.0, 15.0)
    expect_zoom_alone(
      tab,
      Finger { ..first, x: first.x - 15.0, y: first.y + 15.0 },
      land(tab, (5600.0, 1500.0), number: 2),
    )
    tab.press_in("Elevation", "0")
    wait(1s)
  }
}

test "nothing moves until every finger has lifted, even if one has missed the drawing" {
  set_time_limit(2m)
  off_drawing = (3000.0, -2600.0)
  (first, second) = each(
    (on_window, on_door),
    (on_studs, on_window),
    (on_window, off_drawing),
    (off_drawing, on_window),
  )
  lifted = each(0, 1)
  tab = open_phone()
  fingers = [land(tab, first), land(tab, second, number: 2)]
  tab.finger_up(finger: fingers[lifted].number)
  third = land(tab, (4500.0, 600.0), number: 3)
  for finger in [fingers[1 - lifted], third] { slide(tab, finger, 20.0, 0.0) }

  for finger in [fingers[1 - lifted], third] { tab.finger_up(finger: finger.number) }

  expect is_untouched(tab)
  wait(1s)
  touch(tab, (3235.0, 1000.0), -20.0, 0.0)
  expect not tab.is_disabled("Undo")
}

test "when the wall is zoomed, a finger's drag doesn't pan it, and two quick taps don't zoom it" {
  tab = open_phone()
  tab.click("Zoom in")
  wait(1s)
  before = tab.bounding_box(css("#board"))
  for _ in 0..2 {
    _ = land(tab, on_door)
    tab.finger_up()
  }

  touch(tab, on_door, 20.0, 0.0)
  expect not tab.is_disabled("Undo") and tab.bounding_box(css("#board")) == before
}

test "a drag that's interrupted is put back, and the next finger drags as usual" {
  tab = open_phone()
  slide(tab, land(tab, on_window), 20.0, 0.0)
  expect chain(tab).starts_with("1140 1510")
  tab.cancel_touch()
  expect is_untouched(tab)
  wait(1s)
  touch(tab, on_window, 20.0, 0.0)
  expect tab.value("From left end") == "1140"
}

test "a finger whose drag was abandoned by Escape can still begin a pinch" {
  tab = open_phone()
  first = land(tab, on_right_dot)
  tab.press("escape")
  expect_zoom_alone(tab, first, land(tab, on_door, number: 2))
}

test "the mouse takes over from a finger, which then drops nothing" {
  tab = open_phone()
  slide(tab, land(tab, on_window), 20.0, 0.0)
  point(tab, 4200.0, 1500.0)
  tab.pointer_down()
  point(tab, 4500.0, 1500.0)
  tab.finger_up()
  expect tab.is_disabled("Undo")
  tab.pointer_up()
  expect chain(tab) == "780 1510 1850 890 970 6000 2700"
}
