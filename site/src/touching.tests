// Unsteady and two-fingered touches on a phone, which mustn't change the job.
import test_tabs { BrowserTab, css, open_blank_tab, wait }
import ./steps { chain }

with test_tabs

const untouched = "780 1510 1550 890 1270 6000 2700"

// Places on the example's first wall, in millimetres along and up.
const on_window = (1200.0, 1500.0)
const on_right_dot = (2290.0, 1500.0)

// A finger that's down, and where it landed on the page, in pixels.
data Finger { number: Int, x: F64, y: F64 }

fn open_phone() -> BrowserTab {
  tab = open_blank_tab()
  tab.add_touch_screen()
  tab.resize(390, 800)
  tab.visit("/")
  tab
}

fn land(tab: BrowserTab, place: (F64, F64), number: Int = 1) -> Finger {
  (plate, body) = (tab.bounding_box(css("#board .bottom_plate")), tab.bounding_box(css("body")))
  scale = plate.width / 6000.0
  x = plate.x + place.0 * scale - body.x
  y = plate.y + plate.height - place.1 * scale - body.y
  tab.finger_down(css("body"), x, y, finger: number)
  Finger { number, x, y }
}

// Slides the finger until it's this many pixels right of and down from where it landed.
fn slide(tab: BrowserTab, finger: Finger, right: F64, down: F64) {
  tab.finger_move(css("body"), finger.x + right, finger.y + down, finger: finger.number)
}

fn touch(tab: BrowserTab, place: (F64, F64), right: F64, down: F64) {
  slide(tab, land(tab, place), right, down)
  tab.finger_up()
  wait(1s)  // A second touch any sooner would be a double tap.
}

fn is_untouched(tab: BrowserTab) -> Bool { chain(tab) == untouched and tab.is_disabled("Undo") }

test "a tap that slips only selects a window, and a longer slide drags it" {
  set_time_limit(2m)
  tab = open_phone()
  for (right, down) in [(2.0, 2.0), (7.0, 7.0), (10.0, 0.0)] {
    touch(tab, on_window, right, down)
    expect tab.value("From left end") == "780" and tab.value("Head height") == "2100"
    expect tab.name_of(css(".handle.selected")) == "Window W1" and is_untouched(tab)
  }

  touch(tab, on_right_dot, 6.0, 0.0)
  expect tab.value("Opening width") == "1510" and is_untouched(tab)

  touch(tab, on_window, 20.0, 0.0)
  expect tab.value("From left end") == "1140"
  tab.click("Undo")
  expect is_untouched(tab)
}
