// Steps and questions that the page's tests share.
import json
import test_tabs { BoundingBox, BrowserTab, css, open_blank_tab }
import ./rules/job { Job }
import ./rules/lintels { Lintel }

// A test can't fill `:unsent` before the page loads, so the job comes in as an earlier version's.
pub fn open_job(job: Job) -> BrowserTab {
  tab = open_blank_tab()
  tab.store(:local, "job", json.encode(job))
  tab.visit("/")
  tab
}

pub fn open_touch_screen(width: Int = 1280) -> BrowserTab {
  tab = open_blank_tab()
  tab.add_touch_screen()
  tab.resize(width, 800)
  tab.visit("/")
  tab
}

pub fn open_phone() -> BrowserTab { open_touch_screen(width: 390) }

// Points the mouse at a place on the wall, in millimetres along and up.
pub fn point(tab: BrowserTab, x: F64, y: F64) { tab.point_at(css("#board"), x, -y) }

// It allows for the browser's rounding.
pub fn is_within(inner: BoundingBox, outer: BoundingBox) -> Bool {
  outer.x - 1.0 <= inner.x
    and inner.x + inner.width <= outer.x + outer.width + 1.0
    and outer.y - 1.0 <= inner.y
    and inner.y + inner.height <= outer.y + outer.height + 1.0
}

pub fn enter(tab: BrowserTab, field: Str, text: Str) {
  tab.type(field, text)
  tab.press("enter")
}

// Chooses an item of the Job menu.
pub fn pick(tab: BrowserTab, item: Str) {
  tab.click("Job")
  tab.click(item)
}

// `kind` is "window" or "door". The new one is left selected.
pub fn add_opening(tab: BrowserTab, kind: Str, left: Int, width: Int) {
  tab.click("Add {kind}")
  enter(tab, "Opening width", "{width}")
  enter(tab, "From left end", "{left}")
}

// Adds Wall 1, whose wide window leaves a gap of 10 over its lintel, and so has a flat packer.
pub fn add_low_wall(tab: BrowserTab) {
  tab.click("Add wall")
  add_opening(tab, "window", left: 750, width: 2100)
  enter(tab, "Frame height", "2440")
  enter(tab, "Head height", "2100")
  enter(tab, "Opening height", "1200")
}

// The Lintel table tab has to be open.
pub fn add_lintel_row(tab: BrowserTab, row: Lintel) {
  tab.type("Span", "{row.span}")
  tab.type("Lintel depth", "{row.depth}")
  tab.type("Lintel thickness", "{row.thickness}")
  tab.type("Lintel grade", row.grade)
  tab.type("Jambs", "{row.jambs}")
  tab.click("Add row")
}

pub const other_face = "Other face is different"

pub fn enter_other_face(tab: BrowserTab, width: Str, start: Str) {
  tab.click(other_face)
  enter(tab, "Other sheets start at", start)
  enter(tab, "Other sheet width", width)
}

// The other face's sheet width and start, or none if it's turned off.
pub fn other_sheets(tab: BrowserTab) -> Text? {
  is_on = tab.is_checked(other_face)
  expect tab.is_visible("Other sheet width") == is_on
  expect tab.is_visible("Other sheets start at") == is_on
  if not is_on { return none }
  "{tab.value("Other sheet width")} from {tab.value("Other sheets start at")}"
}

pub fn join_at(x: Int, faces: Str) -> Text { ".join-{faces}[x1=\"{x}\"][x2=\"{x}\"]" }

// The drawing's dimensions: the distances between openings, then the wall's length and height.
pub fn chain(tab: BrowserTab) -> Text { tab.texts(css("#board .dimension text")).join(" ") }

// Whether the example's first wall is drawn as it starts, with nothing to undo.
pub fn is_untouched(tab: BrowserTab) -> Bool {
  chain(tab) == "780 1510 1550 890 1270 6000 2700" and tab.is_disabled("Undo")
}

// The figure under the drawing that has this label.
pub fn figure(tab: BrowserTab, label: Str) -> Text {
  at = tab.texts(css(".figures dt")).find_where(it => it == label)
    else panic("there's no such figure")
  tab.texts(css(".figures dd"))[at]
}

// A selector for the site sheet that has this title. The printout has to be open.
pub fn sheet(tab: BrowserTab, title: Str) -> Text {
  titles = tab.texts(css(".site-sheet h2"))
  at = titles.find_where(it => it == title) else panic("there's no such sheet")
  ".site-sheet:nth-of-type({at + 1})"
}

pub fn numbers_in(line: Text) -> List<Int> {
  line.replace(",", "").replace(".", "").words().list().filter_map(word => word.to_int())
}

// Each row of the cutting lists that `selector` finds, with a bar between its cells.
pub fn rows(tab: BrowserTab, selector: Str = ".lists") -> List<Text> {
  cells = tab.texts(css("{selector} .cutting tbody tr > *"))
  List.filled_by(cells.size / 5, row => cells[5 * row..5 * row + 5].join("|"))
}

// A part's lines in the cutting list, each as its size, its length and its quantity.
pub fn listed(tab: BrowserTab, part: Str) -> List<Text> {
  rows(tab).filter_map(row => row.cut_text("|{part}|").1.map(rest => Text(rest)))
}

// Each row of the timber order that `selector` finds, as its size, its sticks and its metres.
pub fn to_buy(tab: BrowserTab, selector: Str = ".lists") -> List<Text> {
  tab.texts(css("{selector} .order tbody tr > *")).chunks(3).map(cells => cells.join("|"))
}

pub fn left_out(tab: BrowserTab, selector: Str = ".lists") -> List<Text> {
  tab.texts(css("{selector} .left-out.flagged li"))
}

pub const example_order: List<Text> = [
  "90 × 45 MGP10|12 of 6000 1 of 2400|74.4 m",
  "70 × 35 MGP10|5 of 6000 1 of 4800|34.8 m",
  "190 × 45 MGP10|1 of 3600|3.6 m",
  "90 × 35 MGP10|1 of 2400|2.4 m",
]

// Each row of the saw plan that `selector` finds, as its size, its count and offcut, and its
// pieces.
pub fn saw_plan(tab: BrowserTab, selector: Str = ".lists") -> List<Text> {
  var found = List<Text>()
  for at, size in tab.texts(css("{selector} .saw-plan h4")) {
    section = "{selector} .saw-plan section:nth-of-type({at + 1})"
    for row, heading in tab.texts(css("{section} .stick > p > :is(b, span)")).chunks(2).list() {
      pieces = tab.texts(css("{section} .stick:nth-of-type({row + 1}) li"))
      found.push("{size}|{heading.join(", ")}|{pieces.join(", ")}")
    }
  }

  found
}
