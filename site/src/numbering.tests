// Lintel sizes and item numbers, as they're laid out in the browser.
import test_tabs { BoundingBox, BrowserTab, css, open_tab }
import ./rules/cutting { cutting_list }
import ./rules/frame { Frame }
import ./rules/helpers { crowded_wall, door, junction, two_lintels, wall_with, window }
import ./rules/job { Job }
import ./rules/lintels { Lintel }
import ./rules/sketches { Sketch }
import ./rules/wall { Fixture, Wall }
import ./steps { enter, is_within, numbers_in, open_job, point, rows, sheet }

with test_tabs

// The browser rounds a line of text's box up to whole pixels, so half of one is let off.
fn collide(a: BoundingBox, b: BoundingBox) -> Bool {
  a.overlaps(BoundingBox {
    x: b.x + 0.5,
    y: b.y + 0.5,
    width: b.width - 1.0,
    height: b.height - 1.0,
  })
}

fn boxes(tab: BrowserTab, selector: Str) -> List<BoundingBox> {
  if tab.count(css(selector)) == 0 { [] } else { tab.bounding_boxes(css(selector)) }
}

// The shapes of a drawing that are painted after the first of `lower`, and so could cover those.
fn painted_over(tab: BrowserTab, drawing: Str, lower: Str) -> List<BoundingBox> {
  later = "{drawing} :is({lower}, :has({lower})) ~ *"
  boxes(tab, ":is({later}, {later} *):not(g, title, {lower}, {lower} *)")
}

fn expect_sizes_whole(tab: BrowserTab, drawing: Str) {
  paper = tab.bounding_box(css(drawing))
  sizes = boxes(tab, "{drawing} .lintel-label")
  over = painted_over(tab, drawing, ".lintel-label")
  for index, size in sizes {
    expect is_within(size, paper)
    expect (over + sizes[index + 1..]).filter(it => collide(it, size)) == []
  }
}

// The items of a list that have no number on the drawing that's whole and clear of everything.
fn unreadable(tab: BrowserTab, drawing: Str, item_count: Int) -> List<Int> {
  paper = tab.bounding_box(css(drawing))
  (numbers, discs) = (tab.texts(css("{drawing} .tag")), boxes(tab, "{drawing} .tag circle"))
  over = painted_over(tab, drawing, ".tag")
  var read = Set<Text>()
  for index, digits in boxes(tab, "{drawing} .tag text") {
    is_covered = (over + discs[index + 1..]).any(it => collide(it, digits))
    if is_within(digits, paper) and not is_covered { read.add(numbers[index]) }
  }

  List.filled_by(item_count, index => Int(index) + 1).filter(item => not read.has("{item}"))
}

// Puts the site sheets on paper, and gives the one that has this wall's drawing.
fn print_sheet(tab: BrowserTab, wall: Str) -> Text {
  tab.click("Print site sheets")
  tab.set_printing(true)
  sheet(tab, "{wall}: cutting list")
}

test "a long wall's lintel sizes are whole and its numbers can be read, on the page and on paper" {
  set_time_limit(2m)
  tab = open_tab("/")
  enter(tab, "Length", each("12000", "15000"))
  tab.click("Item numbers")
  tab.click("Select W1")
  enter(tab, "Opening width", "910")
  item_count = rows(tab).size
  for is_printed in [false, true] {
    drawing = if is_printed { "{print_sheet(tab, "North")} > svg" } else { "#board" }
    expect tab.texts(css("{drawing} .lintel-label")) == ["140 × 45 MGP10", "90 × 45 MGP10"]
    expect_sizes_whole(tab, drawing)
    expect unreadable(tab, drawing, item_count) == []
  }
}

// The items that the note under a drawing says couldn't be shown.
fn said_missing(tab: BrowserTab, within: Str) -> List<Int> {
  numbers_in(tab.texts(css("{within} .unshown")).join(""))
}

// On the page and on paper, each size is whole, and the numbers that can't be read are just those
// that are listed under the drawing. It returns those.
fn expect_legible(wall: Wall, lintels: [Lintel]) -> List<Int> {
  item_count = cutting_list(Frame(wall, lintels).timbers).size
  tab = open_job(Job { name: "Numbered", walls: [wall], lintels })
  tab.click("Item numbers")
  if wall.fixtures.first() is some(fixture) { tab.click("Select {fixture.name}") }
  missing = said_missing(tab, ".bench")
  expect_sizes_whole(tab, "#board")
  expect unreadable(tab, "#board", item_count) == missing

  printed = print_sheet(tab, wall.name)
  expect_sizes_whole(tab, "{printed} > svg")
  expect unreadable(tab, "{printed} > svg", item_count) == missing
  expect said_missing(tab, printed) == missing
  missing
}

test "on any wall, nothing covers a size, and each number can be read or is said to be missing" (
  sketch: Sketch,
) {
  set_time_limit(5m)
  _ = expect_legible(sketch.wall(), sketch.lintels())
}

test "a size isn't covered by its neighbour's, or by a fixture that has no room" {
  set_time_limit(2m)
  lintels = [
    Lintel { span: 600, depth: 190, thickness: 45, grade: "Hyspan LVL E13 H2-S", jambs: 1 },
  ]
  fixtures = [
    window(90, 600),
    window(825, 600, name: "W2"),
    door(1560, 700),
    Fixture { ..junction(2260), width: 50 },
    window(2305, 600, name: "W3"),
  ]

  expect expect_legible(wall_with(fixtures, length: each(6000, 12_000)), lintels) == []
}

test "a wall that's too crowded says which numbers it couldn't show" {
  set_time_limit(2m)
  expect expect_legible(crowded_wall(), two_lintels).size > 0
}

test "a dot can be pressed through the size that's over it" {
  tab = open_tab("/")
  enter(tab, "Length", "12000")
  tab.click("Item numbers")
  tab.click("Select W1")
  point(tab, 1535.0, 2170.0)
  tab.pointer_down()
  point(tab, 1535.0, 1970.0)
  tab.pointer_up()
  expect tab.value("Head height") == "1900" and tab.value("Opening height") == "1000"
}

test "the zoom buttons cover no size and no number, however wide the window is" {
  set_time_limit(2m)
  lintels = [Lintel { span: 900, depth: 90, thickness: 45, grade: "LVL", jambs: 1 }]
  high = Fixture { ..window(11_000, 900), shape: :window(2500, 600) }
  tab = open_job(Job { name: "Corner", walls: [wall_with([high], length: 12_000)], lintels })
  tab.click("Item numbers")
  for width in [390, 640, 800, 960, 1280, 1920] {
    tab.resize(width, 800)
    buttons = tab.bounding_box(css(".zoomable-buttons"))
    under = boxes(tab, "#board :is(.lintel-label, .tag text)").filter(it => collide(it, buttons))
    expect (width, under) == (width, [])
  }
}
