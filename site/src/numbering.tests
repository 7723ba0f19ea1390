// Lintel sizes and item numbers, as they're laid out in the browser.
import test_tabs { BoundingBox, BrowserTab, css, open_tab }
import ./steps { enter, is_within, rows }

with test_tabs

const sheet = ".site-sheet:nth-of-type(1)"

// The browser rounds a line of text's box up to whole pixels, so half of one is let off.
fn collide(a: BoundingBox, b: BoundingBox) -> Bool {
  a.overlaps(BoundingBox {
    x: b.x + 0.5,
    y: b.y + 0.5,
    width: b.width - 1.0,
    height: b.height - 1.0,
  })
}

fn boxes(tab: BrowserTab, selector: Str) -> List<BoundingBox> {
  if tab.count(css(selector)) == 0 { [] } else { tab.bounding_boxes(css(selector)) }
}

// The shapes of a drawing that are painted after the first of `lower`, and so could cover those.
fn painted_over(tab: BrowserTab, drawing: Str, lower: Str) -> List<BoundingBox> {
  later = "{drawing} :is({lower}, :has({lower})) ~ *"
  boxes(tab, ":is({later}, {later} *):not(g, title, {lower}, {lower} *)")
}

fn expect_sizes_whole(tab: BrowserTab, drawing: Str) {
  paper = tab.bounding_box(css(drawing))
  sizes = boxes(tab, "{drawing} .lintel-label")
  over = painted_over(tab, drawing, ".lintel-label")
  for index, size in sizes {
    expect is_within(size, paper)
    expect (over + sizes[index + 1..]).filter(it => collide(it, size)) == []
  }
}

// The items of a list that have no number on the drawing that's whole and clear of everything.
fn unreadable(tab: BrowserTab, drawing: Str, item_count: Int) -> List<Int> {
  paper = tab.bounding_box(css(drawing))
  (numbers, discs) = (tab.texts(css("{drawing} .tag")), boxes(tab, "{drawing} .tag circle"))
  over = painted_over(tab, drawing, ".tag")
  var read = Set<Text>()
  for index, digits in boxes(tab, "{drawing} .tag text") {
    is_covered = (over + discs[index + 1..]).any(it => collide(it, digits))
    if is_within(digits, paper) and not is_covered { read.add(numbers[index]) }
  }

  List.filled_by(item_count, index => Int(index) + 1).filter(item => not read.has("{item}"))
}

test "a long wall's lintel sizes are whole and its numbers can be read, on the page and on paper" {
  set_time_limit(2m)
  tab = open_tab("/")
  enter(tab, "Length", each("12000", "15000"))
  tab.click("Item numbers")
  tab.click("Select W1")
  enter(tab, "Opening width", "910")
  item_count = rows(tab).size
  for drawing in ["#board", "{sheet} > svg"] {
    if drawing != "#board" {
      tab.click("Print site sheets")
      tab.set_printing(true)
    }

    expect tab.texts(css("{drawing} .lintel-label")) == ["140 × 45 MGP10", "90 × 45 MGP10"]
    expect_sizes_whole(tab, drawing)
    expect unreadable(tab, drawing, item_count) == []
  }
}
