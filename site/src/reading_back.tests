// No claim says what a view draws, so these open large and awkward jobs, and read each wall's
// drawing, list, marks and warnings back against its frame.
import test_tabs { BrowserTab, css }
import ./rules/cutting { cutting_list }
import ./rules/frame { Frame }
import ./rules/helpers { joins_by_hand }
import ./rules/job { Job }
import ./rules/lintels { Lintel }
import ./rules/order { Order }
import ./rules/sketches { Sketch }
import ./rules/timber { Role, Timber }
import ./rules/wall { Fixture, Position, Sheets, Sizes, Wall }
import ./rules/warnings { warnings }
import ./steps {
  figure, is_within, join_at, left_out, numbers_in, open_job, saw_plan, sheet, to_buy,
}

with test_tabs

// A tab reads any run of white space as one space, and that includes Unicode's.
fn as_read(text: Str) -> Text {
  var plain = ""
  for char in text.chars {
    is_space = char is '\t'..='\r' | '\u{a0}' | '\u{1680}' | '\u{2000}'..='\u{200a}' | '\u{2028}'
      | '\u{2029}' | '\u{202f}' | '\u{205f}' | '\u{3000}' | '\u{feff}'
    plain.push_char(if is_space { ' ' } else { char })
  }

  plain.words().list().join(" ")
}

fn size_of(timber: Timber) -> Text {
  section = timber.section else return "NO SIZE"
  as_read("{section.depth} × {section.thickness} {section.grade}")
}

fn across(left: Int, right: Int) -> Text { "[x=\"{left}\"][width=\"{right - left}\"]" }

fn box(left: Int, right: Int, bottom: Int, top: Int) -> Text {
  "{across(left, right)}[y=\"{-top}\"][height=\"{top - bottom}\"]"
}

fn selector_for(timber: Timber) -> Text {
  ".{timber.role.name}{box(timber.left, timber.right, timber.bottom, timber.top)}"
}

// As many shapes are drawn as there are places, and each is in one of them.
fn expect_just(tab: BrowserTab, shapes: Str, places: [Text]) {
  expect tab.count(css(shapes)) == places.size
  if places.is_empty() { return }
  expect tab.count(css(places.map(place => "{shapes}{place}").join(", "))) == places.size
}

fn expect_drawn(tab: BrowserTab, within: Str, wall: Wall, frame: Frame) {
  expect_just(tab, "{within} .timber", frame.timbers.map(selector_for))
  lintels = frame.timbers.filter(it => it.role == :lintel)
  expect tab.count(css("{within} .timber.unsized")) == lintels.count(it => it.section is none)
  expect tab.texts(css("{within} .lintel-label")) == lintels.map(it => if it.section is none {
    "NO SIZE: ask your engineer"
  } else {
    size_of(it)
  })

  expect_just(
    tab,
    "{within} .hole",
    frame.openings.map(it => box(it.left, it.right, it.sill, it.head)),
  )
  expect_just(tab, "{within} .adjoining", frame.junctions.map(it => across(it.left, it.right())))
  expect_just(tab, "{within} .sheet-join", join_selectors(wall))
}

fn join_selectors(wall: Wall) -> List<Text> {
  (first, other) = joins_by_hand(wall)
  first.map(x => join_at(x, if other.has(x) { "shared" } else { "first" }))
    + other.filter(x => not first.has(x)).map(x => join_at(x, "other"))
}

// Written out piece by piece, the list is the timbers.
fn expect_listed(tab: BrowserTab, within: Str, timbers: [Timber]) {
  var listed = List<Text>()
  for cells in tab.texts(css("{within} .cutting tbody tr > *")).chunks(5) {
    quantity = cells[4].to_int() else panic("a quantity is a number")
    for _ in 0..quantity { listed.push(cells[1..4].join("|")) }
  }

  pieces = timbers.map(it => "{it.role.label}|{size_of(it)}|{it.length()}")
  expect listed.sorted() == pieces.sorted()
}

fn expect_marked(tab: BrowserTab, within: Str, wall: Wall, frame: Frame) {
  uprights = frame.timbers.filter(it => it.role.is_upright).sorted_by(it => it.left)
  for (plate, nailed) in [
    ("top", uprights.filter(it => it.top == wall.stud_top())),
    ("bottom", uprights.filter(it => it.bottom == wall.stud_bottom())),
  ] {
    expect tab.texts(css("{within} .plate-{plate} .figure")) == nailed.map(it => "{it.left}")
    expect tab.texts(css("{within} .plate-{plate} .letter")) == nailed.map(it => "{it.role.letter}")
    expect_just(
      tab,
      "{within} .plate-{plate} .mark rect",
      nailed.map(it => across(it.left, it.right)),
    )
  }

  (first, other) = joins_by_hand(wall)
  listed = tab.texts(css("{within} .joins")).map(numbers_in)
  expect listed == if wall.other_sheets is none { [first] } else { [first, other] }
}

// Each piece that's thinner than the wall has a note, which says how far short it is.
fn expect_packing_notes(tab: BrowserTab, within: Str, wall: Wall, frame: Frame) {
  var shortfalls = List<Text>()
  for timber in frame.timbers.filter(it => it.role != :lintel_packing) {
    section = timber.section else continue
    through = if timber.role == :lintel { section.thickness } else { section.depth }
    if through >= wall.sizes.depth { continue }
    hole = frame.openings.first_where(it => timber.left < it.left < timber.right)
    shortfalls.push(
      "{hole?.name else "No opening"}'s lintel is {wall.sizes.depth - through} thinner"
    )
  }

  notes = tab.texts(css("{within} .packing"))
  expect notes.map(note => Text(note.cut_text(" than the wall").0)) == shortfalls
}

fn expect_first_wall_shown(job: Job) {
  tab = open_job(job)
  wall = job.walls[0]
  frame = Frame(wall, job.lintels)
  expect_drawn(tab, "#board", wall, frame)
  expect_listed(tab, ".lists", frame.timbers)
  expect_packing_notes(tab, ".bench", wall, frame)
  joins = join_selectors(wall).size
  expect figure(tab, "Sheet joins on timber") == "{joins} of {joins}"
  expect tab.count(css(".handle")) == wall.fixtures.size
  expect tab.texts(css(".warnings p")) == warnings(wall, job.lintels).map(it => it.text())
  tab.click("Plate marks")
  expect_marked(tab, ".lists", wall, frame)
}

// Its long wall has every kind of timber and of warning, and ten fixtures that are out of order.
fn awkward_job() -> Job {
  lefts: List<Position> = [7000, 80, 4600, 2300, 5800, 3500]
  windows =
    lefts.map(left => Fixture { name: "W{left}", left, width: 700, shape: :window(2400, 900) })
  others = [
    Fixture { name: "Garage", left: 9000, width: 2600, shape: :door(2300) },
    Fixture { name: "Brick", left: 1300, width: 240, shape: :junction },
    Fixture { name: "Lost", left: 19_000, width: 900, shape: :door(2100) },
    Fixture { name: "Slider", left: 12_200, width: 1800, shape: :door(2700) },
  ]

  sizes = Sizes { depth: 70, stud: 35, plate: 45, grade: "F7", nogging_spacing: 1000 }
  long = Wall {
    name: "Long",
    length: 14_500,
    height: 3050,
    sizes,
    other_sheets: Sheets { width: 1350, start: 6000 },
    fixtures: windows + others,
  }

  var walls: List<Wall> = [long]
  for number in 1..=4 {
    walls.push(Wall {
      name: "Nib {number}",
      length: 300 * number,
      height: 2400,
      fixtures: [others[2]],
    })
  }

  lintels: List<Lintel> = [
    Lintel { span: 2000, depth: 240, thickness: 90, grade: "GL17", jambs: 3 },
    Lintel { span: 900, depth: 130, thickness: 63, grade: "LVL", jambs: 1 },
  ]

  Job { name: "Awkward", walls, lintels }
}

test "an awkward wall is shown just as it's framed" {
  job = awkward_job()
  timbers = Frame(job.walls[0], job.lintels).timbers
  expect Role.all.all(role => timbers.any(it => it.role == role))
  expect warnings(job.walls[0], job.lintels).map(it => copy it.name) == ["Garage", "Lost", "Slider"]
  expect_first_wall_shown(job)
}

test "each of its timbers is drawn once, and says what it is" {
  job = awkward_job()
  tab = open_job(job)
  for it in Frame(job.walls[0], job.lintels).timbers {
    expect tab.name_of(css(selector_for(it)))
      == "{it.role.label}, {size_of(it)}, {it.length()} long"
  }
}

test "a generated wall is shown just as it's framed" (sketch: Sketch) {
  set_time_limit(5m)
  expect_first_wall_shown(Job { name: "Sketch", walls: [sketch.wall()], lintels: sketch.lintels() })
}

test "the printout has each of many walls just as it's framed, and then all of them together" {
  job = awkward_job()
  tab = open_job(job)
  tab.click("Print site sheets")
  expect tab.texts(css(".site-sheet h2"))
    == job.walls.flat_map(it => ["{it.name}: cutting list", "{it.name}: plate marks"])
      + ["All walls: cutting list", "Timber order", "Saw plan"]

  var every_timber = List<Timber>()
  for wall in job.walls {
    frame = Frame(wall, job.lintels)
    list_sheet = sheet(tab, "{wall.name}: cutting list")
    marks_sheet = sheet(tab, "{wall.name}: plate marks")
    expect_drawn(tab, list_sheet, wall, frame)
    expect_listed(tab, list_sheet, frame.timbers)
    expect_packing_notes(tab, list_sheet, wall, frame)
    expect tab.count(css("{list_sheet} .tag")) == frame.timbers.size
    expect_marked(tab, marks_sheet, wall, frame)
    for place in [list_sheet, marks_sheet] {
      expect tab.texts(css("{place} .warnings p"))
        == warnings(wall, job.lintels).map(it => it.text())
    }

    every_timber.extend(frame.timbers)
  }

  expect_listed(tab, sheet(tab, "All walls: cutting list"), every_timber)
  expect tab.count(css(".site-sheet .whole-job .alert")) == 7
}

// The last of its strips is nearly solid with studs, and has five digits in each figure.
fn solid_wall() -> Wall {
  slits = List.filled_by(13, index => Fixture {
    name: "W{index}",
    left: 12_100 + 200 * index,
    width: 50,
    shape: :window(2100, 1200),
  })

  Wall { name: "Solid", length: 15_000, height: 2700, sizes: Sizes { stud: 30 }, fixtures: slits }
}

test "however little room the paper has, every mark is on it" {
  set_time_limit(3m)
  lintels = [Lintel { span: 3000, depth: 190, thickness: 45, grade: "LVL", jambs: 2 }]
  job = Job { name: "Marks", walls: [awkward_job().walls[0], solid_wall()], lintels }
  tab = open_job(job)
  tab.click("Print site sheets")
  tab.set_printing(true)
  for wall in job.walls {
    marks_sheet = sheet(tab, "{wall.name}: plate marks")
    expect_marked(tab, marks_sheet, wall, Frame(wall, job.lintels))

    // A font size, a scale and margins change only how much room is left across the paper.
    for width in 200..=1600 by 200 {
      tab.resize(width, 1000)
      expect not tab.overflows_horizontally(css("{marks_sheet} :has(.mark):not(svg, svg *)"))
      for at, strip in tab.bounding_boxes(css("{marks_sheet} svg:has(.mark)")) {
        expect 0.0 <= strip.x and strip.x + strip.width <= F64(width)
        texts = tab.bounding_boxes(css("{marks_sheet} svg:nth-of-type({at + 1}) .mark text"))
        expect texts.filter(it => not is_within(it, strip)) == []
      }
    }
  }
}

// Written out piece by piece, the saw plan and what's left out are the ticked walls' cutting lists.
// Written out stick by stick, the order is the saw plan.
fn expect_ordered(tab: BrowserTab, job: Job, order_place: Str, plan_place: Str) {
  var wanted = List<Text>(), shown = List<Text>(), cut = List<Text>(), bought = List<Text>()
  for wall in job.walls.filter(it => it.is_ticked) {
    for at, line in cutting_list(Frame(wall, job.lintels).timbers) {
      wanted.extend(List.filled(line.quantity, "{wall.name} {at + 1} {line.cut.length}"))
    }
  }

  for row in saw_plan(tab, selector: plan_place) {
    [size, heading, pieces] = row.split('|').list() else panic("a row has three parts")
    words = heading.replace(",", "").words().list().map(it => Text(it))
    for _ in 0..whole(words[0]) {
      cut.push("{size} {words[2]}")
      for piece in pieces.split(',') { shown.push(piece.trim().cut_text(" rip to").0) }
    }
  }

  for line in left_out(tab, selector: plan_place) {
    name = line.cut_text(" (").0.replace(" item", "")
    words = (line.cut_text("), ").1 else "").cut('.').0.words().list()
    shown.extend(List.filled(whole(words[0]), "{name} {words[2]}"))
  }

  for row in to_buy(tab, selector: order_place) {
    cells = row.split('|').list()
    for words in cells[1].words().list().chunks(3) {
      bought.extend(List.filled(whole(words[0]), "{cells[0]} {words[2]}"))
    }
  }

  expect shown.sorted() == wanted.sorted() and bought.sorted() == cut.sorted()
}

fn whole(text: Str) -> Int { text.to_int() else panic("it's a number") }

test "an awkward job's order has every piece once, on the tab and on paper" {
  var job = awkward_job()
  job.walls[2].is_ticked = false
  job.stock.lengths = [4800, 900, 2400]
  expect Order(job).left_out.any(it => it.size is none)
  expect Order(job).left_out.any(it => it.cut.role == :top_plate)
  tab = open_job(job)
  tab.click("Timber order")
  expect_ordered(tab, job, ".lists", ".lists")
  tab.click("Print site sheets")
  (order_sheet, plan_sheet) = (sheet(tab, "Timber order"), sheet(tab, "Saw plan"))
  expect_ordered(tab, job, order_sheet, plan_sheet)
  for place in [".lists", order_sheet, plan_sheet] { expect tab.count(css("{place} .alert")) == 6 }
}

test "an order of many sizes is printed whole" {
  set_time_limit(120s)
  walls = List.filled_by(60, index => Wall {
    name: "Nib {index}",
    length: 300,
    height: 600,
    sizes: Sizes { grade: "F{index}" },
  })

  job = Job { name: "Many", walls, lintels: [] }
  tab = open_job(job)
  tab.click("Print site sheets")
  expect to_buy(tab, selector: ".printout").size == 60
  expect_ordered(tab, job, ".printout", ".printout")
}

test "two grades that differ only by a space are both added up" {
  plain = Wall { name: "Plain", length: 1000, height: 2000 }
  spaced = Wall { ..plain, sizes: Sizes { grade: "MGP10 " } }
  tab = open_job(Job { name: "From a file", walls: [plain, spaced], lintels: [] })
  tab.click("All walls")
  expect tab.texts(css(".totals li")) == ["90 × 45 MGP10 9.5 m", "90 × 45 MGP10 9.5 m"]
}

test "a grade with odd characters in it is listed" {
  grade =
    each(" a", "\u{2028}", "a\u{a0}\u{feff}b", "\u{85}", "\u{200b}", "\u{0}", "\u{1f}", "<b>|&")
  wall = Wall { name: "Odd", length: 600, height: 2400, sizes: Sizes { grade } }
  expect_first_wall_shown(Job { name: "From a file", walls: [wall], lintels: [] })
}
