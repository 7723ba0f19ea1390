// Frames crowded walls, and inspects the finished timbers as a builder would, without looking at
// how they were laid out.
import ./frame { Frame }
import ./helpers { door, joins_by_hand, two_lintels, wall_with, window }
import ./lintels { Lintel }
import ./sketches { Clearance, Sketch }
import ./timber { Timber }
import ./wall { Position, Sheets, Sizes, Wall }

// The heights that the studs run between, worked out here and not by Wall.
fn between_plates(wall: Wall) -> (Int, Int) {
  top_plates = if wall.sizes.has_double_top_plate { 2 } else { 1 }
  (wall.sizes.plate, wall.height - top_plates * wall.sizes.plate)
}

fn overlaps(a: Timber, left: Int, right: Int, bottom: Int, top: Int) -> Bool {
  a.left < right and left < a.right and a.bottom < top and bottom < a.top
}

// A lintel and its packing are in one place on the drawing, but each has its own face of the wall.
fn share_the_depth(wall: Wall, a: Timber, b: Timber) -> Bool {
  (some(first), some(second)) = (a.section, b.section) else return false
  (a.role, b.role) is (:lintel, :lintel_packing) | (:lintel_packing, :lintel)
    and first.thickness + second.thickness <= wall.sizes.depth
}

fn expect_apart(wall: Wall, lintels: [Lintel]) {
  timbers = Frame(wall, lintels).timbers.sorted_by(it => it.left)
  for i, it in timbers {
    expect 0 <= it.left < it.right <= wall.length and 0 <= it.bottom < it.top <= wall.height
    for other in timbers[i + 1..] {
      if other.left >= it.right { break }
      expect not overlaps(other, it.left, it.right, it.bottom, it.top)
        or share_the_depth(wall, it, other)
    }

    if it.role is :top_plate | :bottom_plate {
      expect it.right - it.left <= wall.sizes.longest_plate
    }
  }
}

test "every piece is inside the wall, and no two are in the same place" (sketch: Sketch) {
  expect_apart(sketch.wall(), sketch.lintels())
}

test "that's so even if the fixtures are put anywhere at all" (wall: Wall, lintels: List<Lintel>) {
  expect_apart(wall, lintels)
}

test "each hole is clear, and its lintel rests on jambs between full-height timbers" (
  sketch: Sketch,
) {
  wall = sketch.wall()
  (bottom, top) = between_plates(wall)
  frame = Frame(wall, sketch.lintels())
  timbers = frame.timbers.filter(it => it.role != :bottom_plate)
  full = timbers.filter(it => it.bottom == bottom and it.top == top)
  for hole in frame.openings {
    expect not timbers.any(it => overlaps(it, hole.left, hole.right, hole.sill, hole.head))
    expect full.any(it => it.right == hole.lintel_left())
      and full.any(it => it.left == hole.lintel_right())
    trimmers = timbers.filter(it => it.role == :sill and it.left == hole.left)
    expect trimmers.map(it => (it.right, it.top))
      == if hole.is_window { [(hole.right, hole.sill)] } else { [] }
    jambs = timbers.filter(it => it.role == :jamb and it.bottom == bottom and it.top == hole.head)
    for (from, to) in [(hole.lintel_left(), Int(hole.left)), (hole.right, hole.lintel_right())] {
      under = jambs.filter(it => from <= it.left and it.right <= to)
      expect under.sum(it => it.right - it.left) == to - from
      if hole.lintel is some(row) { expect under.size == row.jambs }
    }
  }
}

test "a tape across the wall finds no gap over the spacing, and no bare join or corner" (
  sketch: Sketch,
) {
  wall = sketch.wall()
  (bottom, top) = between_plates(wall)
  frame = Frame(wall, sketch.lintels())
  timbers = frame.timbers.filter(it => it.role is not :nogging | :block)

  // The furthest from each sheet's edge that a nail may go.
  var fixings = List<Int>()
  for join in wall.sheet_start..wall.length by wall.sheet_width {
    fixings.extend([join - 15, join, join + 14])
  }

  for join in joins_by_hand(wall).1 { fixings.extend([join - 15, join, join + 14]) }

  for it in frame.junctions { fixings.extend([it.left - 25, it.left + it.width + 24]) }

  // What the tape crosses can only change where a timber starts or ends.
  for y in Set.of(timbers.flat_map(it => [it.bottom, it.top]).filter(y => bottom <= y < top)) {
    crossed = timbers.filter(it => it.bottom <= y < it.top)
    holes = frame.openings.filter(it => it.sill <= y < it.head)
    spans =
      (crossed.map(it => (it.left, it.right)) + holes.map(it => (Int(it.left), it.right))).sorted()
    expect spans[0].0 == 0 and spans[spans.size - 1].1 == wall.length
    for i in 1..spans.size {
      expect spans[i].0 - spans[i - 1].1 + wall.sizes.stud <= wall.sizes.spacing
    }

    for x in fixings.filter(x => 0 <= x < wall.length) {
      expect spans.any(span => span.0 <= x < span.1)
    }
  }
}

test "a gap that's no more than a stud's thickness has one flat piece, and a larger has uprights" (
  sketch: Sketch,
  above: Clearance,
  below: Clearance,
) {
  wall = sketch.tight_wall(above, below)
  expect_apart(wall, sketch.lintels())

  (bottom, top) = between_plates(wall)
  timbers = Frame(wall, sketch.lintels()).timbers
  for beam in timbers.filter(it => it.role is :lintel | :sill) {
    (from, to) = if beam.role == :lintel { (beam.top, top) } else { (bottom, beam.bottom) }
    if from == to { continue }
    inside = timbers.filter(it => overlaps(it, beam.left, beam.right, from, to))
    if to - from <= wall.sizes.stud {
      expect inside.map(it => (it.role.is_upright, it.left, it.right, it.bottom, it.top))
        == [(false, beam.left, beam.right, from, to)]
    } else {
      expect inside.all(it => it.role.is_upright or it.role == :nogging)
    }
  }
}

test "the order that fixtures were added in doesn't change their holes or lintels" (
  sketch: Sketch,
) {
  wall = sketch.wall()
  in_order = Wall { ..wall, fixtures: wall.fixtures.sorted_by(it => it.left) }
  expect Frame(wall, sketch.lintels()).openings.sorted_by(it => it.left)
    == Frame(in_order, sketch.lintels()).openings
}

test "another face that has no joins of its own changes nothing in the frame" (
  sketch: Sketch,
  sheets_along: Clearance,
) {
  one_face = Wall { ..sketch.wall(), other_sheets: none }
  (width, start) = (one_face.sheet_width, one_face.sheet_start)
  further: Position = start + width * (sheets_along % 13)
  for other in [Sheets { width, start: further }, Sheets { width: 2 * width, start }] {
    expect Frame(Wall { ..one_face, other_sheets: other }, sketch.lintels())
      == Frame(one_face, sketch.lintels())
  }
}

fn is_away_from_doors(frame: Frame, x: Int) -> Bool {
  frame.openings.all(hole => hole.is_window or hole.left - x >= 300 or x - hole.right >= 300)
}

// Keeps the choices that pass, unless that would leave none.
fn preferring(choices: [Int], passes: fn(Int) -> Bool) -> List<Int> {
  if choices.any(passes) { choices.filter(passes) } else { choices }
}

// Each join is where a builder who followed README.md would put it, given the join before it.
fn expect_joined_by_hand(wall: Wall, lintels: [Lintel]) {
  frame = Frame(wall, lintels)
  studs = frame.row.posts.filter(post => post.right - post.left == wall.sizes.stud)
  middles = studs.map(post => (post.left + post.right) / 2)
  plates = frame.timbers.filter(it => it.role is :top_plate | :bottom_plate)
  for piece in plates.filter(it => it.right < wall.length) {
    // These are the joins that the timber reaches, and that leave no stub on either side.
    furthest = min(piece.left + wall.sizes.longest_plate, wall.length - 1200)
    var choices = middles.filter(x => piece.left + 600 < x <= furthest)
    if piece.role == :bottom_plate {
      choices = preferring(choices, x => is_away_from_doors(frame, x))
    }

    joins_under = plates.filter(it => it.top == piece.bottom and it.left > 0).map(it => it.left)
    best_lap = choices.filter_map(x => joins_under.map(join => (join - x).abs()).min()).max()
    if best_lap is some(lap) {
      choices.retain(x => joins_under.all(join => (join - x).abs() >= min(lap, 1200)))
    }

    choices = preferring(choices, x => not frame.openings.any(hole => hole.left <= x < hole.right))
    expect piece.right == choices.max()
  }
}

test "each join in a crowded wall's plates is on the furthest stud that's best" (sketch: Sketch) {
  expect_joined_by_hand(sketch.wall(), sketch.lintels())
}

// A sketch seldom has a door near a join, so this is a long wall that has openings all along it.
type Stretch = Int where 250 <= it <= 2400
type ShortPlate = Int where 3000 <= it <= 6000
data Bay { gap: Stretch, width: Stretch, is_door: Bool }

test "that's so on a long wall, where the bottom plate's joins have doors to keep away from" (
  bays: [Bay; 12],
  sizes: Sizes,
  longest_plate: ShortPlate,
) {
  var wall = Wall { ..wall_with([], length: 20_000), sizes: Sizes { ..sizes, longest_plate } }
  for bay in bays {
    left = Position.of((wall.fixtures.last()?.right() else 0) + bay.gap) else break
    wall.fixtures.push(if bay.is_door { door(left, bay.width) } else { window(left, bay.width) })
  }

  expect_joined_by_hand(wall, two_lintels)
}
