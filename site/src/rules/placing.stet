// Where a fixture ends up when it's added, dragged or nudged.
import ./lintels { Lintel }
import ./openings { least_lintel_depth, misfit, opening_for }
import ./promises { is_inside }
import ./wall { Fixture, Shape, Wall }

// The part of a fixture that's being dragged.
pub type Grip = whole | left_side | right_side | head | sill

// How far the fixture at `index` in its wall's list has been pulled. `dx` is to the right, and `dy`
// is up.
pub data Drag { index: Int, grip: Grip, dx: Int, dy: Int }

pub table Kind | label: Str       | prefix: Str {
  window       | "Window"         | "W"
  door         | "Door"           | "D"
  junction     | "Adjoining wall" | "A"
}

const grid = 10
const magnet_reach = 20
const smallest_hole = 200

// A sideways drag always wanders a little, and that mustn't put a window's head out of line.
const wander = 100

pub fn kind_of(shape: Shape) -> Kind {
  match shape {
    :window(_, _) => :window
    :door(_) => :door
    :junction => :junction
  }
}

// The fixture may have gone, if another tab has just changed the wall.
pub fn with_drag(take wall: Wall, lintels: [Lintel], drag: Drag?) -> Wall {
  if drag is some(it) and it.index < wall.fixtures.size {
    wall.fixtures[it.index] = dragged(wall, lintels, it.index, it.grip, it.dx, it.dy)
  }

  wall
}

fn dragged(wall: Wall, lintels: [Lintel], index: Int, grip: Grip, dx: Int, dy: Int) -> Fixture {
  var fixture = wall.fixtures[index]
  right = fixture.right()
  match grip {
    :whole => {
      left = snapped_left(wall, lintels, index, fixture.left + dx)
      rise = if dy.abs() < wander { 0 } else { on_grid(dy) }
      return moved(wall, lintels, fixture, left - fixture.left, rise)
    }
    :left_side => {
      left = min(on_grid(fixture.left + dx), min(right - smallest_hole, wall.length))
      fixture.left = max(left, max(right - 20_000, 0))
      fixture.width = right - fixture.left
    }
    :right_side =>
      fixture.width = within(on_grid(fixture.width + dx), smallest_hole, wall.length - fixture.left)
    :head => fixture.shape = stretched(wall, fixture.shape, on_grid(dy), 0)
    :sill => fixture.shape = stretched(wall, fixture.shape, 0, on_grid(dy))
  }

  fixture
}

// Whether `after` is the same fixture, moved just that far. Only a window moves up and down.
spec fn is_shifted(before: Fixture, after: Fixture, dx: Int, dy: Int) -> Bool {
  is_level = match (before.shape, after.shape) {
    (:window(head, height), :window(new_head, new_height)) =>
      new_head == head + dy and new_height == height
    else => after.shape == before.shape
  }

  is_level
    and after.name == before.name
    and after.width == before.width
    and after.left == before.left + dx
}

// Moves a fixture without changing its size, and stops it where its frame meets the wall's edge.
pub fn moved(wall: Wall, lintels: [Lintel], fixture: Fixture, dx: Int, dy: Int) -> Fixture {
  // It goes wherever it's sent if that's inside the wall, and can't be pushed out of the wall.
  claim every wanted: Fixture {
    if is_shifted(fixture, wanted, dx, dy) and is_inside(wall, lintels, wanted) { result == wanted }
  }

  claim if is_inside(wall, lintels, fixture) { is_inside(wall, lintels, result) }

  opening = opening_for(wall, lintels, fixture)
  margin = opening.map(it => it.bearing + wall.sizes.stud) else 0
  var after = fixture
  after.left = within(fixture.left + dx, margin, wall.length - margin - fixture.width)
  if dy != 0 and fixture.shape is :window(head, height) and opening is some(framed) {
    lowest = min(height + wall.stud_bottom() + wall.sizes.stud, wall.height)
    highest = wall.stud_top() - (framed.lintel?.depth else least_lintel_depth)
    after.shape = :window(within(head + dy, lowest, highest), height)
  }

  after
}

fn stretched(wall: Wall, shape: Shape, head_rise: Int, sill_rise: Int) -> Shape {
  // The edge that isn't held stays where it was, if the hole is within the wall's height.
  claim if shape is :window(head, height) and height <= head <= wall.height {
    result is :window(new_head, new_height)
      and (head_rise != 0 or new_head == head)
      and (sill_rise != 0 or new_head - new_height == head - height)
  }

  match shape {
    :door(head) => :door(within(head + head_rise, smallest_hole, wall.height))
    :window(head, height) => {
      smallest = min(smallest_hole, height)
      sill = within(head - height + sill_rise, 0, head - smallest)
      top = within(head + head_rise, sill + smallest, wall.height)
      :window(top, top - sill)
    }
    :junction => :junction
  }
}

fn snapped_left(wall: Wall, lintels: [Lintel], index: Int, left: Int) -> Int {
  near = tidy_lefts(wall, lintels, index).filter(x => (x - left).abs() <= magnet_reach)
  near.min_by(x => (x - left).abs()) else on_grid(left)
}

// The places where an opening's frame is just one or two whole studs from a neighbour's, or from
// an end of the wall, and so needs no packer.
fn tidy_lefts(wall: Wall, lintels: [Lintel], index: Int) -> List<Int> {
  fixture = wall.fixtures[index]
  opening = opening_for(wall, lintels, fixture) else return []
  var limits: List<(Int, Int)> = [(0, wall.length)]
  for other_index, other in wall.fixtures {
    if other_index != index and opening_for(wall, lintels, other) is some(neighbour) {
      limits.push((neighbour.lintel_right(), neighbour.lintel_left()))
    }
  }

  var lefts = List<Int>()
  for studs in 1..=2 {
    margin = opening.bearing + studs * wall.sizes.stud
    for (start, end) in limits { lefts.extend([start + margin, end - margin - fixture.width]) }
  }

  lefts
}

// Finds the clearest stretch of wall for a new fixture, and tries a smaller one if there's none.
pub fn new_fixture(wall: Wall, lintels: [Lintel], kind: Kind) -> Fixture? {
  name = unused_name(kind.prefix, wall.fixtures.map(it => copy it.name))
  head = within(on_grid(wall.stud_top() - 200), smallest_hole, 2100)
  choices: List<(Int, Shape)> = match kind {
    :window => [
      (1210, :window(head, on_grid(head * 4 / 7))),
      (610, :window(head, max(on_grid(head * 2 / 7), 100))),
    ]
    :door => [(890, :door(head)), (690, :door(head))]
    :junction => [(wall.sizes.depth, :junction)]
  }

  for (width, shape) in choices {
    fixture = Fixture { name, left: 0, width, shape }
    if clearest_left(wall, lintels, fixture) is some(left) { return Fixture { ..fixture, left } }
  }

  none
}

fn clearest_left(wall: Wall, lintels: [Lintel], fixture: Fixture) -> Int? {
  var trial = copy wall, free = List<Int>()
  index = trial.fixtures.size
  trial.fixtures.push(fixture)
  for left in 0..wall.length by grid {
    trial.fixtures[index].left = left
    if misfit(trial, lintels, index) is none { free.push(left) }
  }

  free.max_by(left => clearance(wall, left, left + fixture.width))
}

fn clearance(wall: Wall, left: Int, right: Int) -> Int {
  var least = min(left, wall.length - right)
  for other in wall.fixtures {
    least = min(least, max(other.left - right, left - other.right()))
  }

  least
}

pub fn unused_name(prefix: Str, names: [Text]) -> Text {
  var number = 1
  while names.has("{prefix}{number}") { number += 1 }

  "{prefix}{number}"
}

fn on_grid(x: Int) -> Int { (x + grid / 2).floor_div(grid) * grid }

// If the limits have crossed, as they do for a fixture that's larger than its wall, `low` wins.
fn within(x: Int, low: Int, high: Int) -> Int { max(min(x, high), low) }
