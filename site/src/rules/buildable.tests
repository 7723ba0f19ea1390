// Frames crowded walls, and inspects the finished timbers as a builder would, without looking at
// how they were laid out.
import ./frame { Frame }
import ./helpers { two_lintels }
import ./timber { Timber }
import ./wall { Fixture, NoggingSpacing, Sizes, Spacing, Thickness, Wall }

type Kind = door | window | junction
type Gap = Int where 0 <= it <= 700
type Across = Int where 50 <= it <= 2600
type Up = Int where 100 <= it <= 2500
type Sheet = Int where 300 <= it <= 1400

// Each fixture is placed a short way after the last, so that their frames often meet.
data Next { kind: Kind, gap: Gap, width: Across, head: Up, height: Up }

data Choices {
  stud: Thickness,
  plate: Thickness,
  spacing: Spacing,
  nogging_spacing: NoggingSpacing,
  sheet: Sheet,
  start: Gap,
  tail: Gap,
}

fn crowded_wall(nexts: [Next], choices: Choices) -> Wall {
  var fixtures = List<Fixture>(), x = 0
  for next in nexts[..min(nexts.size, 5)] {
    left = x + next.gap
    fixture = match next.kind {
      :door => Fixture { name: "D", left, width: next.width, shape: :door(next.head) }
      :window => Fixture {
        name: "W",
        left,
        width: next.width,
        shape: :window(max(next.head, next.height), min(next.head, next.height)),
      }
      :junction => Fixture { name: "J", left, width: 50 + next.width % 100, shape: :junction }
    }

    x = fixture.right()
    fixtures.push(fixture)
  }

  Wall {
    name: "Crowded",
    length: max(x + choices.tail, 200),
    height: 2700,
    sizes: Sizes {
      stud: choices.stud,
      plate: choices.plate,
      spacing: choices.spacing,
      nogging_spacing: choices.nogging_spacing,
      longest_plate: 3000,
    },
    sheet_width: choices.sheet,
    sheet_start: choices.start,
    fixtures,
  }
}

fn overlaps(a: Timber, left: Int, right: Int, bottom: Int, top: Int) -> Bool {
  a.left < right and left < a.right and a.bottom < top and bottom < a.top
}

test "every piece is inside the wall, and no two are in the same place" (
  nexts: List<Next>,
  choices: Choices,
) {
  wall = crowded_wall(nexts, choices)
  timbers = Frame(wall, two_lintels).timbers
  for i, it in timbers {
    expect 0 <= it.left < it.right <= wall.length and 0 <= it.bottom < it.top <= wall.height
    expect not timbers[..i].any(other => overlaps(other, it.left, it.right, it.bottom, it.top))
    if it.role is :top_plate | :bottom_plate { expect it.length() <= 3000 }
  }
}

test "each hole is clear, and its lintel rests on jambs between full-height timbers" (
  nexts: List<Next>,
  choices: Choices,
) {
  wall = crowded_wall(nexts, choices)
  frame = Frame(wall, two_lintels)
  timbers = frame.timbers.filter(it => it.role != :bottom_plate)
  full = timbers.filter(it => it.bottom == wall.stud_bottom() and it.top == wall.stud_top())
  for hole in frame.openings {
    expect not timbers.any(it => overlaps(it, hole.left, hole.right, hole.sill, hole.head))
    expect full.any(it => it.right == hole.lintel_left())
      and full.any(it => it.left == hole.lintel_right())
    jambs = timbers.filter(it => it.role == :jamb and it.top == hole.head)
    for (from, to) in [(hole.lintel_left(), Int(hole.left)), (hole.right, hole.lintel_right())] {
      expect jambs.filter(it => from <= it.left and it.right <= to).sum(it => it.right - it.left)
        == to - from
    }
  }
}

test "a tape across the wall finds no gap over the spacing, and no bare join" (
  nexts: List<Next>,
  choices: Choices,
  y: Up,
) {
  wall = crowded_wall(nexts, choices)
  frame = Frame(wall, two_lintels)
  crossed = frame.timbers.filter(it => it.bottom <= y < it.top and it.role is not :nogging | :block)
  holes = frame.openings.filter(it => it.sill <= y < it.head)
  spans =
    (crossed.map(it => (it.left, it.right)) + holes.map(it => (Int(it.left), it.right))).sorted()
  expect spans[0].0 == 0 and spans[spans.size - 1].1 == wall.length
  for i in 1..spans.size {
    expect spans[i].0 - spans[i - 1].1 + choices.stud <= choices.spacing
  }

  for join in choices.start..wall.length by choices.sheet {
    expect spans.any(span => span.0 <= join < span.1)
  }
}
