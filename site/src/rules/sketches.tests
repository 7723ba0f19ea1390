// Makes crowded walls from generated values. A Wall that's generated directly seldom has a fixture
// that fits, so a sketch places each one in relation to the wall and to its neighbour.
import random
import ./lintels { Jambs, Lintel, Side, lintel_for }
import ./wall { Fixture, Height, Rise, Sheets, Sizes, Wall }

type Kind = door | window | junction
type Gap = Int where 0 <= it <= 700
type Across = Int where 50 <= it <= 2600
type Span = Int where 100 <= it <= 3000
type Sheet = Int where 300 <= it <= 1400
type Level = exactly(Rise) | under_plates(Gap) | percent_of_wall(u8)

// The other face's joins are often so near the first's that their studs meet.
type OtherFace = off | shifted(Clearance) | own(width: Sheet, start: Gap)

// Each fixture is placed a short way after the last, so that their frames often meet.
data Next { kind: Kind, gap: Gap, width: Across, head: Level, height: Level }

data TableRow { span: Span, depth: Side, thickness: Side, grade: Text, jambs: Jambs }

pub data Sketch {
  nexts: List<Next>,
  rows: List<TableRow>,
  height: Height,
  sizes: Sizes,
  sheet: Sheet,
  start: Gap,
  other_face: OtherFace,
  tail: Gap,
  shuffle: u8,
}

pub fn Sketch.lintels(self) -> List<Lintel> {
  @rows.map(it => Lintel {
    span: it.span,
    depth: it.depth,
    thickness: it.thickness,
    grade: it.grade,
    jambs: it.jambs,
  })
}

// Its fixtures have different names, and are in no particular order.
pub fn Sketch.wall(self) -> Wall {
  var fixtures = List<Fixture>(), x = 0
  for index, next in @nexts {
    if x + next.gap + next.width + @tail > 20_000 { break }
    (name, left) = ("F{index}", x + next.gap)
    (head, height) = (@rise(next.head), @rise(next.height))
    fixture = match next.kind {
      :door => Fixture { name, left, width: next.width, shape: :door(head) }
      :window => Fixture {
        name,
        left,
        width: next.width,
        shape: :window(max(head, height), min(head, height)),
      }
      :junction => Fixture { name, left, width: next.width, shape: :junction }
    }

    x = fixture.right()
    fixtures.push(fixture)
  }

  var rng = random.new(@shuffle)
  rng.shuffle(edit fixtures)
  Wall {
    name: "Crowded",
    length: max(x + @tail, 200),
    height: @height,
    sizes: @sizes,
    sheet_width: @sheet,
    sheet_start: @start,
    other_sheets: match @other_face {
      :off => none
      :shifted(shift) => Sheets { width: @sheet, start: @start + shift }
      :own(width, start) => Sheets { width, start }
    },
    fixtures,
  }
}

pub type Clearance = Int where 0 <= it <= 100

// The same wall, with each opening stretched to leave only `above` over its lintel, and `below`
// under its sill trimmer.
pub fn Sketch.tight_wall(self, above: Clearance, below: Clearance) -> Wall {
  var wall = @wall()
  (top, sill) = (wall.stud_top(), @sizes.plate + below + @sizes.stud)
  for edit fixture in wall.fixtures {
    depth: Int = lintel_for(@lintels(), fixture.width)?.depth else 20
    head = Rise.of(top - above - depth) else continue
    height = Rise.of(head - sill) else continue
    fixture.shape = match fixture.shape {
      :door(_) => :door(head)
      :window(_, _) => :window(head, height)
      :junction => :junction
    }
  }

  wall
}

fn Sketch.rise(self, level: Level) -> Rise {
  wanted: Int = match level {
    :exactly(rise) => rise
    :under_plates(gap) => @height - 2 * @sizes.plate - gap
    :percent_of_wall(percent) => @height * (Int(percent) % 100) / 100
  }

  max(wanted, 100)
}
