import ./lintels { Lintel }
import ./wall { Fixture, Length, Position, Wall, Width }

pub const two_lintels: List<Lintel> = [
  Lintel { span: 1200, depth: 90, thickness: 45, grade: "LVL", jambs: 1 },
  Lintel { span: 2400, depth: 190, thickness: 45, grade: "LVL", jambs: 2 },
]

// Its studs are 45 thick, at 600 centres, and run from 45 up to 2610.
pub fn wall_with(take fixtures: List<Fixture>, length: Length = 3600) -> Wall {
  Wall { name: "Test", length, height: 2700, fixtures }
}

pub fn window(left: Position, width: Width, name: Str = "W1") -> Fixture {
  Fixture { name, left, width, shape: :window(2100, 1200) }
}

pub fn door(left: Position, width: Width) -> Fixture {
  Fixture { name: "D1", left, width, shape: :door(2100) }
}

pub fn junction(left: Position) -> Fixture {
  Fixture { name: "A1", left, width: 90, shape: :junction }
}

// Twelve small windows, all different, that are side by side at one end of the longest wall.
pub fn crowded_wall() -> Wall {
  windows = List.filled_by(12, index => Fixture {
    name: "W{index + 1}",
    left: 100 + 400 * index,
    width: 100 + 10 * index,
    shape: :window(2000 + 10 * index, 600 + 50 * index),
  })

  wall_with(windows, length: 20_000)
}

// Lays one face's sheets as a builder would, outwards from their start, and gives the edges that
// are inside the wall from left to right.
fn laid(length: Int, width: Int, start: Int) -> List<Int> {
  var edges: List<Int> = [start]
  while edges[0] > 0 { edges.insert(0, edges[0] - width) }

  while edges[edges.size - 1] < length { edges.push(edges[edges.size - 1] + width) }

  edges.filter(x => 0 < x < length)
}

// The first face's joins, and the other's.
pub fn joins_by_hand(wall: Wall) -> (List<Int>, List<Int>) {
  first = laid(wall.length, wall.sheet_width, wall.sheet_start)
  other = wall.other_sheets else return (first, [])
  (first, laid(wall.length, other.width, other.start))
}
