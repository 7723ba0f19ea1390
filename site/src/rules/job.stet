// A set of walls with the lintel table that they share. This is what's saved.
import json { Json }
import ./lintels { Lintel }
import ./wall { Fixture, Sizes, Wall }

pub data Job {
  name: Text,
  walls: List<Wall>,
  lintels: List<Lintel>,
  // The page starts with made-up sizes, and says so until the builder has vouched for them.
  are_sizes_confirmed: Bool = false,
} where walls.size > 0

pub Job is Json

pub fn blank_job() -> Job {
  Job { name: "New job", walls: [Wall { name: "Wall 1", length: 3600, height: 2440 }], lintels: [] }
}

pub fn example_job() -> Job {
  north = Wall {
    name: "North",
    length: 6000,
    height: 2700,
    fixtures: [
      Fixture { name: "A1", left: 0, width: 90, shape: :junction },
      Fixture { name: "W1", left: 780, width: 1510, shape: :window(2100, 1200) },
      Fixture { name: "A2", left: 3200, width: 70, shape: :junction },
      Fixture { name: "D1", left: 3840, width: 890, shape: :door(2100) },
    ],
  }

  bathroom = Wall {
    name: "Bathroom",
    length: 3000,
    height: 2700,
    sizes: Sizes { depth: 70, stud: 35, plate: 35, spacing: 450, has_double_top_plate: false },
    fixtures: [Fixture { name: "D1", left: 1560, width: 790, shape: :door(2100) }],
  }

  Job { name: "Garden studio", walls: [north, bathroom], lintels: example_lintels }
}

const example_lintels: List<Lintel> = [
  Lintel { span: 900, depth: 90, thickness: 45, grade: "MGP10", jambs: 1 },
  Lintel { span: 1500, depth: 140, thickness: 45, grade: "MGP10", jambs: 1 },
  Lintel { span: 1800, depth: 190, thickness: 45, grade: "MGP10", jambs: 2 },
  Lintel { span: 2100, depth: 240, thickness: 45, grade: "LVL", jambs: 2 },
]
