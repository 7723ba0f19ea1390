// A set of walls with the lintel table and the stock that they share. This is what's saved.
import json { Json }
import ./cutting { Cut, Line, cutting_list }
import ./frame { Frame }
import ./lintels { Lintel }
import ./stock { Stock }
import ./timber { Timber }
import ./wall { Fixture, Sizes, Wall }

pub data Job {
  name: Text,
  walls: List<Wall>,
  lintels: List<Lintel>,
  // The page starts with made-up sizes, and says so until the builder has vouched for them.
  are_sizes_confirmed: Bool = false,
  stock: Stock = Stock {},
} where walls.size > 0

pub Job is Json

pub fn Job.frames(self) -> List<Frame> {
  claim result.size == @walls.size
  claim every index, wall in @walls { result[index] == Frame(wall, @lintels) }

  @walls.map(wall => Frame(wall, @lintels))
}

// One cutting list for all the walls together.
pub fn Job.lines(self) -> List<Line> {
  // Every timber of every wall has a line, and only one.
  claim every frame in @frames() {
    every timber in frame.timbers { result.any(line => line.cut.makes(timber)) }
  }

  claim every i in 0..result.size {
    every j in 0..i { result[i].cut != result[j].cut }
  }

  // A line's quantity is what the walls need between them.
  claim every line in result {
    line.quantity > 0
      and line.quantity == @frames().sum(frame => frame.timbers.count(it => line.cut.makes(it)))
  }

  frames = @frames()
  var timbers = List<Timber>()
  for at, frame in frames {
    invariant every done in frames[..at] {
      every timber in done.timbers { timbers.has(timber) }
    }

    invariant every cut: Cut {
      timbers.count(it => cut.makes(it))
        == frames[..at].sum(done => done.timbers.count(it => cut.makes(it)))
    }

    timbers.extend(frame.timbers)
  }

  cutting_list(timbers)
}

pub fn blank_job() -> Job {
  Job { name: "New job", walls: [Wall { name: "Wall 1", length: 3600, height: 2440 }], lintels: [] }
}

pub fn example_job() -> Job {
  north = Wall {
    name: "North",
    length: 6000,
    height: 2700,
    fixtures: [
      Fixture { name: "A1", left: 0, width: 90, shape: :junction },
      Fixture { name: "W1", left: 780, width: 1510, shape: :window(2100, 1200) },
      Fixture { name: "A2", left: 3200, width: 70, shape: :junction },
      Fixture { name: "D1", left: 3840, width: 890, shape: :door(2100) },
    ],
  }

  bathroom = Wall {
    name: "Bathroom",
    length: 3000,
    height: 2700,
    sizes: Sizes { depth: 70, stud: 35, plate: 35, spacing: 450, has_double_top_plate: false },
    fixtures: [Fixture { name: "D1", left: 1560, width: 790, shape: :door(2100) }],
  }

  Job { name: "Garden studio", walls: [north, bathroom], lintels: example_lintels }
}

const example_lintels: List<Lintel> = [
  Lintel { span: 900, depth: 90, thickness: 45, grade: "MGP10", jambs: 1 },
  Lintel { span: 1500, depth: 140, thickness: 45, grade: "MGP10", jambs: 1 },
  Lintel { span: 1800, depth: 190, thickness: 45, grade: "MGP10", jambs: 2 },
  Lintel { span: 2100, depth: 240, thickness: 45, grade: "LVL", jambs: 2 },
]
