import ./helpers { door, junction, two_lintels, wall_with, window }
import ./frame { Frame }
import ./sketches { Sketch }
import ./wall { Fixture }

test "each fixture that's left out is named, with its own reason" {
  wall = wall_with([
    window(0, 400),
    Fixture { ..window(800, 400, name: "W2"), shape: :window(2600, 500) },
    Fixture { ..window(1500, 400, name: "W3"), shape: :window(2100, 2050) },
    door(2400, 900),
    junction(2800),
  ])

  expect warnings(wall, two_lintels).map(it => it.text()) == [
    "W1 isn't framed, because it or its studs would run past the end of the wall.",
    "W2 isn't framed, because there's no room for its lintel under the top plate.",
    "W3 isn't framed, because there's no room for its sill above the bottom plate.",
    "D1 isn't framed, because it's too close to A1.",
    "A1 isn't framed, because it's too close to D1.",
  ]
}

test "each fixture is either framed once or left out once" (sketch: Sketch) {
  wall = sketch.wall()
  frame = Frame(wall, sketch.lintels())
  left_out = warnings(wall, sketch.lintels()).filter(it => it.problem is :left_out(_))
  names = frame.openings.map(it => copy it.name)
    + frame.junctions.map(it => copy it.name)
    + left_out.map(it => copy it.name)
  expect names.sorted() == wall.fixtures.map(it => copy it.name).sorted()
}

test "a lintel may be as thick as its wall, and no thicker" {
  wall = wall_with([door(500, 900)])
  expect warnings(wall, [Lintel { ..two_lintels[0], thickness: 90 }]) == []
  expect warnings(wall, [Lintel { ..two_lintels[0], thickness: 91 }])
    == [Warning { name: "D1", problem: :thick_lintel(91) }]
}
