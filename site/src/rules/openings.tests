import ./helpers { door, junction, two_lintels, wall_with, window }

fn misfits(take fixtures: List<Fixture>) -> List<Misfit?> {
  wall = wall_with(fixtures)
  List.filled_by(wall.fixtures.size, index => misfit(wall, two_lintels, index))
}

test "an opening needs its jambs and a king stud inside each end of the wall" {
  expect misfits([window(90, 900)]) == [none]
  expect misfits([window(89, 900)]) == [:past_end]
  expect misfits([window(1965, 1500)]) == [none]
  expect misfits([window(1966, 1500)]) == [:past_end]
  expect misfits([junction(3510), junction(3511)]) == [none, :past_end]
}

test "the lintel has to fit under the top plates, and the sill over the bottom one" {
  placed = window(600, 900)
  expect misfits([Fixture { ..placed, shape: :window(2520, 2430) }]) == [none]
  expect misfits([Fixture { ..placed, shape: :window(2521, 1000) }]) == [:too_high]
  expect misfits([Fixture { ..placed, shape: :window(2520, 2431) }]) == [:too_low]
}

test "two openings may share a king stud, but come no closer" {
  expect misfits([window(500, 900), door(1535, 900)]) == [none, none]
  expect misfits([window(500, 900), door(1534, 900)]) == [:clash("D1"), :clash("W1")]
}

test "a window above a door or another window is a clash" {
  high = Fixture { ..window(500, 900, name: "W2"), shape: :window(2500, 200) }
  expect misfits([door(500, 900), high]) == [:clash("W2"), :clash("D1")]
  expect misfits([window(500, 900), high]) == [:clash("W2"), :clash("W1")]
}

test "a door is left out for a clash with a window that has no room anyway" {
  too_high = Fixture { ..window(500, 900), shape: :window(2600, 200) }
  expect misfits([door(500, 900), too_high]) == [:clash("W1"), :too_high]
}

test "a wall may end beside a hole, but not in it" {
  expect misfits([door(500, 900), junction(1400), junction(410)]) == [none, none, none]
  expect misfits([door(500, 900), junction(1399)]) == [:clash("A1"), :clash("D1")]
}

test "an opening that's past the table gets no size, and keeps all the room above it" {
  opening = opening_for(wall_with([]), two_lintels, door(500, 2401)) else panic("it's a door")
  expect opening.lintel is none
  expect (opening.bearing, opening.lintel_top) == (90, 2610)
}

test "with an empty table, an opening has one jamb a side" {
  expect opening_for(wall_with([]), [], door(500, 900))?.bearing == 45
}
