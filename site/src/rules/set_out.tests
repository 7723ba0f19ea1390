import ./helpers { door, junction, two_lintels, wall_with, window }
import ./openings { opening_for }
import ./wall { Position, Sheets }

fn lefts(wall: Wall) -> List<Int> {
  openings = wall.fixtures.filter_map(fixture => opening_for(wall, two_lintels, fixture))
  junctions = wall.fixtures.filter(fixture => fixture.shape is :junction)
  set_out(wall, openings, junctions).posts.map(post => post.left)
}

test "a plain wall has a stud centred on each sheet join, and the rest between" {
  expect lefts(wall_with([])) == [0, 589, 1178, 1778, 2378, 2966, 3555]
}

test "the other face's joins get studs too, and the bays are divided between them all" {
  expect lefts(Wall { ..wall_with([]), other_sheets: Sheets { width: 1350, start: 0 } })
    == [0, 589, 1178, 1328, 1853, 2378, 2678, 3116, 3555]
}

fn lefts_with_other_join(start: Position) -> List<Int> {
  lefts(Wall { ..wall_with([], length: 1800), other_sheets: Sheets { width: 6000, start } })
}

test "two faces' joins that are close share a stud if it backs both, or get two side by side" {
  expect lefts_with_other_join(1208) == [0, 589, 1178, 1755]
  expect lefts_with_other_join(1209) == [0, 589, 1178, 1223, 1755]
  expect lefts_with_other_join(1191) == [0, 584, 1169, 1214, 1755]
}

test "a join that lands on a king stud needs no stud of its own" {
  expect lefts(wall_with([window(1270, 500)], length: 2400))
    == [0, 590, 1180, 1225, 1770, 1815, 2355]
}

test "a join on the very edge of a king stud gets another against it" {
  expect lefts(wall_with([window(1285, 500)], length: 2400))
    == [0, 575, 1150, 1195, 1240, 1785, 1830, 2355]
}

test "neighbours share a king stud, and the wall's end stud can be one" {
  expect lefts(wall_with([window(90, 400), door(625, 400)], length: 1115))
    == [0, 45, 490, 535, 580, 1025, 1070]
}

test "an adjoining wall gets a stud on each side, or one at a corner" {
  expect lefts(wall_with([junction(0), junction(600)], length: 1200)) == [0, 90, 555, 690, 1155]
}
