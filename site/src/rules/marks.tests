import ./frame { Frame }
import ./helpers { door, two_lintels, wall_with }
import ./sketches { Sketch }

test "each plate is marked for just the uprights that reach it" {
  wall = wall_with([door(700, 900)], length: 1800)
  timbers = Frame(wall, two_lintels).timbers
  top = marks(wall, timbers, :top).map(mark => "{mark.at}{mark.role.letter}")
  bottom = marks(wall, timbers, :bottom).map(mark => "{mark.at}{mark.role.letter}")
  expect top.join(" ") == "0X 305X 610K 655C 1178C 1600C 1645K 1755X"
  expect bottom.join(" ") == "0X 305X 610K 655J 1600J 1645K 1755X"
}

expect spread([0, 10, 20, 500], 40, 1000) == [0, 40, 80, 500]
expect spread([900, 990, 1000], 40, 1000) == [900, 960, 1000]

test "read from left to right, the marks are those of the uprights on each plate" (sketch: Sketch) {
  wall = sketch.wall()
  timbers = Frame(wall, sketch.lintels()).timbers
  uprights = timbers.filter(it => it.role.letter != "").sorted_by(it => it.left)
  highest = uprights.map(it => it.top).max() else panic("a wall has end studs")
  shown = strips(wall, timbers)
  expect shown.flat_map(strip => strip.top.map(mark => mark.at))
    == uprights.filter(it => it.top == highest).map(it => it.left)
  expect shown.flat_map(strip => strip.bottom.map(mark => mark.at))
    == uprights.filter(it => it.bottom == wall.sizes.plate).map(it => it.left)
}
