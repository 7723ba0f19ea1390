import ./helpers { door, junction, two_lintels, wall_with, window }
import ./timber { Role }
import ./wall { Position, Sizes }

// Gives each piece's left, right, bottom and top.
fn boxes(wall: Wall, role: Role) -> List<(Int, Int, Int, Int)> {
  timbers = Frame(wall, two_lintels).timbers.filter(it => it.role == role)
  timbers.map(it => (it.left, it.right, it.bottom, it.top))
}

test "a window is framed with kings, jambs, a lintel, a sill and short studs" {
  wall = wall_with([window(700, 900)], length: 2400)
  expect boxes(wall, :king) == [(610, 655, 45, 2610), (1645, 1690, 45, 2610)]
  expect boxes(wall, :jamb) == [(655, 700, 45, 2100), (1600, 1645, 45, 2100)]
  expect boxes(wall, :lintel) == [(655, 1645, 2100, 2190)]
  expect boxes(wall, :sill) == [(700, 1600, 855, 900)]
  expect boxes(wall, :sill_stud) == [(1178, 1223, 45, 855)]
  expect boxes(wall, :jack)
    == [(655, 700, 2190, 2610), (1178, 1223, 2190, 2610), (1600, 1645, 2190, 2610)]
}

test "a wide door has two jambs a side, and nothing under it" {
  wall = wall_with([door(500, 1500)])
  expect boxes(wall, :jamb).map(it => it.0) == [410, 455, 2000, 2045]
  expect boxes(wall, :lintel) == [(410, 2090, 2100, 2290)]
  expect boxes(wall, :sill) == [] and boxes(wall, :sill_stud) == []
}

test "a thin lintel is packed for its whole length and depth, even if no join crosses it" {
  wall = wall_with([window(1400, 800)])
  expect boxes(wall, :lintel_packing) == [(1355, 2245, 2100, 2190)]
}

test "a sliver between a jamb and the end stud is packed" {
  expect boxes(wall_with([door(110, 900)]), :packer) == [(45, 65, 45, 2610)]
  expect boxes(wall_with([door(91, 900)]), :packer) == [(45, 46, 45, 2610)]
}

test "a wall is framed as if what doesn't fit weren't there" {
  crowded = wall_with([door(500, 900), junction(800), window(3000, 900)])
  expect Frame(crowded, two_lintels).timbers == Frame(wall_with([]), two_lintels).timbers
}

test "noggings are staggered, and stay out of a doorway" {
  wall = wall_with([door(1270, 900)], length: 2260)
  expect boxes(wall, :nogging) == [(45, 590, 1282, 1327), (635, 1180, 1327, 1372)]
}

test "an adjoining wall has blocks to be nailed to" {
  expect boxes(wall_with([junction(0)]), :block) == [(45, 90, 855, 900), (45, 90, 1710, 1755)]
}

test "long plates are joined on studs, and the top two are lapped" {
  wall = wall_with([], length: 8400)
  expect boxes(wall, :bottom_plate) == [(0, 6000, 0, 45), (6000, 8400, 0, 45)]
  expect boxes(wall, :top_plate) == [
    (0, 6000, 2610, 2655), (6000, 8400, 2610, 2655), (0, 4800, 2655, 2700),
    (4800, 8400, 2655, 2700),
  ]
}

test "a plate isn't joined in a doorway, nor the bottom one beside it" {
  wall = wall_with([door(5550, 890)], length: 8400)
  expect boxes(wall, :bottom_plate) == [(0, 5141, 0, 45), (5141, 8400, 0, 45)]
  expect boxes(wall, :top_plate)[0] == (0, 5527, 2610, 2655)
}

test "if every stud in reach is near a doorway, the bottom plate is joined as the top one is" {
  wall = Wall { ..wall_with([door(800, 2400)], length: 4800), sizes: Sizes { longest_plate: 3000 } }

  expect boxes(wall, :bottom_plate) == [(0, 777, 0, 45), (777, 3600, 0, 45), (3600, 4800, 0, 45)]
  expect boxes(wall, :top_plate)[0] == (0, 777, 2610, 2655)
}

test "a nogging gives way to a sill trimmer at its level" {
  high_window = Fixture { ..window(90, 900), shape: :window(2100, 728) }
  expect boxes(wall_with([high_window], length: 1080), :nogging) == [(90, 517, 1282, 1327)]
}

test "a long wall has all of its many fixtures framed, whatever order they were added in" {
  lefts: List<Position> = [9000, 1000, 5000, 15_000, 3000, 13_000, 7000, 11_000]
  wall = wall_with(lefts.map(left => window(left, 900)) + [junction(17_000)], length: 18_000)
  expect boxes(wall, :sill).map(it => it.0) == lefts.map(left => Int(left))
  expect boxes(wall, :junction_stud).map(it => it.0) == [16_955, 17_090]
}

test "a thick adjoining wall has a stud in each corner" {
  wall = wall_with([Fixture { ..junction(500), width: 240 }])
  expect boxes(wall, :junction_stud) == [(455, 500, 45, 2610), (740, 785, 45, 2610)]
}

test "each part is cut from the size that was entered for it" {
  sizes = Sizes { depth: 70, stud: 35, plate: 50, grade: "F7" }
  low = Fixture { ..window(2400, 900, name: "W2"), shape: :window(2100, 2000) }
  wall = Wall { ..wall_with([window(80, 900), junction(2000), low]), sizes }
  lintels = [Lintel { span: 900, depth: 150, thickness: 63, grade: "LVL", jambs: 1 }]
  timbers = Frame(wall, lintels).timbers
  expect Role.all.all(role => timbers.any(it => it.role == role))
  for timber in timbers {
    expect timber.section?.text() == match timber.role {
      :lintel => "150 × 63 LVL"
      :lintel_packing => "150 × 7 F7"
      :top_plate | :bottom_plate => "70 × 50 F7"
      :packer => "70 × 10 F7"
      :flat_packer => "70 × 15 F7"
      else => "70 × 35 F7"
    }
  }
}
