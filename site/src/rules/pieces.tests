import ./job { example_job }
import ./timber { Role }
import ./wall { Sizes }

test "each piece of a ticked wall has that wall's own item number" {
  var job = example_job()
  expect ticked_pieces(job).size == 71
  expect ticked_pieces(job)[..4].map(it => (it.wall, it.item, it.cut.length))
    == [(0, 1, 6000), (0, 2, 6000), (0, 2, 6000), (0, 3, 2565)]
  job.walls[0].is_ticked = false
  expect ticked_pieces(job).size == 23
  expect ticked_pieces(job)[..2].map(it => (it.wall, it.item, it.cut.length))
    == [(1, 1, 3000), (1, 2, 3000)]
  job.walls[1].is_ticked = false
  expect ticked_pieces(job) == []
}

// The thickness that's bought for a part in a wall of 35 studs, and what it's ripped to.
fn bought(role: Role, thickness: Int) -> (Int, Int?) {
  wall = Wall { name: "Thin", length: 3000, height: 2400, sizes: Sizes { stud: 35 } }
  cut = Cut { role, section: Section { depth: 190, thickness, grade: "F7" }, length: 900 }
  piece = wall_pieces(0, wall, [Line { cut, quantity: 1 }])[0]
  size = piece.size else panic("it has a size")
  expect size.depth == 190 and size.grade == "F7"
  (size.thickness, piece.rip())
}

test "only packing that's thinner than the studs is ripped" {
  for role in Role.all {
    is_packing = role is :packer | :flat_packer | :lintel_packing
    expect bought(role, 34) == if is_packing { (35, some(34)) } else { (34, none) }
    expect bought(role, 35) == (35, none) and bought(role, 36) == (36, none)
  }
}
