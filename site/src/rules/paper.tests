import ./helpers { wall_with }

test "a long wall fills its paper, and a short one is in the middle of it" {
  long = Paper(wall_with([], length: 6000))
  expect long.em == 83 and long.edges == Area { left: -332, right: 6249, bottom: -498, top: 3032 }
  expect long.tag_room == Area { left: -124, right: 6166, bottom: -83, top: 2866 }
  short = Paper(wall_with([], length: 3000))
  expect short.em == 82
    and short.edges == Area { left: -1798, right: 4716, bottom: -492, top: 3028 }
}

test "the room for numbers takes in the wall, is on the paper, and has no dimension in it" (
  wall: Wall,
) {
  paper = Paper(wall)
  room = paper.tag_room
  expect room.holds(Area { left: 0, right: wall.length, bottom: 0, top: wall.height })
  expect paper.edges.holds(room)
  expect paper.height_line < room.left and paper.length_line < paper.chain_line < room.bottom
}
