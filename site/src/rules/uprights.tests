import ./frame { Frame }
import ./job { example_job }
import ./wall { Fixture, Height, Rise, Width }

// An everyday wall, whose wide window leaves little room above its lintel.
fn low_wall(height: Height = 2440, width: Width = 2100, window_height: Rise = 1200) -> Wall {
  window = Fixture { name: "W1", left: 750, width, shape: :window(2100, window_height) }
  Wall { name: "Low", length: 3600, height, fixtures: [window] }
}

fn timbers_of(wall: Wall) -> List<Timber> { Frame(wall, example_job().lintels).timbers }

// The size and the length of each piece of a part.
fn cuts(wall: Wall, part: Str) -> List<Text> {
  found = timbers_of(wall).filter(it => it.role.label == part)
  found.map(it => "{it.section?.text() else "no size"}, {it.length()}")
}

test "a gap of 10 above a lintel has one flat packer, and no jack studs" {
  wall = low_wall()
  expect cuts(wall, "Jack stud") == []
  expect cuts(wall, "Flat packer") == ["90 × 10 MGP10, 2280"]
  expect cuts(wall, "Lintel packing") == ["240 × 45 MGP10, 2280"]
  expect timbers_of(wall).size == 24
}

test "a gap of 20 under a sill trimmer has one flat packer, and no sill studs" {
  wall = low_wall(height: 2700, window_height: 1990)
  expect cuts(wall, "Sill stud") == []
  expect cuts(wall, "Flat packer") == ["90 × 20 MGP10, 2100"]
  expect cuts(wall, "Jack stud") == List.filled(7, Text("90 × 45 MGP10, 270"))
  expect timbers_of(wall).size == 28
}
