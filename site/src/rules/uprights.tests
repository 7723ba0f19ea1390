import ./cutting { cutting_list, totals }
import ./frame { Frame }
import ./job { example_job }
import ./marks { Plate, strips }
import ./wall { Fixture, Height, Rise, Sizes, Width }

// An everyday wall, whose wide window leaves little room above its lintel.
fn low_wall(height: Height = 2440, width: Width = 2100, window_height: Rise = 1200) -> Wall {
  window = Fixture { name: "W1", left: 750, width, shape: :window(2100, window_height) }
  Wall { name: "Low", length: 3600, height, fixtures: [window] }
}

fn timbers_of(wall: Wall) -> List<Timber> { Frame(wall, example_job().lintels).timbers }

// The size and the length of each piece of a part.
fn cuts(wall: Wall, part: Str) -> List<Text> {
  found = timbers_of(wall).filter(it => it.role.label == part)
  found.map(it => "{it.section?.text() else "no size"}, {it.length()}")
}

fn marks_on(wall: Wall, plate: Plate) -> Text {
  marks = strips(wall, timbers_of(wall)).flat_map(strip => strip.marks_on(plate))
  marks.map(mark => "{mark.at}{mark.role.letter}").join(" ")
}

test "a gap of 10 above a lintel has one flat packer, and no jack studs" {
  wall = low_wall()
  expect cuts(wall, "Jack stud") == []
  expect cuts(wall, "Flat packer") == ["90 × 10 MGP10, 2280"]
  expect cuts(wall, "Lintel packing") == ["240 × 45 MGP10, 2280"]
  expect timbers_of(wall).size == 24
  expect marks_on(wall, :top) == "0X 307X 615K 2940K 3247X 3555X"
}

test "a gap of 20 under a sill trimmer has one flat packer, and no sill studs" {
  wall = low_wall(height: 2700, window_height: 1990)
  expect cuts(wall, "Sill stud") == []
  expect cuts(wall, "Flat packer") == ["90 × 20 MGP10, 2100"]
  expect cuts(wall, "Jack stud") == List.filled(7, Text("90 × 45 MGP10, 270"))
  expect timbers_of(wall).size == 28
  expect marks_on(wall, :bottom) == "0X 307X 615K 660J 705J 2850J 2895J 2940K 3247X 3555X"
}

fn above_lintel(height: Height) -> (Int, List<Text>, List<Text>) {
  wall = low_wall(height: height)
  (timbers_of(wall).size, cuts(wall, "Flat packer"), cuts(wall, "Jack stud"))
}

test above_lintel {
  2430 => (23, [], [])
  2431 => (24, ["90 × 1 MGP10, 2280"], [])
  2475 => (24, ["90 × 45 MGP10, 2280"], [])
  2476 => (30, [], List.filled(7, Text("90 × 45 MGP10, 46")))
}

fn under_sill(window_height: Rise) -> (List<Text>, List<Text>) {
  wall = low_wall(height: 2700, window_height: window_height)
  (cuts(wall, "Flat packer"), cuts(wall, "Sill stud"))
}

test under_sill {
  2010 => ([], [])
  2009 => (["90 × 1 MGP10, 2100"], [])
  1965 => (["90 × 45 MGP10, 2100"], [])
  1964 => ([], List.filled(3, Text("90 × 45 MGP10, 46")))
}

test "a flat packer stays out of the metres, even when it's a stud's size" {
  lengths = totals(cutting_list(timbers_of(low_wall(height: 2475))))
  expect lengths.map((section, length) => (section.text(), length))
    == [("90 × 45 MGP10", 38_640), ("240 × 45 LVL", 2280), ("240 × 45 MGP10", 2280)]
}

test "a flat packer and a lintel's packing follow the wall's own sizes" {
  wall = Wall { ..low_wall(), sizes: Sizes { depth: 70, stud: 35, plate: 35 } }
  expect cuts(wall, "Flat packer") == ["70 × 30 MGP10, 2240"]
  expect cuts(wall, "Lintel packing") == ["240 × 25 MGP10, 2240"]
  expect timbers_of(wall).size == 24
}

test "a lintel with no size has no packing and no flat packer, though its sill may have one" {
  wall = low_wall(width: 2200)
  expect cuts(wall, "Lintel") == ["no size, 2380"]
  expect cuts(wall, "Lintel packing") == [] and cuts(wall, "Flat packer") == []
  expect timbers_of(wall).size == 20
  expect cuts(low_wall(width: 2200, window_height: 1990), "Flat packer") == ["90 × 20 MGP10, 2200"]
}
