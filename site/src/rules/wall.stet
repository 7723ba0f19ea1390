// A wall as its builder describes it. Every measurement is in whole millimetres, along from the
// wall's left end or up from the underside of its bottom plate.
import json { Json }
import ./timber { Section }

pub type Length = Int where 200 <= it <= 20_000, "Enter 200 to 20000 mm."
pub type Height = Int where 300 <= it <= 6000, "Enter 300 to 6000 mm."
pub type Position = Int where 0 <= it <= 20_000, "Enter 0 to 20000 mm."
pub type Width = Int where 50 <= it <= 20_000, "Enter 50 to 20000 mm."
pub type Rise = Int where 100 <= it <= 6000, "Enter 100 to 6000 mm."
pub type Spacing = Int where 200 <= it <= 1200, "Enter 200 to 1200 mm."
pub type Thickness = Int where 30 <= it <= 90, "Enter 30 to 90 mm."
pub type Depth = Int where 50 <= it <= 300, "Enter 50 to 300 mm."
pub type SheetWidth = Int where 300 <= it <= 6000, "Enter 300 to 6000 mm."
pub type NoggingSpacing = Int where 400 <= it <= 6000, "Enter 400 to 6000 mm."
pub type PlateLength = Int where 3000 <= it <= 20_000, "Enter 3000 to 20000 mm."

// The engineer's sizes for one wall. Its studs and plates share a depth and a grade.
pub data Sizes {
  depth: Depth = 90,
  stud: Thickness = 45,
  plate: Thickness = 45,
  grade: Text = "MGP10",
  spacing: Spacing = 600,
  nogging_spacing: NoggingSpacing = 1350,
  has_double_top_plate: Bool = true,
  longest_plate: PlateLength = 6000,
}

// A junction is where the end of another wall meets this one.
pub type Shape = door(head: Rise) | window(head: Rise, height: Rise) | junction

// Something that's placed in a wall. A door or a window is measured by its hole in the frame.
pub data Fixture { name: Text, left: Position, width: Width, shape: Shape }

// One face's sheets, which are laid both ways from `start`.
pub data Sheets { width: SheetWidth = 1200, start: Position = 0 }

// Whose sheets meet at a join.
pub table Faces | label: Str {
  first         | "First face"
  other         | "Other face"
  shared        | "Both faces"
}

pub data Wall {
  name: Text,
  length: Length,
  height: Height,
  sizes: Sizes = Sizes {},
  // The first face's sheets are two fields and not a `Sheets`, since saved jobs have them by these
  // names, and would otherwise lose them. `first_sheets` puts the two together.
  sheet_width: SheetWidth = 1200,
  sheet_start: Position = 0,
  // This is none unless the builder says that the other face is different.
  other_sheets: Sheets? = none,
  fixtures: List<Fixture> = [],
  // Whether the timber order covers it.
  is_ticked: Bool = true,
}

pub Wall is Json

pub fn Fixture.right(self) -> Int { @left + @width }

// The top of the bottom plate, where the studs stand.
pub fn Wall.stud_bottom(self) -> Int { @sizes.plate }

// The underside of the top plates, where the studs end.
pub fn Wall.stud_top(self) -> Int {
  @height - if @sizes.has_double_top_plate { 2 * @sizes.plate } else { @sizes.plate }
}

// The wall's own timber, at this thickness.
pub fn Wall.section(self, thickness: Int) -> Section {
  Section { depth: @sizes.depth, thickness, grade: @sizes.grade }
}

pub fn Wall.first_sheets(self) -> Sheets { Sheets { width: @sheet_width, start: @sheet_start } }

// Each face's sheets are laid both ways from their start, and are cut off at the wall's ends.
spec fn Wall.is_first_join(self, x: Int) -> Bool {
  0 < x < @length and (x - @sheet_start) % @sheet_width == 0
}

spec fn Wall.is_other_join(self, x: Int) -> Bool {
  0 < x < @length and @other_sheets is some(other) and (x - other.start) % other.width == 0
}

pub spec fn Wall.is_sheet_join(self, x: Int) -> Bool { @is_first_join(x) or @is_other_join(x) }

fn Sheets.meet_at(self, x: Int) -> Bool { x % @width == @start % @width }

// Both faces' joins from left to right, with a shared one once.
pub fn Wall.sheet_joins(self) -> List<Int> {
  claim every x in 0..@length {
    if @is_sheet_join(x) { result.has(x) }
  }

  claim every x in result { @is_sheet_join(x) }
  claim every i in 1..result.size { result[i - 1] < result[i] }

  var joins = List<Int>()
  first = @first_sheets()
  other = @other_sheets else first
  for x in 1..@length {
    if first.meet_at(x) or other.meet_at(x) { joins.push(x) }
  }

  joins
}

pub fn Wall.faces_at(self, join: Int) -> Faces {
  claim if @is_sheet_join(join) {
    (result != :other) == @is_first_join(join) and (result != :first) == @is_other_join(join)
  }

  other = @other_sheets else return :first
  if not other.meet_at(join) { return :first }
  if @first_sheets().meet_at(join) { :shared } else { :other }
}

pub fn Wall.first_joins(self) -> List<Int> {
  claim every x: Int { result.has(x) == @is_first_join(x) }
  claim every i in 1..result.size { result[i - 1] < result[i] }

  @sheet_joins().filter(x => @faces_at(x) != :other)
}

pub fn Wall.other_joins(self) -> List<Int> {
  claim every x: Int { result.has(x) == @is_other_join(x) }
  claim every i in 1..result.size { result[i - 1] < result[i] }

  @sheet_joins().filter(x => @faces_at(x) != :first)
}

// If the other face has no joins of its own, the frame is given just the first face's to back.
pub proof fn adds_no_joins(wall: Wall) {
  require every x in 0..wall.length {
    if wall.is_other_join(x) { wall.is_first_join(x) }
  }

  spec one_face = Wall { ..wall, other_sheets: none }
  claim wall.sheet_joins() == one_face.sheet_joins()

  (both, first) = (wall.sheet_joins(), one_face.sheet_joins())
  prove every x in both { first.has(x) }
  prove every x in first { both.has(x) }
  same_members_sorted(both, first, (a, b) => a < b)
}
