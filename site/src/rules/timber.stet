// One piece of a frame. The drawing and the cutting list are both made from a list of these.
import json { Json }

pub table Role   | label: Str       | is_upright: Bool | letter: Str {
  bottom_plate   | "Bottom plate"   | false            | ""
  top_plate      | "Top plate"      | false            | ""
  stud           | "Common stud"    | true             | "X"
  king           | "King stud"      | true             | "K"
  junction_stud  | "Junction stud"  | true             | "T"
  jamb           | "Jamb stud"      | true             | "J"
  lintel         | "Lintel"         | false            | ""
  lintel_packing | "Lintel packing" | false            | ""
  sill           | "Sill trimmer"   | false            | ""
  sill_stud      | "Sill stud"      | true             | "S"
  jack           | "Jack stud"      | true             | "C"
  packer         | "Packer"         | true             | "P"
  flat_packer    | "Flat packer"    | false            | ""
  nogging        | "Nogging"        | false            | ""
  block          | "Junction block" | false            | ""
}

pub data Section { depth: Int, thickness: Int, grade: Text }
pub Section is Json

pub fn Section.text(self) -> Text { "{@depth} × {@thickness} {@grade}".trim() }

// Rounds up, since this is a length to buy.
pub fn metres(millimetres: Int) -> Text {
  tenths = millimetres.ceil_div(100)
  "{tenths / 10}.{tenths % 10} m"
}

// Only a lintel that the table doesn't cover has no section.
pub data Timber { role: Role, section: Section?, left: Int, right: Int, bottom: Int, top: Int }

pub fn Timber.length(self) -> Int {
  if @role.is_upright { @top - @bottom } else { @right - @left }
}

pub spec fn Timber.covers(self, x: Int, y: Int) -> Bool {
  @left <= x < @right and @bottom <= y < @top
}
