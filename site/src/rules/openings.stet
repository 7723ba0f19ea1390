// Works out the frame that each door and window needs, and whether there's room for it.
import ./lintels { Lintel, lintel_for }
import ./promises { are_clear, has_room }
import ./wall { Fixture, Position, Rise, Wall }

// An opening with no size for its lintel still has to leave some room for one.
pub const least_lintel_depth = 20

pub data Opening {
  name: Text,
  left: Position,
  right: Int,
  sill: Int,
  head: Rise,
  is_window: Bool,
  // How far the lintel runs past each side of the hole, over the jamb studs.
  bearing: Int,
  // This is none if the table doesn't cover the opening.
  lintel: Lintel?,
  lintel_top: Int,
}
  where left < right <= 40_000
    and (is_window or sill == 0)
    and 30 <= bearing <= 360
    and -6000 <= sill < head < lintel_top <= 7000

// Why a fixture can't be framed. The wall is then framed as if it weren't there.
pub type Misfit = past_end | too_high | too_low | clash(other: Text)

pub fn Opening.lintel_left(self) -> Int { @left - @bearing }

pub fn Opening.lintel_right(self) -> Int { @right + @bearing }

// Returns none for a junction.
pub fn opening_for(wall: Wall, lintels: [Lintel], fixture: Fixture) -> Opening? {
  (sill, head) = match fixture.shape {
    :door(top) => (0, top)
    :window(top, height) => (top - height, top)
    :junction => return none
  }

  // With no size, all the room up to the plates is kept for the lintel, on the most jamb studs that
  // the table has.
  lintel = lintel_for(lintels, fixture.width)
  jambs: Int = lintel?.jambs else lintels.map(row => row.jambs).max() else 1
  depth: Int = lintel?.depth else max(wall.stud_top() - head, least_lintel_depth)
  Opening {
    name: fixture.name,
    left: fixture.left,
    right: fixture.right(),
    sill,
    head,
    is_window: fixture.shape is :window(_, _),
    bearing: jambs * wall.sizes.stud,
    lintel,
    lintel_top: head + depth,
  }
}

pub fn misfit(wall: Wall, lintels: [Lintel], index: Int) -> Misfit? {
  require 0 <= index < wall.fixtures.size
  claim (result is none) == has_room(wall, lintels, index)

  fixture = wall.fixtures[index]
  if fixture.right() > wall.length { return :past_end }
  if opening_for(wall, lintels, fixture) is some(opening) {
    stud = wall.sizes.stud
    if opening.lintel_left() < stud or opening.lintel_right() > wall.length - stud {
      return :past_end
    }

    if opening.lintel_top > wall.stud_top() { return :too_high }
    if opening.is_window and opening.sill - stud < wall.stud_bottom() { return :too_low }
  }

  for other_index, other in wall.fixtures {
    if other_index != index and clash(wall, lintels, fixture, other) { return :clash(other.name) }
  }

  none
}

// Two openings need room for one king stud to share, and a wall can't end in a hole. Junctions may
// overlap, since they can be on opposite faces.
fn clash(wall: Wall, lintels: [Lintel], a: Fixture, b: Fixture) -> Bool {
  claim result == not are_clear(wall, lintels, a, b)

  stud = wall.sizes.stud
  match (opening_for(wall, lintels, a), opening_for(wall, lintels, b)) {
    (some(first), some(second)) => first.lintel_left() < second.lintel_right() + stud
      and second.lintel_left() < first.lintel_right() + stud
    (none, none) => false
    else => a.left < b.right() and b.left < a.right()
  }
}

// The fixtures that there's room to frame.
pub fn fitted(wall: Wall, lintels: [Lintel]) -> List<Fixture> {
  claim every index in 0..wall.fixtures.size {
    if has_room(wall, lintels, index) { result.has(wall.fixtures[index]) }
  }

  claim every fixture in result {
    any index in 0..wall.fixtures.size {
      wall.fixtures[index] == fixture and has_room(wall, lintels, index)
    }
  }

  var fixtures = List<Fixture>()
  for index, fixture in wall.fixtures {
    if misfit(wall, lintels, index) is none { fixtures.push(fixture) }
  }

  fixtures
}
