// The terms that the claims are written in, worded from README.md. They repeat some of the code's
// sums and numbers on purpose, so that one slip can't change both the frame and what judges it.
// They share only `lintel_for`, whose own claims say which row it gives.
import ./lintels { Lintel, lintel_for }
import ./openings { Opening }
import ./wall { Fixture, Wall }

pub spec fn under_top_plates(wall: Wall) -> Int {
  wall.height - wall.sizes.plate * if wall.sizes.has_double_top_plate { 2 } else { 1 }
}

// The bottom and the top of a door's or a window's hole.
spec fn hole_levels(fixture: Fixture) -> (Int, Int) {
  match fixture.shape {
    :door(head) => (0, head)
    :window(head, height) => (head - height, head)
    :junction => (0, 0)
  }
}

pub spec fn is_hole_of(opening: Opening, fixture: Fixture) -> Bool {
  fixture.shape != :junction
    and opening.name == fixture.name
    and opening.is_window == (fixture.shape is :window(_, _))
    and (opening.sill, Int(opening.head)) == hole_levels(fixture)
    and opening.left == fixture.left
    and opening.right == fixture.left + fixture.width
}

// The width of the jamb studs on each side. With no row, it's the most that any row asks for.
spec fn jambs_width(wall: Wall, lintels: [Lintel], fixture: Fixture) -> Int {
  jambs: Int = match lintel_for(lintels, fixture.width) {
    some(row) => row.jambs
    none => lintels.map(row => row.jambs).max() else 1
  }

  jambs * wall.sizes.stud
}

// Whether a fixture is inside the wall, with its kings, its jambs, its lintel and its sill trimmer.
spec fn is_inside(wall: Wall, lintels: [Lintel], fixture: Fixture) -> Bool {
  if fixture.shape == :junction { return fixture.left + fixture.width <= wall.length }

  side = jambs_width(wall, lintels, fixture) + wall.sizes.stud
  (sill, head) = hole_levels(fixture)
  lintel_depth: Int = lintel_for(lintels, fixture.width)?.depth else 20
  side <= fixture.left
    and fixture.left + fixture.width + side <= wall.length
    and head + lintel_depth <= under_top_plates(wall)
    and (fixture.shape is :door(_) or wall.sizes.plate + wall.sizes.stud <= sill)
}

pub spec fn are_clear(wall: Wall, lintels: [Lintel], a: Fixture, b: Fixture) -> Bool {
  gap = max(b.left - (a.left + a.width), a.left - (b.left + b.width))
  match (a.shape, b.shape) {
    (:junction, :junction) => true
    (:junction, _) | (_, :junction) => gap >= 0
    else => gap >= jambs_width(wall, lintels, a) + wall.sizes.stud + jambs_width(wall, lintels, b)
  }
}

pub spec fn has_room(wall: Wall, lintels: [Lintel], index: Int) -> Bool {
  require 0 <= index < wall.fixtures.size

  is_inside(wall, lintels, wall.fixtures[index])
    and (every other in 0..wall.fixtures.size {
      other == index or are_clear(wall, lintels, wall.fixtures[index], wall.fixtures[other])
    })
}
