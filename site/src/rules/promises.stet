// The terms that the claims are written in, worded from README.md. They repeat some of the code's
// sums and numbers on purpose, so that one slip can't change both the frame and what judges it.
// They share only `lintel_for`, whose own claims say which row it gives.
import ./lintels { Lintel, lintel_for }
import ./openings { Opening }
import ./posts { Post }
import ./timber { Role, Section, Timber }
import ./wall { Fixture, Wall }

pub spec fn under_top_plates(wall: Wall) -> Int {
  wall.height - wall.sizes.plate * if wall.sizes.has_double_top_plate { 2 } else { 1 }
}

// The bottom and the top of a door's or a window's hole.
spec fn hole_levels(fixture: Fixture) -> (Int, Int) {
  match fixture.shape {
    :door(head) => (0, head)
    :window(head, height) => (head - height, head)
    :junction => (0, 0)
  }
}

pub spec fn is_hole_of(opening: Opening, fixture: Fixture) -> Bool {
  fixture.shape != :junction
    and opening.name == fixture.name
    and opening.is_window == (fixture.shape is :window(_, _))
    and (opening.sill, Int(opening.head)) == hole_levels(fixture)
    and opening.left == fixture.left
    and opening.right == fixture.left + fixture.width
}

// The width of the jamb studs on each side. With no row, it's the most that any row asks for.
spec fn jambs_width(wall: Wall, lintels: [Lintel], fixture: Fixture) -> Int {
  jambs: Int = match lintel_for(lintels, fixture.width) {
    some(row) => row.jambs
    none => lintels.map(row => row.jambs).max() else 1
  }

  jambs * wall.sizes.stud
}

// Whether a fixture is inside the wall, with its kings, its jambs, its lintel and its sill trimmer.
pub spec fn is_inside(wall: Wall, lintels: [Lintel], fixture: Fixture) -> Bool {
  if fixture.shape == :junction { return fixture.left + fixture.width <= wall.length }

  side = jambs_width(wall, lintels, fixture) + wall.sizes.stud
  (sill, head) = hole_levels(fixture)
  lintel_depth: Int = lintel_for(lintels, fixture.width)?.depth else 20
  side <= fixture.left
    and fixture.left + fixture.width + side <= wall.length
    and head + lintel_depth <= under_top_plates(wall)
    and (fixture.shape is :door(_) or wall.sizes.plate + wall.sizes.stud <= sill)
}

pub spec fn are_clear(wall: Wall, lintels: [Lintel], a: Fixture, b: Fixture) -> Bool {
  gap = max(b.left - (a.left + a.width), a.left - (b.left + b.width))
  match (a.shape, b.shape) {
    (:junction, :junction) => true
    (:junction, _) | (_, :junction) => gap >= 0
    else => gap >= jambs_width(wall, lintels, a) + wall.sizes.stud + jambs_width(wall, lintels, b)
  }
}

pub spec fn has_room(wall: Wall, lintels: [Lintel], index: Int) -> Bool {
  require 0 <= index < wall.fixtures.size

  is_inside(wall, lintels, wall.fixtures[index])
    and (every other in 0..wall.fixtures.size {
      other == index or are_clear(wall, lintels, wall.fixtures[index], wall.fixtures[other])
    })
}

// Whether a sheet's edge has to be fixed here: at a join, at an end of the wall, beside a hole or
// in a corner.
pub spec fn needs_backing(wall: Wall, openings: [Opening], junctions: [Fixture], x: Int) -> Bool {
  x < 15
    or x >= wall.length - 15
    or (any join in 0..wall.length { wall.is_sheet_join(join) and join - 15 <= x < join + 15 })
    or (any opening in openings { is_beside(opening, x) })
    or (any junction in junctions { is_in_corner(junction, x) })
}

pub spec fn is_beside(opening: Opening, x: Int) -> Bool {
  opening.left - 15 <= x < opening.left or opening.right <= x < opening.right + 15
}

pub spec fn is_in_corner(junction: Fixture, x: Int) -> Bool {
  right = junction.left + junction.width
  junction.left - 25 <= x < junction.left or right <= x < right + 25
}

pub spec fn is_in_hole(opening: Opening, x: Int, y: Int) -> Bool {
  opening.left <= x < opening.right and opening.sill <= y < opening.head
}

// Whether a point on the wall's face has timber behind it, or is in a hole and so needs none.
pub spec fn is_timber_or_hole(timbers: [Timber], openings: [Opening], x: Int, y: Int) -> Bool {
  (any timber in timbers { timber.covers(x, y) })
    or (any opening in openings { is_in_hole(opening, x, y) })
}

pub spec fn is_plate_level(wall: Wall, y: Int) -> Bool {
  0 <= y < wall.sizes.plate or under_top_plates(wall) <= y < wall.height
}

pub spec fn is_near_doorway(openings: [Opening], x: Int) -> Bool {
  any opening in openings {
    not opening.is_window and opening.left - 300 < x < opening.right + 300
  }
}

// Whether a piece of bottom plate stops within 300 of a doorway, though it could have been joined
// on a stud that's clear of them all.
pub spec fn leaves_a_scrap(wall: Wall, posts: [Post], openings: [Opening], timber: Timber) -> Bool {
  timber.role == :bottom_plate
    and timber.right < wall.length
    and is_near_doorway(openings, timber.right)
    and (any post in posts {
      middle = post.left + wall.sizes.stud / 2
      post.right - post.left == wall.sizes.stud
        and 600 < middle - timber.left <= wall.sizes.longest_plate
        and wall.length - middle >= 1200
        and not is_near_doorway(openings, middle)
    })
}

pub spec fn stands_up(role: Role) -> Bool {
  role is :stud | :king | :junction_stud | :jamb | :sill_stud | :jack | :packer
}

// The side of a timber's rectangle that its grain runs along.
pub spec fn drawn_length(timber: Timber) -> Int {
  if stands_up(timber.role) { timber.top - timber.bottom } else { timber.right - timber.left }
}

spec fn drawn_thickness(timber: Timber) -> Int {
  if stands_up(timber.role) { timber.right - timber.left } else { timber.top - timber.bottom }
}

// A jack stud or a sill stud that's no longer than it's thick would split at the first nail.
pub spec fn is_too_short(wall: Wall, timber: Timber) -> Bool {
  timber.role is :jack | :sill_stud and drawn_length(timber) <= wall.sizes.stud
}

// How far a timber reaches from one face of the wall towards the other. A lintel and its packing
// stand on edge.
spec fn through_wall(timber: Timber) -> Int? {
  section = try timber.section
  if timber.role is :lintel | :lintel_packing { section.thickness } else { section.depth }
}

spec fn are_side_by_side(a: Timber, b: Timber) -> Bool {
  a.role != b.role and (a.left, a.right, a.bottom, a.top) == (b.left, b.right, b.bottom, b.top)
}

// Whether a timber reaches both faces of the wall, by itself or with one that lies beside it. A
// lintel with no size is flagged instead.
pub spec fn is_full_depth(wall: Wall, timbers: [Timber], timber: Timber) -> Bool {
  through = through_wall(timber) else return true
  through >= wall.sizes.depth
    or (any other in timbers {
      are_side_by_side(timber, other)
        and through_wall(other) is some(rest)
        and through + rest == wall.sizes.depth
    })
}

pub spec fn is_between_ends(wall: Wall, timber: Timber) -> Bool {
  0 <= timber.left < timber.right <= wall.length
}

// Whether a piece has the size that the builder entered for its part, both as it's drawn and as
// it's listed. The sizes of a lintel and its packing come from the table instead.
pub spec fn has_entered_size(wall: Wall, timber: Timber) -> Bool {
  (sizes, thickness) = (wall.sizes, drawn_thickness(timber))
  suits_its_part = match timber.role {
    :lintel | :lintel_packing => false
    :top_plate | :bottom_plate =>
      thickness == sizes.plate and drawn_length(timber) <= sizes.longest_plate
    :packer => 0 < thickness < sizes.stud
    :flat_packer => 0 < thickness <= sizes.stud
    else => thickness == sizes.stud
  }

  suits_its_part
    and drawn_length(timber) > 0
    and timber.section is some(section)
    and is_section(section, sizes.depth, thickness, sizes.grade)
}

spec fn is_section(section: Section, depth: Int, thickness: Int, grade: Str) -> Bool {
  section.depth == depth and section.thickness == thickness and section.grade == grade
}

// A lintel sits at the head, and runs over the jambs. It has its row's size, or if no row covers
// the opening, it has none and reaches the top plates.
pub spec fn is_lintel_of(wall: Wall, lintels: [Lintel], timber: Timber, fixture: Fixture) -> Bool {
  has_its_size = match lintel_for(lintels, fixture.width) {
    some(row) => timber.top - timber.bottom == row.depth
      and timber.section is some(section)
      and is_section(section, row.depth, row.thickness, row.grade)
    none => timber.section is none and timber.top == under_top_plates(wall)
  }

  has_its_size
    and fixture.shape != :junction
    and timber.role == :lintel
    and timber.bottom == hole_levels(fixture).1
    and timber.left == fixture.left - jambs_width(wall, lintels, fixture)
    and timber.right == fixture.left + fixture.width + jambs_width(wall, lintels, fixture)
}

pub spec fn is_thin_lintel(wall: Wall, timber: Timber) -> Bool {
  timber.role == :lintel and timber.section is some(beam) and beam.thickness < wall.sizes.depth
}

// Packing lies beside the whole of a thin lintel, and is as thick as what the lintel lacks.
pub spec fn is_packing_of(wall: Wall, timber: Timber, lintel: Timber) -> Bool {
  is_thin_lintel(wall, lintel)
    and timber.role == :lintel_packing
    and are_side_by_side(timber, lintel)
    and lintel.section is some(beam)
    and timber.section is some(section)
    and is_section(section, beam.depth, wall.sizes.depth - beam.thickness, wall.sizes.grade)
}

// The bottom and the top of the gap between a lintel or a sill trimmer and its plate.
spec fn gap_to_plate(wall: Wall, beam: Timber) -> (Int, Int) {
  if beam.role == :lintel {
    (beam.top, under_top_plates(wall))
  } else {
    (wall.sizes.plate, beam.bottom)
  }
}

pub spec fn has_small_gap(wall: Wall, beam: Timber) -> Bool {
  (bottom, top) = gap_to_plate(wall, beam)
  beam.role is :lintel | :sill and 1 <= top - bottom <= wall.sizes.stud
}

// A flat packer fills a small gap, for the whole length of the lintel or the sill trimmer.
pub spec fn is_flat_packer_of(wall: Wall, timber: Timber, beam: Timber) -> Bool {
  has_small_gap(wall, beam)
    and timber.role == :flat_packer
    and (timber.left, timber.right) == (beam.left, beam.right)
    and (timber.bottom, timber.top) == gap_to_plate(wall, beam)
}

// Whether every small gap has a flat packer, and there are no others.
pub spec fn are_gaps_packed(wall: Wall, timbers: [Timber]) -> Bool {
  (every beam in timbers {
    if has_small_gap(wall, beam) {
      any it in timbers { is_flat_packer_of(wall, it, beam) }
    }
  })
    and (every it in timbers {
      if it.role == :flat_packer {
        any beam in timbers { is_flat_packer_of(wall, it, beam) }
      }
    })
}

// Whether every stretch of the bay that's taller than the nogging spacing has a timber across it,
// or runs into a hole.
pub spec fn is_bridged(
  wall: Wall,
  timbers: [Timber],
  openings: [Opening],
  left: Int,
  right: Int,
) -> Bool {
  every from in wall.sizes.plate..under_top_plates(wall) - wall.sizes.nogging_spacing {
    to = from + wall.sizes.nogging_spacing
    (any it in timbers {
      it.left <= left and right <= it.right and it.bottom <= to and from < it.top
    })
      or (any it in openings {
        it.left <= left and right <= it.right and it.sill <= to and from < it.head
      })
  }
}
