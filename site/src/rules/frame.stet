// Builds a wall's whole frame. The claims here are the page's main promises.
import ./lintels { Lintel }
import ./noggings { noggings }
import ./openings { Opening, fitted, opening_for }
import ./packing { Packing, packings }
import ./plates { plates }
import ./posts { Row, has_no_wide_gap }
import ./promises {
  are_gaps_packed, has_entered_size, has_room, is_between_ends, is_bridged, is_full_depth,
  is_hole_of, is_lintel_of, is_packing_of, is_plate_level, is_timber_or_hole, is_too_short,
  leaves_a_scrap, needs_backing,
}
import ./set_out { set_out }
import ./timber { Timber }
import ./uprights { lintel, studwork }
import ./wall { Fixture, Sheets, Wall }
import ./warnings { is_left_out, warnings }

pub data Frame {
  openings: List<Opening>,
  junctions: List<Fixture>,
  row: Row,
  timbers: List<Timber>,
  packings: List<Packing>,
}

// Whether there's timber all the way up the line at `x`, apart from in a hole.
spec fn Frame.is_backed(self, wall: Wall, x: Int) -> Bool {
  every y in 0..wall.height { is_timber_or_hole(@timbers, @openings, x, y) }
}

spec fn Frame.has_framed(self, fixture: Fixture) -> Bool {
  if fixture.shape == :junction { return @junctions.has(fixture) }
  any opening in @openings { is_hole_of(opening, fixture) }
}

pub fn Frame.new(wall: Wall, lintels: [Lintel]) -> Frame {
  claim terminates
  claim never panics

  // The posts are never further apart than the spacing, and each is really there at every height.
  claim result.row.length == wall.length and result.row.stud == wall.sizes.stud
  claim result.row.is_spaced(wall.sizes.spacing)
  claim every x in 0..wall.length {
    if result.row.is_solid_at(x) { result.is_backed(wall, x) }
  }

  // Said of the timbers alone: no stretch without an upright is wider than the gap between studs.
  spec widest_gap = wall.sizes.spacing - wall.sizes.stud
  claim every from in 0..wall.length - widest_gap {
    any x in from..=from + widest_gap { result.is_backed(wall, x) }
  }

  // The plates run the whole length of the wall.
  claim every x in 0..wall.length {
    every y in 0..wall.height {
      if is_plate_level(wall, y) {
        any timber in result.timbers { timber.covers(x, y) }
      }
    }
  }

  // The bottom plate's joins are at least 300 from every doorway, where the studs allow.
  claim every timber in result.timbers {
    not leaves_a_scrap(wall, result.row.posts, result.openings, timber)
  }

  // Every vertical sheet edge has timber behind it.
  claim every x in 0..wall.length {
    if needs_backing(wall, result.openings, result.junctions, x) { result.is_backed(wall, x) }
  }

  // That's so on both faces, with only the frame's own timber, which is all in the cutting list.
  claim every timber in result.timbers { is_full_depth(wall, result.timbers, timber) }

  // The builder is told how to set each piece of packing.
  claim every timber in result.timbers {
    if timber.role == :lintel_packing { result.packings.any(it => it.timber == timber) }
  }

  // No bay that's 30 or more wide is clear for more than the nogging spacing.
  claim every i in 1..result.row.posts.size {
    (left, right) = (result.row.posts[i - 1].right, result.row.posts[i].left)
    right - left < 30 or is_bridged(wall, result.timbers, result.openings, left, right)
  }

  // Each fixture that has room is framed, where the builder put it.
  claim every index, fixture in wall.fixtures {
    if has_room(wall, lintels, index) { result.has_framed(fixture) }
  }

  // There are no other holes, and no other adjoining walls.
  claim every opening in result.openings {
    any index, fixture in wall.fixtures {
      is_hole_of(opening, fixture) and has_room(wall, lintels, index)
    }
  }

  claim every junction in result.junctions {
    junction.shape == :junction
      and (any index, fixture in wall.fixtures {
        fixture == junction and has_room(wall, lintels, index)
      })
  }

  // Each opening has its lintel, which has no size just when the opening is wider than every row.
  claim every index, fixture in wall.fixtures {
    if fixture.shape != :junction and has_room(wall, lintels, index) {
      any timber in result.timbers {
        is_lintel_of(wall, lintels, timber, fixture)
          and (timber.section is none) == lintels.all(row => row.span < fixture.width)
      }
    }
  }

  // No piece has a size that the builder didn't enter for it, or that doesn't follow from those.
  claim every timber in result.timbers {
    has_entered_size(wall, timber)
      or (any beam in result.timbers { is_packing_of(wall, timber, beam) })
      or (any index, fixture in wall.fixtures {
        is_lintel_of(wall, lintels, timber, fixture) and has_room(wall, lintels, index)
      })
  }

  // Every jack stud and sill stud is long enough to nail.
  claim every timber in result.timbers { not is_too_short(wall, timber) }

  // A gap that's too small for them has a flat packer instead.
  claim are_gaps_packed(wall, result.timbers)

  // Nothing sticks out past an end of the wall, where it would be on no strip of marks.
  claim every timber in result.timbers { is_between_ends(wall, timber) }

  fixtures = fitted(wall, lintels)
  openings = fixtures.filter_map(fixture => opening_for(wall, lintels, fixture))
  junctions = fixtures.filter(fixture => fixture.shape is :junction)
  row = set_out(wall, openings, junctions)
  packed = packings(wall, openings)
  timbers = studwork(wall, openings, row.posts)
    + plates(wall, row, openings)
    + noggings(wall, row, openings, junctions)
    + packed.map(it => it.timber)
  prove every index, fixture in wall.fixtures {
    if has_room(wall, lintels, index) and opening_for(wall, lintels, fixture) is some(opening) {
      timbers.has(lintel(opening)) and is_lintel_of(wall, lintels, lintel(opening), fixture)
    }
  }

  prove every it in packed {
    timbers.has(it.timber) and is_full_depth(wall, timbers, it.timber)
  }

  prove every opening in openings { is_full_depth(wall, timbers, lintel(opening)) }

  prove every from in 0..wall.length - widest_gap {
    any x in from..=from + widest_gap { row.is_solid_at(x) }
  } by {
    has_no_wide_gap(row, wall.sizes.spacing, from)
  }

  Frame { openings, junctions, row, timbers, packings: packed }
}

// Whatever counts as room, nothing that the builder entered goes missing without a warning.
pub proof fn is_framed_or_flagged(wall: Wall, lintels: [Lintel]) {
  claim if Frame(wall, lintels) returns frame and warnings(wall, lintels) returns found {
    every fixture in wall.fixtures {
      frame.has_framed(fixture) or is_left_out(found, fixture.name)
    }
  }
}

// Whichever face he's sheeting, a builder who lays whole sheets from their start never finds an
// edge with nothing to nail it to.
pub proof fn is_ready_for_sheets(wall: Wall, lintels: [Lintel], sheets: Sheets, laid: Int) {
  require wall.other_sheets == sheets
    or (sheets.width == wall.sheet_width and sheets.start == wall.sheet_start)

  spec edge = sheets.start + laid * sheets.width
  claim if 0 < edge < wall.length and Frame(wall, lintels) returns frame {
    every x in 0..wall.length {
      if edge - 15 <= x < edge + 15 { frame.is_backed(wall, x) }
    }
  }

  prove if 0 < edge < wall.length { wall.is_sheet_join(edge) }
}
