// Decides where a wall's posts go. Those that can't move are placed first, so that the rest can
// share them.
import ./openings { Opening }
import ./posts { Row }
import ./promises { is_beside, is_in_corner, needs_backing }
import ./wall { Fixture, Wall }

// How much timber a sheet gets behind its edge, at the least. A stud that's centred on a join gives
// each sheet half its thickness, which is never less.
const sheet_bearing = 15

// How much timber shows beside an adjoining wall, to fix the lining to in the corner.
const corner_bearing = 25

pub fn set_out(wall: Wall, openings: [Opening], junctions: [Fixture]) -> Row {
  claim result.length == wall.length and result.stud == wall.sizes.stud
  claim result.is_spaced(wall.sizes.spacing)
  claim every x in 0..wall.length {
    if needs_backing(wall, openings, junctions, x) { result.is_solid_at(x) }
  }

  var row = Row(wall.length, wall.sizes.stud)
  add_jambs(edit row, openings)
  add_kings(edit row, openings)
  back_corners(edit row, junctions)
  back_joins(edit row, wall.sheet_joins())
  row.fill(wall.sizes.spacing)
  row
}

fn add_jambs(edit row: Row, openings: [Opening]) {
  claim row.has_grown_from(old row)
  claim every opening in openings {
    every x in 0..row.length {
      if is_beside(opening, x) { row.is_solid_at(x) }
    }
  }

  for opening in openings {
    row.back(opening.lintel_left(), opening.left, opening.lintel_left(), :common)
    row.back(opening.right, opening.lintel_right(), opening.right, :common)
  }
}

// The kings go in after every jamb, so that none takes the place of a neighbour's jamb.
fn add_kings(edit row: Row, openings: [Opening]) {
  claim row.has_grown_from(old row)

  stud = row.stud
  for opening in openings {
    for left in [opening.lintel_left() - stud, opening.lintel_right()] {
      row.back(left, left + stud, left, :king)
    }
  }
}

fn back_corners(edit row: Row, junctions: [Fixture]) {
  claim row.has_grown_from(old row)
  claim every junction in junctions {
    every x in 0..row.length {
      if is_in_corner(junction, x) { row.is_solid_at(x) }
    }
  }

  stud = row.stud
  for junction in junctions {
    (left, right) = (junction.left, junction.right())
    row.back(left - corner_bearing, left, left - stud, :junction)
    row.back(right, right + corner_bearing, right, :junction)
  }
}

fn back_joins(edit row: Row, joins: [Int]) {
  claim row.has_grown_from(old row)

  claim every join in joins {
    every x in 0..row.length {
      if join - sheet_bearing <= x < join + sheet_bearing { row.is_solid_at(x) }
    }
  }

  stud = row.stud
  for join in joins {
    row.back(join - sheet_bearing, join + sheet_bearing, join - stud / 2, :common)
  }
}
