// The top and bottom plates, which are joined on a stud if the wall is longer than the timber.
import ./openings { Opening }
import ./posts { Row, has_next_stud }
import ./promises {
  has_entered_size, is_between_ends, is_near_doorway, is_plate_level, leaves_a_scrap,
}
import ./timber { Role, Timber }
import ./wall { Wall }

// A join in the upper top plate is kept this far from any in the plate under it, if it can be.
const lap = 1200

// A piece of plate has to be longer than this.
const longest_stub = 600

// No join is nearer than this to the wall's right end.
const shortest_last_piece = 1200

// The bottom plate is cut out of a doorway, so a join any nearer would leave a jamb stud on a
// scrap.
const doorway_margin = 300

// Each plate is joined by a rule of its own. The upper top plate has the joins of the one under it.
type Layer = bottom | top | upper_top(joins_below: List<Int>)

pub fn plates(wall: Wall, row: Row, openings: [Opening]) -> List<Timber> {
  proved require row.length == wall.length and row.is_spaced(wall.sizes.spacing)
  proved require row.stud == wall.sizes.stud
  claim every timber in result { timber.role is :top_plate | :bottom_plate }
  claim every timber in result {
    has_entered_size(wall, timber) and is_between_ends(wall, timber)
  }

  claim every x in 0..wall.length {
    every y in 0..wall.height {
      if is_plate_level(wall, y) {
        any timber in result { timber.covers(x, y) }
      }
    }
  }

  claim every timber in result { not leaves_a_scrap(wall, row.posts, openings, timber) }

  studs = row.posts.filter(post => post.width() == row.stud)
  centres = studs.map(post => post.left + row.stud / 2)
  prove every x in 0..wall.length - row.stud {
    any centre in centres { x < centre <= x + wall.sizes.spacing }
  } by {
    has_next_stud(row, wall.sizes.spacing, x)
  }

  bottom_joins = choose_joins(wall, openings, centres, :bottom)
  top_joins = choose_joins(wall, openings, centres, :top)

  bottom = plate(wall, :bottom_plate, 0, bottom_joins)
  prove every x: Int {
    is_away_from_doorways(x, openings) == not is_near_doorway(openings, x)
  }

  prove every it in bottom {
    it.right == wall.length or avoids_doorways(wall, centres, openings, it.left, it.right)
  }

  prove every post in row.posts {
    if post.width() == row.stud { centres.has(post.left + row.stud / 2) }
  }

  prove every it in bottom { not leaves_a_scrap(wall, row.posts, openings, it) }

  var timbers = bottom + plate(wall, :top_plate, wall.stud_top(), top_joins)
  if wall.sizes.has_double_top_plate {
    upper_joins = choose_joins(wall, openings, centres, :upper_top(top_joins))
    timbers.append(plate(wall, :top_plate, wall.height - wall.sizes.plate, upper_joins))
  }

  timbers
}

// Whether the joins, from left to right, cut a plate into pieces that the timber is long enough
// for.
spec fn are_in_reach(wall: Wall, joins: [Int], end: Int) -> Bool {
  every i in 0..=joins.size {
    0 < (joins.get(i) else end) - (joins.get(i - 1) else 0) <= wall.sizes.longest_plate
  }
}

// Whether the piece from `start` ends away from the doorways, or has no stud in reach that is.
spec fn avoids_doorways(
  wall: Wall,
  centres: [Int],
  openings: [Opening],
  start: Int,
  end: Int,
) -> Bool {
  furthest = min(start + wall.sizes.longest_plate, wall.length - shortest_last_piece)
  is_away_from_doorways(end, openings)
    or (every x in centres {
      if start + longest_stub < x <= furthest { not is_away_from_doorways(x, openings) }
    })
}

// Of the studs in reach, each join takes those that best meet its plate's own rule, then those that
// are outside every opening if there are any, and then the furthest.
fn choose_joins(wall: Wall, openings: [Opening], centres: [Int], layer: Layer) -> List<Int> {
  proved require every x in 0..wall.length - shortest_last_piece {
    any centre in centres { x < centre <= x + wall.sizes.spacing }
  }

  proved require if layer is :upper_top(below) {
    every join in below { 0 < join < wall.length }
  }

  claim are_in_reach(wall, result, wall.length)
  claim every join in result { 0 < join < wall.length }
  claim every i in 0..result.size {
    if layer is :bottom {
      avoids_doorways(wall, centres, openings, result.get(i - 1) else 0, result[i])
    }
  }

  var joins = List<Int>(), start = 0
  while wall.length - start > wall.sizes.longest_plate {
    invariant start == (joins.last() else 0) and start < wall.length
    invariant every i in 0..joins.size {
      0 < joins[i] - (joins.get(i - 1) else 0) <= wall.sizes.longest_plate
    }

    invariant every i in 0..joins.size {
      if layer is :bottom {
        avoids_doorways(wall, centres, openings, joins.get(i - 1) else 0, joins[i])
      }
    }

    furthest = min(start + wall.sizes.longest_plate, wall.length - shortest_last_piece)
    prove any centre in centres { start + longest_stub < centre <= furthest }
    in_reach = centres.filter(x => start + longest_stub < x <= furthest)
    start = in_reach.max_by(x => (layer.merit(x, openings), is_outside_openings(x, openings), x))
      else panic("a plate always spans a bay")
    joins.push(start)
  }

  joins
}

// How well a join at `x` meets the plate's own rule. More is better.
fn Layer.merit(self, x: Int, openings: [Opening]) -> Int {
  match self {
    :bottom => if is_away_from_doorways(x, openings) { 1 } else { 0 }
    :top => 0
    :upper_top(joins_below) => lap_at(x, joins_below)
  }
}

fn is_away_from_doorways(x: Int, openings: [Opening]) -> Bool {
  openings.all(
    it => it.is_window or x <= it.left - doorway_margin or it.right + doorway_margin <= x
  )
}

fn is_outside_openings(x: Int, openings: [Opening]) -> Bool {
  not openings.any(opening => opening.left <= x < opening.right)
}

// How far `x` is from the nearest join below. More than a full lap is no better.
fn lap_at(x: Int, joins_below: [Int]) -> Int {
  min(joins_below.map(join => (join - x).abs()).min() else lap, lap)
}

fn plate(wall: Wall, role: Role, bottom: Int, joins: [Int]) -> List<Timber> {
  proved require role is :top_plate | :bottom_plate and are_in_reach(wall, joins, wall.length)
  proved require every join in joins { 0 < join < wall.length }
  claim every timber in result { timber.role == role }
  claim every timber in result {
    timber.right == wall.length
      or (any i in 0..joins.size {
        timber.left == (joins.get(i - 1) else 0) and timber.right == joins[i]
      })
  }

  claim every timber in result {
    has_entered_size(wall, timber) and is_between_ends(wall, timber)
  }

  claim every x in 0..wall.length {
    every y in bottom..bottom + wall.sizes.plate {
      any timber in result { timber.covers(x, y) }
    }
  }

  var pieces = List<Timber>(), left = 0
  for at, join in joins {
    invariant left == (joins.get(at - 1) else 0)

    pieces.push(piece(wall, role, bottom, left, join))
    left = join
  }

  pieces.push(piece(wall, role, bottom, left, wall.length))
  pieces
}

fn piece(wall: Wall, role: Role, bottom: Int, left: Int, right: Int) -> Timber {
  thickness = wall.sizes.plate
  Timber { role, section: wall.section(thickness), left, right, bottom, top: bottom + thickness }
}
