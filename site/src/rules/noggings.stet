// The short horizontal pieces between studs: rows of noggings, and blocks to nail other walls to.
import ./openings { Opening }
import ./posts { Row }
import ./promises { has_entered_size, is_between_ends, under_top_plates }
import ./timber { Timber }
import ./wall { Fixture, NoggingSpacing, Wall }

// A shorter piece would split when it was nailed.
const shortest_nogging = 30

const block_spacing = 900

// The gap between two posts.
data Bay { left: Int, right: Int, is_junction: Bool, is_raised: Bool } where 0 <= left < right

// Whether the stretch of a bay that starts `from` this height, and is taller than the nogging
// spacing, meets one of the timbers or an opening's frame.
spec fn is_interrupted(
  wall: Wall,
  timbers: [Timber],
  openings: [Opening],
  left: Int,
  right: Int,
  from: Int,
) -> Bool {
  to = from + wall.sizes.nogging_spacing
  (any it in timbers {
    it.left == left and it.right == right and it.bottom <= to and from < it.top
  })
    or (any it in openings {
      it.left <= left
        and right <= it.right
        and it.sill - wall.sizes.stud <= to
        and from < it.lintel_top
    })
}

pub spec fn is_nogged(
  wall: Wall,
  timbers: [Timber],
  openings: [Opening],
  left: Int,
  right: Int,
) -> Bool {
  every from in wall.sizes.plate..under_top_plates(wall) - wall.sizes.nogging_spacing {
    is_interrupted(wall, timbers, openings, left, right, from)
  }
}

pub fn noggings(wall: Wall, row: Row, openings: [Opening], junctions: [Fixture]) -> List<Timber> {
  proved require row.length == wall.length
  claim every timber in result { timber.role is :nogging | :block }
  claim every timber in result {
    has_entered_size(wall, timber) and is_between_ends(wall, timber)
  }

  claim every i in 1..row.posts.size {
    (left, right) = (row.posts[i - 1].right, row.posts[i].left)
    right - left < 30 or is_nogged(wall, result, openings, left, right)
  }

  var timbers = List<Timber>(), is_raised = false
  for i in 1..row.posts.size {
    invariant every timber in timbers {
      has_entered_size(wall, timber) and is_between_ends(wall, timber)
    }

    (left, right) = (row.posts[i - 1].right, row.posts[i].left)
    if right - left < shortest_nogging { continue }

    is_junction = junctions.any(junction => junction.left < right and left < junction.right())
    timbers.append(pieces(wall, openings, Bay { left, right, is_junction, is_raised }))
    is_raised = not is_raised
  }

  timbers
}

fn pieces(wall: Wall, openings: [Opening], bay: Bay) -> List<Timber> {
  proved require bay.right <= wall.length
  claim every timber in result { timber.role is :nogging | :block }
  claim every timber in result {
    has_entered_size(wall, timber) and is_between_ends(wall, timber)
  }

  claim is_nogged(wall, result, openings, bay.left, bay.right)

  entered = wall.sizes.nogging_spacing
  spacing: NoggingSpacing = if bay.is_junction { min(block_spacing, entered) } else { entered }
  opening = openings.first_where(it => it.left <= bay.left and bay.right <= it.right)
  heights = levels(wall, spacing)

  var timbers = List<Timber>()
  for at, level in heights {
    // The bay is held often enough as far up as the last level.
    invariant every from in wall.sizes.plate..under_top_plates(wall) - entered {
      if at > 0 and from < held_to(wall, opening, heights[at - 1], bay.is_raised) {
        is_interrupted(wall, timbers, openings, bay.left, bay.right, from)
      }
    }

    bottom = bottom_at(wall, opening, level, bay.is_raised) else continue
    timbers.push(Timber {
      role: if bay.is_junction { :block } else { :nogging },
      section: wall.section(wall.sizes.stud),
      left: bay.left,
      right: bay.right,
      bottom,
      top: bottom + wall.sizes.stud,
    })
  }

  timbers
}

// Where the piece for a level goes, unless an opening's frame holds the studs there instead.
fn bottom_at(wall: Wall, opening: Opening?, level: Int, is_raised: Bool) -> Int? {
  // Every second piece is raised by its thickness, so that each can be nailed through its ends.
  stud = wall.sizes.stud
  staggered = if is_raised { level } else { level - stud }
  framed = opening else return staggered
  (under, over) = (framed.sill - stud, framed.lintel_top)
  if staggered + stud <= under or over <= staggered { return staggered }

  // If only the stagger puts it in the way, and the opening's frame is too far from the plate to
  // stand in for it, it changes sides.
  (bottom, top, spacing) = (wall.stud_bottom(), wall.stud_top(), wall.sizes.nogging_spacing)
  if level <= bottom + spacing < under { return level - stud }
  if over < top - spacing <= level { return level }
  none
}

// The top of whatever holds the studs at a level.
spec fn held_to(wall: Wall, opening: Opening?, level: Int, is_raised: Bool) -> Int {
  match bottom_at(wall, opening, level, is_raised) {
    some(bottom) => bottom + wall.sizes.stud
    none => opening?.lintel_top else level
  }
}

// Divides the studs' height evenly. A piece sits just above or just below each level.
fn levels(wall: Wall, spacing: NoggingSpacing) -> List<Int> {
  claim every level in result { 0 <= level <= wall.height }
  claim every i in 0..=result.size {
    (result.get(i) else under_top_plates(wall)) - (result.get(i - 1) else wall.sizes.plate)
      <= spacing
  }

  height = wall.stud_top() - wall.stud_bottom()
  parts = height.ceil_div(spacing)
  List.filled_by(parts - 1, i => wall.stud_bottom() + height * (i + 1) / parts)
}
