// The short horizontal pieces between studs: rows of noggings, and blocks to nail other walls to.
import ./openings { Opening }
import ./posts { Row }
import ./promises { has_entered_size }
import ./timber { Timber }
import ./uprights { wall_section }
import ./wall { Fixture, Wall }

// A shorter piece would split when it was nailed.
const shortest_piece = 30

const block_spacing = 900

pub fn noggings(wall: Wall, row: Row, openings: [Opening], junctions: [Fixture]) -> List<Timber> {
  proved require row.stud == wall.sizes.stud
  claim every timber in result { has_entered_size(wall, timber) }

  var timbers = List<Timber>(), is_raised = false
  for i in 1..row.posts.size {
    invariant every timber in timbers { has_entered_size(wall, timber) }

    (left, right) = (row.posts[i - 1].right, row.posts[i].left)
    if right - left < shortest_piece { continue }

    // Every second nogging is raised by its thickness, so that each can be nailed through its ends.
    is_junction = junctions.any(junction => junction.left < right and left < junction.right())
    spacing = if is_junction {
      min(block_spacing, wall.sizes.nogging_spacing)
    } else {
      wall.sizes.nogging_spacing
    }

    for level in levels(wall, spacing) {
      invariant every timber in timbers { has_entered_size(wall, timber) }

      bottom = if is_raised { level } else { level - row.stud }
      timbers.push(Timber {
        role: if is_junction { :block } else { :nogging },
        section: wall_section(wall, row.stud),
        left,
        right,
        bottom,
        top: bottom + row.stud,
      })
    }

    is_raised = not is_raised
  }

  timbers.filter(timber => not openings.any(opening => is_in_the_way(timber, opening, row.stud)))
}

// Divides the studs' height evenly. A piece sits just above or just below each level.
fn levels(wall: Wall, spacing: Int) -> List<Int> {
  height = wall.stud_top() - wall.stud_bottom()
  parts = height.ceil_div(spacing)
  List.filled_by(parts - 1, i => wall.stud_bottom() + height * (i + 1) / parts)
}

fn is_in_the_way(timber: Timber, opening: Opening, stud: Int) -> Bool {
  timber.left < opening.right
    and opening.left < timber.right
    and timber.bottom < opening.lintel_top
    and opening.sill - stud < timber.top
}
