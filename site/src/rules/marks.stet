// The marks to pencil on a plate: one for each upright that's nailed to it.
import ./timber { Role, Timber }
import ./wall { Wall }

pub table Plate | label: Str {
  top           | "Top"
  bottom        | "Bottom"
}

// `at` is the upright's left face, as a tape that's hooked over the plate's left end reads it.
pub data Mark { at: Int, width: Int, role: Role }

pub fn marks(wall: Wall, timbers: [Timber], plate: Plate) -> List<Mark> {
  nailed = timbers.filter(timber => timber.role.is_upright and touches(wall, timber, plate))
  nailed
    .map(it => Mark { at: it.left, width: it.right - it.left, role: it.role })
    .sorted_by(it => it.at)
}

fn touches(wall: Wall, timber: Timber, plate: Plate) -> Bool {
  match plate {
    :top => timber.top == wall.stud_top()
    :bottom => timber.bottom == wall.stud_bottom()
  }
}

// Moves labels apart until each has `room`, keeping their order and staying short of `end`.
pub fn spread(wanted: [Int], room: Int, end: Int) -> List<Int> {
  var places = List<Int>()
  for i, x in wanted {
    earliest = places.last().map(last => last + room) else x
    places.push(min(max(x, earliest), end - (wanted.size - 1 - i) * room))
  }

  places
}
