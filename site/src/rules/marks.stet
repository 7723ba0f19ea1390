// The marks to pencil on a plate: one for each upright that's nailed to it.
import ./promises { stands_up, under_top_plates }
import ./timber { Role, Timber }
import ./wall { Wall }

pub table Plate | label: Str {
  top           | "Top"
  bottom        | "Bottom"
}

// `at` is the upright's left face, as a tape that's hooked over the plate's left end reads it.
pub data Mark { at: Int, width: Int, role: Role }

// A length of the two plates that fits across a page.
pub data Strip { from: Int, to: Int, top: List<Mark>, bottom: List<Mark> }

pub const strip_length = 3000

pub fn Strip.marks_on(self, plate: Plate) -> [Mark] {
  claim result == if plate == :top { @top } else { @bottom }

  match plate {
    :top => @top
    :bottom => @bottom
  }
}

// Whether the timber is nailed to the plate, just where the mark says.
spec fn calls_for(wall: Wall, timber: Timber, plate: Plate, mark: Mark) -> Bool {
  is_nailed = match plate {
    :top => timber.top == under_top_plates(wall)
    :bottom => timber.bottom == wall.sizes.plate
  }

  is_nailed
    and stands_up(timber.role)
    and mark.role == timber.role
    and mark.at == timber.left
    and mark.at + mark.width == timber.right
}

pub fn strips(wall: Wall, timbers: [Timber]) -> List<Strip> {
  // The strips run end to end along the whole wall.
  claim result.size > 0 and result[0].from == 0 and result[result.size - 1].to == wall.length
  claim every i in 1..result.size { result[i - 1].to == result[i].from }

  // Between them, they have one mark for each upright that's nailed to a plate, and no others.
  claim every plate: Plate {
    every mark: Mark {
      if 0 <= mark.at < wall.length {
        result.sum(strip => strip.marks_on(plate).count(it => it == mark))
          == timbers.count(timber => calls_for(wall, timber, plate, mark))
      }
    }
  }

  // Each mark is on the strip that shows its place.
  claim every strip in result {
    every plate: Plate {
      every mark in strip.marks_on(plate) { strip.from <= mark.at < strip.to }
    }
  }

  (top, bottom) = (marks(wall, timbers, :top), marks(wall, timbers, :bottom))
  var found = List<Strip>(), from = 0
  while from < wall.length {
    invariant every plate: Plate {
      every mark: Mark {
        found.sum(strip => strip.marks_on(plate).count(it => it == mark))
          == if 0 <= mark.at < from {
            timbers.count(timber => calls_for(wall, timber, plate, mark))
          } else {
            0
          }
      }
    }

    to = min(from + strip_length, wall.length)
    found.push(Strip { from, to, top: between(top, from, to), bottom: between(bottom, from, to) })
    from = to
  }

  found
}

fn between(all: [Mark], from: Int, to: Int) -> List<Mark> {
  claim every mark: Mark {
    result.count(it => it == mark)
      == if from <= mark.at < to { all.count(it => it == mark) } else { 0 }
  }

  all.filter(mark => from <= mark.at < to)
}

fn marks(wall: Wall, timbers: [Timber], plate: Plate) -> List<Mark> {
  claim every mark: Mark {
    result.count(it => it == mark) == timbers.count(timber => calls_for(wall, timber, plate, mark))
  }

  nailed = timbers.filter(timber => timber.role.is_upright and touches(wall, timber, plate))
  nailed
    .map(it => Mark { at: it.left, width: it.right - it.left, role: it.role })
    .sorted_by(it => it.at)
}

fn touches(wall: Wall, timber: Timber, plate: Plate) -> Bool {
  match plate {
    :top => timber.top == wall.stud_top()
    :bottom => timber.bottom == wall.stud_bottom()
  }
}

// Moves labels apart until each has `room`, keeping their order and staying short of `end`.
pub fn spread(wanted: [Int], room: Int, end: Int) -> List<Int> {
  var places = List<Int>()
  for i, x in wanted {
    earliest = places.last().map(last => last + room) else x
    places.push(min(max(x, earliest), end - (wanted.size - 1 - i) * room))
  }

  places
}
