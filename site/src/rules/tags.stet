// Where the item numbers go on a wall's drawing. Each is in a disc, called a tag, that's on its
// timber or on a line to it.
import ./cutting { Line, cut_of }
import ./frame { Frame }
import ./labels { hole_labels, junction_label, size_label }
import ./paper { Area, Paper }
import ./timber { Timber }
import ./wall { Wall }

pub data Point { x: Int, y: Int }

// The disc's middle is `at`, and `target` is the place on the timber that it marks.
pub data Tag { number: Int, at: Point, target: Point, radius: Int }

// `unshown` has the items whose numbers there was no room for.
pub data Numbering { tags: List<Tag>, unshown: List<Int> }

// How far aside a tag may stand each way, in the widths of its disc.
const reach = 4

// Every item gets one tag before any gets a second, and a tag moves only if its usual place is
// taken.
table Round      | is_for_unshown: Bool | may_move: Bool {
  first_in_place | true                 | false
  first_moved    | true                 | true
  rest_in_place  | false                | false
  rest_moved     | false                | true
}

fn Tag.area(self) -> Area {
  Area {
    left: @at.x - @radius,
    right: @at.x + @radius,
    bottom: @at.y - @radius,
    top: @at.y + @radius,
  }
}

spec fn Tag.covers(self, area: Area) -> Bool {
  area.left - @radius <= @at.x <= area.right + @radius
    and area.bottom - @radius <= @at.y <= area.top + @radius
}

pub fn Numbering.new(wall: Wall, frame: Frame, lines: [Line], paper: Paper) -> Numbering {
  // No tag covers a lintel's size, or another tag.
  claim every tag in result.tags {
    every opening in frame.openings { not tag.covers(size_label(opening, paper.em).area()) }
  }

  claim every i in 0..result.tags.size {
    every j in 0..i { not result.tags[i].covers(result.tags[j].area()) }
  }

  // An item is said to be missing just when it has no tag.
  claim every number in 1..=lines.size {
    result.unshown.has(number) == result.tags.all(tag => tag.number != number)
  }

  // Tags keep off all the words on the drawing.
  em = paper.em
  labels = frame.openings.map(opening => size_label(opening, em))
    + frame.openings.flat_map(opening => hole_labels(opening, em))
    + frame.junctions.map(junction => junction_label(junction, paper))

  var taken = labels.map(label => label.area()), tags = List<Tag>(), tagged = Set<Int>()
  for round in Round.all {
    invariant are_placed_apart(frame, em, tags, taken)

    for index, timber in frame.timbers {
      invariant are_placed_apart(frame, em, tags, taken)

      if tagged.has(index) { continue }
      number = 1 + (lines.find_where(line => line.cut == cut_of(timber)) else continue)
      if round.is_for_unshown and tags.any(tag => tag.number == number) { continue }

      usual = usual_tag(wall, timber, number, em)
      tried: List<Tag> = if round.may_move { other_places(usual, timber) } else { [usual] }
      placed = tried.first_where(tag => is_free(tag.area(), paper.tag_room, taken)) else continue
      prove every area in taken { not placed.covers(area) }
      taken.push(placed.area())
      tags.push(placed)
      tagged.add(index)
    }
  }

  var unshown = List<Int>()
  for number in 1..=lines.size {
    if not tags.any(tag => tag.number == number) { unshown.push(number) }
  }

  Numbering { tags, unshown }
}

// The sizes and the tags are all in `taken`, and no tag is on another or on a size.
spec fn are_placed_apart(frame: Frame, em: Int, tags: [Tag], taken: [Area]) -> Bool {
  (every opening in frame.openings { taken.has(size_label(opening, em).area()) })
    and (every tag in tags { taken.has(tag.area()) })
    and (every tag in tags {
      every opening in frame.openings { not tag.covers(size_label(opening, em).area()) }
    })
    and (every i in 0..tags.size {
      every j in 0..i { not tags[i].covers(tags[j].area()) }
    })
}

fn is_free(area: Area, room: Area, taken: [Area]) -> Bool {
  room.holds(area) and taken.all(other => area.is_clear_of(other))
}

// Nearest first, those along the timber and then those that stand aside.
fn other_places(usual: Tag, timber: Timber) -> List<Tag> {
  along(usual, timber).sorted_by(tag => squared_distance(tag.at, usual.at))
    + aside(usual).sorted_by(tag => squared_distance(tag.at, usual.at))
}

// A tag that usually stands aside stays off its timber.
fn along(usual: Tag, timber: Timber) -> List<Tag> {
  var found = List<Tag>()
  if usual.at != usual.target { return found }
  for distance in usual.radius..=timber.length() - usual.radius by usual.radius / 2 {
    at = if timber.role.is_upright {
      Point { x: usual.at.x, y: timber.bottom + distance }
    } else {
      Point { x: timber.left + distance, y: usual.at.y }
    }

    found.push(Tag { ..usual, at, target: at })
  }

  found
}

fn aside(usual: Tag) -> List<Tag> {
  var found = List<Tag>()
  step = usual.radius + 1
  for across in -2 * reach..=2 * reach {
    for up in -2 * reach..=2 * reach {
      at = Point { x: usual.at.x + across * step, y: usual.at.y + up * step }

      // Any nearer, and the disc would hide its own line.
      if squared_distance(at, usual.target) >= 4 * step * step { found.push(Tag { ..usual, at }) }
    }
  }

  found
}

fn squared_distance(a: Point, b: Point) -> Int { (a.x - b.x).pow(2) + (a.y - b.y).pow(2) }

// Packing is behind its lintel, and a flat packer is hard against a plate, so their tags stand
// aside. They go just under the lintel, above the top plates, or above the sill trimmer.
fn usual_tag(wall: Wall, timber: Timber, number: Int, em: Int) -> Tag {
  (x, y) = usual_target(timber)
  tag_y = match timber.role {
    :lintel_packing => timber.bottom - em
    :flat_packer if timber.top == wall.stud_top() => wall.height + em * 5 / 4
    :flat_packer => timber.top + wall.sizes.stud + em
    else => y
  }

  Tag { number, at: Point { x, y: tag_y }, target: Point { x, y }, radius: em * 3 / 5 }
}

// Tags go at different places along their timbers, so that those on neighbours seldom collide.
fn usual_target(timber: Timber) -> (Int, Int) {
  (width, height) = (timber.right - timber.left, timber.top - timber.bottom)
  (x, y) = (timber.left + width / 2, timber.bottom + height / 2)

  // Each of these goes up by one from a timber to the next that's hard against it, so its remainder
  // gives the two different places.
  (column, layer) = (timber.left / width, timber.bottom / height)
  match timber.role {
    // A lintel's middle has its size on it, so the lintel, its flat packer and its packing share
    // out the rest. Packing is marked low down, on its dashed outline. A sill trimmer matches its
    // lintel.
    :lintel | :sill => (timber.left + width / 10, y)
    :flat_packer => (timber.left + width / 4, y)
    :lintel_packing => (timber.left + width * 3 / 4, timber.bottom + height / 8)

    // Two top plates take turns at the middle, and a fourteenth to the left of it.
    :top_plate => (timber.left + width * (6 + layer % 2) / 14, y)

    // Jack studs are short, so they take turns at a third and two thirds of the way up.
    :jack => (x, timber.bottom + height * (1 + column % 2) / 3)

    // The rest often stand in threes, as a king and two jambs do. They take turns at 14, 15 and 16
    // nineteenths of the way up, which is above a middle row of noggings. On an ordinary wall a
    // nineteenth is a little more than a tag's width.
    _ if timber.role.is_upright => (x, timber.bottom + height * (14 + column % 3) / 19)
    else => (x, y)
  }
}
