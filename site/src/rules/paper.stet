// The layout of a wall's drawing: how large its text is, and what goes where in its margins. Like
// the frame, it's measured in millimetres along and up.
import ./wall { Wall }

pub data Area { left: Int, right: Int, bottom: Int, top: Int }

pub fn Area.width(self) -> Int { @right - @left }

pub fn Area.is_clear_of(self, other: Area) -> Bool {
  @right < other.left or other.right < @left or @top < other.bottom or other.top < @bottom
}

pub fn Area.holds(self, other: Area) -> Bool {
  @left <= other.left and other.right <= @right and @bottom <= other.bottom and other.top <= @top
}

pub data Paper {
  // The size of ordinary text. All else in the margins is spaced by it.
  em: Int,
  // The part of the plane that's shown.
  edges: Area,
  // The part that item numbers may use.
  tag_room: Area,
  // Adjoining walls and sheet joins are drawn up to here, to stand out above the top plates.
  overhang: Int,
  // The middle of an adjoining wall's name, and the top of the room that it takes.
  name_level: Int,
  name_top: Int,
  // The dimension lines. The height is on the left, and the chain of openings and the length are
  // below.
  height_line: Int,
  chain_line: Int,
  length_line: Int,
}

// The text grows with the wall, so that it's the same size on the page whatever the wall's length.
const ems_across = 72

pub fn Paper.new(wall: Wall) -> Paper {
  // A wall that's under 2.2 times as long as it's high is centred in a span that long, so that it
  // isn't drawn taller than the screen.
  span = max(wall.length, wall.height * 22 / 10)
  span_left = (wall.length - span) / 2
  em = span / ems_across

  overhang = wall.height + em
  name_level = overhang + em
  name_top = name_level + em

  height_line = -2 * em
  chain_line = -em * 5 / 2
  length_line = -5 * em

  // The chain's figures are written above its line, and take up this much.
  figure_room = em * 3 / 2

  // A number at the right end of the wall may stand this far out.
  right_room = 2 * em

  // Each edge is an em beyond the last thing on its side. On the left, that's the height's figure,
  // which takes an em of its own.
  edges = Area {
    left: span_left + height_line - 2 * em,
    right: span_left + span + right_room + em,
    bottom: length_line - em,
    top: name_top + em,
  }

  // The numbers stop short of the dimensions, and leave the top two ems for the zoom buttons.
  // views/workbench.css counts on that.
  tag_room = Area {
    left: height_line * 3 / 4,
    right: wall.length + right_room,
    bottom: chain_line + figure_room,
    top: edges.top - 2 * em,
  }

  Paper {
    em,
    edges,
    tag_room,
    overhang,
    name_level,
    name_top,
    height_line,
    chain_line,
    length_line,
  }
}
