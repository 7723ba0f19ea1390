// The words on a wall's drawing, and the room that they take up. Like the frame, they're measured
// in millimetres along and up. `em` is the size of the drawing's ordinary text.
import ./openings { Opening }
import ./wall { Fixture, Wall }

pub data Area { left: Int, right: Int, bottom: Int, top: Int }

pub fn Area.is_clear_of(self, other: Area) -> Bool {
  @right < other.left or other.right < @left or @top < other.bottom or other.top < @bottom
}

pub fn Area.holds(self, other: Area) -> Bool {
  @left <= other.left and other.right <= @right and @bottom <= other.bottom and other.top <= @top
}

// A line of text, with its middle at `x` and `y`.
pub data Label { text: Text, x: Int, y: Int, font: Int, width: Int }

// A letter is about three fifths as wide as its font is tall.
fn Label.new(text: Str, x: Int, y: Int, font: Int) -> Label {
  Label { text, x, y, font, width: text.char_count() * font * 3 / 5 }
}

// This takes in the rim that's drawn round a lintel's size.
pub fn Label.area(self) -> Area {
  (across, up) = (@width / 2 + @font / 4, @font * 7 / 10)
  Area { left: @x - across, right: @x + across, bottom: @y - up, top: @y + up }
}

// A long size is written smaller, so that it can't run into its neighbour's or off the drawing.
pub fn size_label(opening: Opening, em: Int) -> Label {
  claim opening.lintel_left() <= result.area().left
  claim result.area().right <= opening.lintel_right()

  text = opening.lintel.map(it => "{it.depth} × {it.thickness} {it.grade}")
    else "NO SIZE: ask your engineer"
  (width, depth) = (opening.right - opening.left, opening.lintel_top - opening.head)
  length = width + 2 * opening.bearing
  largest = min(min(em, depth * 3 / 4), width / 10)
  font = max(min(largest, length * 10 / (6 * text.char_count() + 5)), 1)
  label = Label(text, opening.left + width / 2, opening.head + depth / 2, font)
  Label { ..label, width: min(label.width, length - font / 2 - 1) }
}

// An opening's name, and then its measurements if there's room for them.
pub fn hole_labels(opening: Opening, em: Int) -> List<Label> {
  (width, height) = (opening.right - opening.left, opening.head - opening.sill)
  (x, y) = (opening.left + width / 2, opening.head - height / 2)
  if width <= 7 * em or height <= 4 * em { return [Label(opening.name, x, y, em)] }
  [
    Label(opening.name, x, y + em * 3 / 2, em),
    Label("{height}h × {width}w", x, y, em),
    Label("head {opening.head}", x, y - em * 3 / 2, em),
  ]
}

pub fn junction_label(wall: Wall, junction: Fixture, em: Int) -> Label {
  Label(junction.name, junction.left + junction.width / 2, wall.height + 2 * em, em)
}
