// The words on a wall's drawing, and the room that they take up. Like the frame, they're measured
// in millimetres along and up. `em` is the size of the drawing's ordinary text.
import ./openings { Opening }
import ./paper { Area, Paper }
import ./wall { Fixture }

// A line of text, with its middle at `x` and `y`.
pub data Label { text: Text, x: Int, y: Int, font: Int, width: Int }

// A letter is about three fifths as wide as its font is tall.
fn Label.new(text: Str, x: Int, y: Int, font: Int) -> Label {
  Label { text, x, y, font, width: text.char_count() * font * 3 / 5 }
}

// This takes in the rim that's drawn round a lintel's size, which is a quarter of the font wide.
pub fn Label.area(self) -> Area {
  (across, up) = (@width / 2 + @font / 4, @font * 7 / 10)
  Area { left: @x - across, right: @x + across, bottom: @y - up, top: @y + up }
}

// The largest font in which a text and its rim are no wider than `room`. In tenths of the font,
// each letter takes 6, as in `Label.new`, and the rim takes 5 for both ends, as in `Label.area`.
fn font_to_fit(text: Str, room: Int) -> Int { room * 10 / (6 * text.char_count() + 5) }

// A long size is written smaller, so that it can't run into its neighbour's or off the drawing.
pub fn size_label(opening: Opening, em: Int) -> Label {
  claim opening.lintel_left() <= result.area().left
  claim result.area().right <= opening.lintel_right()

  text = opening.lintel.map(it => "{it.depth} × {it.thickness} {it.grade}")
    else "NO SIZE: ask your engineer"
  (width, depth) = (opening.right - opening.left, opening.lintel_top - opening.head)
  length = width + 2 * opening.bearing

  // It's no larger than ordinary text, leaves some lintel showing above and below, and is small
  // over a narrow opening.
  largest = min(min(em, depth * 3 / 4), width / 10)
  font = max(min(largest, font_to_fit(text, length)), 1)
  label = Label(text, opening.left + width / 2, opening.head + depth / 2, font)

  // Even the smallest font can be too wide for a very long grade, whose letters are then squeezed.
  Label { ..label, width: min(label.width, length - font / 2 - 1) }
}

// An opening's name, and then its measurements if there's room for them. The three lines need about
// 7 ems by 4.
pub fn hole_labels(opening: Opening, em: Int) -> List<Label> {
  (width, height) = (opening.right - opening.left, opening.head - opening.sill)
  (x, y) = (opening.left + width / 2, opening.head - height / 2)
  if width <= 7 * em or height <= 4 * em { return [Label(opening.name, x, y, em)] }
  [
    Label(opening.name, x, y + em * 3 / 2, em),
    Label("{height}h × {width}w", x, y, em),
    Label("head {opening.head}", x, y - em * 3 / 2, em),
  ]
}

pub fn junction_label(junction: Fixture, paper: Paper) -> Label {
  Label(junction.name, junction.left + junction.width / 2, paper.name_level, paper.em)
}
