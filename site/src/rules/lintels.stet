// The engineer's lintel table. The page does no engineering of its own: it only looks sizes up.
import json { Json }

pub type Span = Int where 100 <= it <= 20_000, "Enter 100 to 20000 mm."
pub type Side = Int where 20 <= it <= 1000, "Enter 20 to 1000 mm."
pub type Jambs = Int where 1 <= it <= 4, "Enter 1 to 4."

// A lintel for openings up to `span` wide, which rests on `jambs` studs at each end.
pub data Lintel { span: Span, depth: Side, thickness: Side, grade: Text, jambs: Jambs }
pub Lintel is Json

// Picks the row with the shortest span that covers the opening. The rows may be in any order, and
// of two with the same span the deeper is taken.
pub fn lintel_for(rows: [Lintel], width: Int) -> Lintel? {
  claim (result is none) == rows.all(row => row.span < width)
  claim if result is some(chosen) { rows.has(chosen) and chosen.span >= width }
  claim if result is some(chosen) { rows.all(row => row.span < width or row.span >= chosen.span) }
  claim if result is some(chosen) {
    rows.all(row => row.span != chosen.span or row.depth <= chosen.depth)
  }

  rows.filter(row => row.span >= width).min_by(row => (row.span, -row.depth))
}
