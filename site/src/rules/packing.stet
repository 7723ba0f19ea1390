// A lintel that's thinner than its wall is flush with only one face, so a second piece lies beside
// it and brings it out to the other.
import ./openings { Opening }
import ./promises { is_packing_of, is_thin_lintel }
import ./timber { Section, Timber }
import ./uprights { lintel }
import ./wall { Wall }

// `name` is the opening's.
pub data Packing { name: Text, timber: Timber }

pub fn packings(wall: Wall, openings: [Opening]) -> List<Packing> {
  claim every opening in openings {
    if is_thin_lintel(wall, lintel(opening)) {
      any it in result { is_packing_of(wall, it.timber, lintel(opening)) }
    }
  }

  claim every it in result {
    any opening in openings {
      it.name == opening.name and is_packing_of(wall, it.timber, lintel(opening))
    }
  }

  var found = List<Packing>()
  for opening in openings {
    if opening.lintel is some(row) and row.thickness < wall.sizes.depth {
      thickness = wall.sizes.depth - row.thickness
      section = Section { depth: row.depth, thickness, grade: wall.sizes.grade }
      timber = Timber { ..lintel(opening), role: :lintel_packing, section }
      found.push(Packing { name: opening.name, timber })
    }
  }

  found
}

pub fn Packing.text(self) -> Text {
  section = @timber.section else panic("packing always has a size")
  "{@name}'s lintel is {section.thickness} thinner than the wall. Set it flush with one face, and its packing flush with the other."
}
