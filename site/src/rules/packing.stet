// A lintel that's thinner than its wall is flush with only one face, so the other has to be packed.
import ./openings { Opening }
import ./promises { through_wall }
import ./timber { Timber }
import ./uprights { lintel }
import ./wall { Wall }

pub data Packing { name: Text, lintel: Timber, thickness: Int }

// Whether the timber reaches both faces of the wall, by itself or with its packing. A lintel with
// no size is flagged instead.
pub spec fn reaches_both_faces(wall: Wall, timber: Timber, packed: [Packing]) -> Bool {
  through = through_wall(timber) else return true
  through >= wall.sizes.depth
    or (any it in packed {
      it.lintel == timber and through + it.thickness == wall.sizes.depth
    })
}

pub fn packings(wall: Wall, openings: [Opening]) -> List<Packing> {
  claim every opening in openings { reaches_both_faces(wall, lintel(opening), result) }
  claim every packing in result { packing.thickness > 0 }

  var found = List<Packing>()
  for opening in openings {
    if opening.lintel is some(row) and row.thickness < wall.sizes.depth {
      thickness = wall.sizes.depth - row.thickness
      found.push(Packing { name: opening.name, lintel: lintel(opening), thickness })
    }
  }

  found
}

pub fn Packing.text(self) -> Text {
  "{@name}'s lintel is {@thickness} thinner than the wall. Set it flush with one face, and pack out the other behind any sheet edge. That packing isn't in the cutting list."
}
