// The ticked walls' cutting lists, written out piece by piece, with the timber that each comes
// from.
import ./cutting { Cut, Line, cutting_list }
import ./frame { Frame }
import ./job { Job }
import ./timber { Section }
import ./wall { Wall }

// `wall` is a place in the job's walls, and `item` is the number on that wall's drawing. `size` is
// the timber to cut it from, which only a lintel that the table doesn't cover lacks.
pub data Piece { wall: Int, item: Int, cut: Cut, size: Section? }

// The thickness to rip it to, if it comes from thicker timber.
pub fn Piece.rip(self) -> Int? {
  if @cut.section == @size { none } else { @cut.section?.thickness }
}

// Whether `size` is the right timber for a wall's cut.
spec fn is_size_for(wall: Wall, cut: Cut, size: Section?) -> Bool {
  finished = cut.section else return size is none
  bought = size else return false
  may_be_ripped = cut.role == :packer or cut.role == :flat_packer or cut.role == :lintel_packing
  bought.depth == finished.depth
    and bought.grade == finished.grade
    and bought.thickness
      == if may_be_ripped { max(finished.thickness, wall.sizes.stud) } else { finished.thickness }
}

fn size_for(wall: Wall, cut: Cut) -> Section? {
  claim every size: Section? { is_size_for(wall, cut, size) == (size == result) }

  section = try cut.section
  if cut.role is :packer | :flat_packer | :lintel_packing and section.thickness < wall.sizes.stud {
    return Section { ..section, thickness: wall.sizes.stud }
  }

  section
}

// How many of a piece a wall's cutting list asks for.
spec fn quantity_in(wall: Wall, lines: [Line], piece: Piece) -> Int {
  line = lines.get(piece.item - 1) else return 0
  if line.cut == piece.cut and is_size_for(wall, line.cut, piece.size) { line.quantity } else { 0 }
}

// How many of a piece the ticked walls' cutting lists ask for.
pub spec fn quantity_needed(job: Job, piece: Piece) -> Int {
  wall = job.walls.get(piece.wall) else return 0
  if not wall.is_ticked { return 0 }
  quantity_in(wall, cutting_list(Frame(wall, job.lintels).timbers), piece)
}

// They're in wall order, and then item order.
pub fn ticked_pieces(job: Job) -> List<Piece> {
  claim every piece: Piece {
    result.count(it => it == piece) == quantity_needed(job, piece)
  }

  var pieces = List<Piece>()
  for index, wall in job.walls {
    if wall.is_ticked {
      pieces.append(wall_pieces(index, wall, cutting_list(Frame(wall, job.lintels).timbers)))
    }
  }

  pieces
}

fn wall_pieces(index: Int, wall: Wall, lines: [Line]) -> List<Piece> {
  proved require every line in lines { line.quantity > 0 }
  claim every piece: Piece {
    result.count(it => it == piece)
      == if piece.wall == index { quantity_in(wall, lines, piece) } else { 0 }
  }

  var pieces = List<Piece>()
  for at, line in lines {
    piece = Piece { wall: index, item: at + 1, cut: line.cut, size: size_for(wall, line.cut) }
    pieces.append(List.filled(line.quantity, piece))
  }

  pieces
}
