// The cutting list, which gathers identical timbers into lines.
import ./promises { drawn_length }
import ./timber { Role, Section, Timber }

pub data Cut { role: Role, section: Section?, length: Int }
pub data Line { cut: Cut, quantity: Int }

pub const no_size = "NO SIZE"

pub fn Cut.size_text(self) -> Text { @section?.text() else no_size }

// Whether the cut has the part, the size and the length of the piece that's drawn.
pub spec fn Cut.makes(self, timber: Timber) -> Bool {
  @role == timber.role and @section == timber.section and @length == drawn_length(timber)
}

pub fn cut_of(timber: Timber) -> Cut {
  claim result.makes(timber)

  Cut { role: timber.role, section: timber.section, length: timber.length() }
}

pub fn cutting_list(timbers: [Timber]) -> List<Line> {
  // Every timber has a line, and only one.
  claim every timber in timbers { result.any(line => line.cut.makes(timber)) }
  claim every i in 0..result.size {
    every j in 0..i { result[i].cut != result[j].cut }
  }

  // A line counts just its own timbers, so nothing is cut twice or cut for no reason.
  claim every line in result { line.quantity == timbers.count(it => line.cut.makes(it)) }
  claim every line in result { line.quantity > 0 }
  claim result.sum(line => line.quantity) == timbers.size

  var lines = List<Line>()
  for at, timber in timbers {
    invariant every done in timbers[..at] { lines.any(line => line.cut.makes(done)) }
    invariant every i in 0..lines.size {
      every j in 0..i { lines[i].cut != lines[j].cut }
    }

    invariant every line in lines {
      line.quantity == timbers[..at].count(it => line.cut.makes(it))
    }

    cut = cut_of(timber)
    if lines.find_where(line => line.cut == cut) is some(index) {
      lines[index].quantity += 1
    } else {
      lines.push(Line { cut, quantity: 1 })
    }
  }

  lines.sort_by(line => (Int(line.cut.role), -line.cut.length))
  lines
}

spec fn Line.millimetres_of(self, section: Section) -> Int {
  is_packer = @cut.role == :packer or @cut.role == :flat_packer
  if not is_packer and @cut.section == section { @cut.length * @quantity } else { 0 }
}

// The millimetres of each size that the lines add up to. Upright and flat packers are left out,
// since each is as thick as its gap and isn't a size that's sold. The timber order doesn't use
// this, and does buy the timber that they're ripped from.
pub fn totals(lines: [Line]) -> Map<Section, Int> {
  claim every section: Section {
    (result.get(section) else 0) == lines.sum(line => line.millimetres_of(section))
  }

  var lengths = Map<Section, Int>()
  for line in lines {
    if line.cut.role is not :packer | :flat_packer and line.cut.section is some(section) {
      lengths.get_or_insert(section, 0) += line.cut.length * line.quantity
    }
  }

  lengths
}
