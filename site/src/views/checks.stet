// The figures and warnings that go with a drawing.
import icons { Icon }
import ../rules/frame { Frame }
import ../rules/lintels { Lintel }
import ../rules/wall { Wall }
import ../rules/warnings { warnings }

pub view Figures(wall: Wall, frame: Frame) {
  live joins = wall.sheet_joins()
  live backed = @joins.count(x => frame.row.is_solid_at(x))
  live sized = frame.openings.count(opening => opening.lintel is not none)

  <dl class="figures">
    <div>
      <dt>"Widest stud centres"</dt>
      <dd>"{frame.row.widest_centres()} " <small>"of {wall.sizes.spacing} allowed"</small></dd>
    </div>
    <div>
      <dt>"Sheet joins on timber"</dt><dd>"{@backed} " <small>"of {@joins.size}"</small></dd>
    </div>
    <div class.short={@sized < frame.openings.size}>
      <dt>"Lintels with a size"</dt><dd>"{@sized} " <small>"of {frame.openings.size}"</small></dd>
    </div>
    <div><dt>"Pieces to cut"</dt><dd>"{frame.timbers.size}"</dd></div>
  </dl>
}

pub view Warnings(wall: Wall, lintels: [Lintel]) {
  <div class="warnings" role="status">
    for i, warning in warnings(wall, lintels) key i {
      <p><Icon name={icons.triangle_alert}/>{warning.text()}</p>
    }
  </div>
}

// The warnings of several walls, each with its wall's name.
pub view NamedWarnings(walls: [Wall], lintels: [Lintel]) {
  for i, wall in walls key i {
    for j, warning in warnings(wall, lintels) key j {
      <p class="alert danger">"{wall.name}: {warning.text()}"</p>
    }
  }
}

// These aren't warnings, since the wall can be built as it is.
pub view Packings(frame: Frame) {
  if not frame.packings.is_empty() {
    <p class="packing-key"><span></span>"A dashed outline is packing, hidden behind the lintel."</p>
  }
  for i, packing in frame.packings key i { <p class="packing">{packing.text()}</p> }
}
