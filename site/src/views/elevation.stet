// The drawing of a wall. Its units are millimetres, and since SVG's y runs down, a height is drawn
// at its negative.
import ../rules/cutting { Cut, cut_of }
import ../rules/frame { Frame }
import ../rules/labels { Label, hole_labels, junction_label, size_label }
import ../rules/openings { Opening }
import ../rules/paper { Area, Paper }
import ../rules/tags { Tag }
import ../rules/timber { Timber }
import ../rules/wall { Faces, Wall }

// Its children go over the timbers and under the lettering. The note that goes with it, `Unshown`,
// is drawn apart, so that the board can zoom the one without the other.
pub view Elevation(
  wall: Wall,
  frame: Frame,
  tags: [Tag],
  shows_sheets: Bool = true,
  lit: Cut? = none,
  children: view() = view() {},
  ...svg,
) {
  live paper = Paper(wall)

  <svg class="elevation" viewBox={view_box(@paper.edges)} ...>
    <Drawing wall={wall} frame={frame} paper={@paper} shows_sheets={shows_sheets} lit={lit}/>
    children()
    <Lettering openings={frame.openings} tags={tags} em={@paper.em}/>
  </svg>
}

fn view_box(area: Area) -> Text {
  "{area.left} {-area.top} {area.width()} {area.top - area.bottom}"
}

view Drawing(wall: Wall, frame: Frame, paper: Paper, shows_sheets: Bool, lit: Cut?) {
  live em = paper.em

  <g class="drawing" font-size={@em}>
    for i, junction in frame.junctions key i {
      <rect
        class="adjoining"
        x={junction.left}
        y={-paper.overhang}
        width={junction.width}
        height={paper.overhang}
      />
      <Words label={junction_label(junction, paper)} is_name={true}/>
    }
    for i, opening in frame.openings key i { <Hole opening={opening} em={@em}/> }
    for i, timber in frame.timbers key i { <Piece timber={timber} is_lit={lit == cut_of(timber)}/> }
    if shows_sheets {
      for x in wall.sheet_joins() {
        <line
          class="sheet-join join-{wall.faces_at(x).name}"
          x1={x}
          x2={x}
          y1={-paper.overhang}
          y2={@em / 2}
        />
      }
    }
    <Dimensions wall={wall} openings={frame.openings} paper={paper}/>
  </g>
}

// The lintels' sizes and the item numbers. These are drawn last, so that nothing covers them.
view Lettering(openings: [Opening], tags: [Tag], em: Int) {
  <g class="lettering">
    for i, tag in tags key i {
      if tag.at != tag.target {
        <line class="leader" x1={tag.target.x} y1={-tag.target.y} x2={tag.at.x} y2={-tag.at.y}/>
      }
    }
    for i, opening in openings key i { <LintelLabel opening={opening} em={em}/> }
    for i, tag in tags key i { <Disc tag={tag} em={em}/> }
  </g>
}

pub view Unshown(numbers: [Int]) {
  if not numbers.is_empty() {
    <p class="unshown">
      "This wall is too crowded to show every item number. Not shown: {numbers.map(it => "{it}").join(", ")}."
    </p>
  }
}

// A wall with one sheet layout has one kind of join, and needs no key.
pub view JoinKey(wall: Wall) {
  if wall.other_sheets is not none {
    <p class="join-key">
      <b>"Sheet joins"</b>
      for faces in Faces.all {
        <span>
          <svg width="40" height="8" aria-hidden="true">
            <line class="join-{faces.name}" x1="0" x2="40" y1="4" y2="4"/>
          </svg>
          {faces.label}
        </span>
      }
    </p>
  }
}

view Piece(timber: Timber, is_lit: Bool) {
  live size = cut_of(timber).size_text()

  <rect
    class="timber {timber.role.name}"
    class.unsized={timber.section is none}
    class.lit={is_lit}
    x={timber.left}
    y={-timber.top}
    width={timber.right - timber.left}
    height={timber.top - timber.bottom}
  >
    <title>"{timber.role.label}, {@size}, {timber.length()} long"</title>
  </rect>
}

view Hole(opening: Opening, em: Int) {
  <rect
    class="hole"
    class.glazed={opening.is_window}
    x={opening.left}
    y={-opening.head}
    width={opening.right - opening.left}
    height={opening.head - opening.sill}
  />
  for i, label in hole_labels(opening, em) key i { <Words label={label} is_name={i == 0}/> }
}

view Words(label: Label, is_name: Bool) {
  <text class={if is_name { "name" } else { "hole-size" }} x={label.x} y={-label.y}>
    {label.text}
  </text>
}

// It's held to its width, so that it takes the same room in any typeface.
view LintelLabel(opening: Opening, em: Int) {
  live label = size_label(opening, em)

  <text
    class="lintel-label"
    class.unsized={opening.lintel is none}
    font-size={@label.font}
    textLength={@label.width}
    lengthAdjust="spacingAndGlyphs"
    x={@label.x}
    y={-@label.y}
  >
    {@label.text}
  </text>
}

// A number of three digits is written smaller, to stay inside its disc.
view Disc(tag: Tag, em: Int) {
  <g class="tag" font-size={if tag.number < 100 { em * 3 / 4 } else { em / 2 }}>
    <circle cx={tag.at.x} cy={-tag.at.y} r={tag.radius}/>
    <text x={tag.at.x} y={-tag.at.y}>"{tag.number}"</text>
  </g>
}

view Dimensions(wall: Wall, openings: [Opening], paper: Paper) {
  live stops = chain_stops(wall, openings)

  if not openings.is_empty() {
    for i in 1..@stops.size {
      <Dimension from={@stops[i - 1]} to={@stops[i]} y={-paper.chain_line} em={paper.em}/>
    }
  }
  <Dimension from={0} to={wall.length} y={-paper.length_line} em={paper.em}/>
  <g transform="rotate(-90)">
    <Dimension from={0} to={wall.height} y={paper.height_line} em={paper.em}/>
  </g>
}

fn chain_stops(wall: Wall, openings: [Opening]) -> List<Int> {
  var stops: List<Int> = [0, wall.length]
  for opening in openings { stops.extend([Int(opening.left), opening.right]) }

  stops.sorted()
}

view Dimension(from: Int, to: Int, y: Int, em: Int) {
  live tick = em / 3

  <g class="dimension">
    <line x1={from} x2={to} y1={y} y2={y}/>
    for i, x in [from, to] key i {
      <line x1={x - @tick} x2={x + @tick} y1={y + @tick} y2={y - @tick}/>
    }
    if to - from > 2 * em {
      <text x={(from + to) / 2} y={y - em * 3 / 4}>"{to - from}"</text>
    }
  </g>
}
