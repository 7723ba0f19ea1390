// The two plates laid side by side, as they are to be marked, in lengths that fit across a page.
import ../rules/frame { Frame }
import ../rules/marks { Mark, Plate, Strip, spread, strip_length, strips }
import ../rules/timber { Role }
import ../rules/wall { Wall }

const plate_height = 76
const label_room = 50

pub view Strips(wall: Wall, frame: Frame) {
  <div class="strips">
    <p class="muted">
      "Hook your tape over the left end. Square a line at each number, and stand the timber to the right of it."
    </p>
    <div class="rolls">
      for strip in strips(wall, frame.timbers) key strip.from { <BothPlates strip={strip}/> }
    </div>
    <p class="letters">
      for role in Role.all {
        if frame.timbers.any(it => it.role == role) and role.is_upright {
          <span><b>{role.letter}</b>" {role.label}"</span>
        }
      }
    </p>
    if wall.other_sheets is none {
      <Joins whose="Sheets" joins={wall.first_joins()}/>
    } else {
      <Joins whose="First face's sheets" joins={wall.first_joins()}/>
      <Joins whose="Other face's sheets" joins={wall.other_joins()}/>
    }
    for i, note in notes(wall, frame) key i { <p class="note">{note}</p> }
  </div>
}

view Joins(whose: Str, joins: [Int]) {
  <p class="joins">
    if joins.is_empty() {
      "{whose} have no joins."
    } else {
      "{whose} join at {joins.map(x => "{x}").join(", ")}."
    }
  </p>
}

fn notes(wall: Wall, frame: Frame) -> List<Text> {
  var found = List<Text>()
  for timber in frame.timbers {
    if timber.role is :top_plate | :bottom_plate and timber.left > 0 {
      name = if timber.bottom == 0 {
        "bottom"
      } else if timber.bottom == wall.stud_top() {
        "top"
      } else {
        "upper top"
      }

      found.push("Join the {name} plate at {timber.left}.")
    }
  }

  for junction in frame.junctions {
    found.push("{junction.name} meets this wall from {junction.left} to {junction.right()}.")
  }

  for door in frame.openings.filter(it => not it.is_window) {
    found.push(
      "Once the wall is standing, cut the bottom plate out of {door.name}, from {door.left} to {door.right}."
    )
  }

  found
}

view BothPlates(strip: Strip) {
  <svg
    viewBox="{strip.from - 200} -260 {strip_length + 280} 520"
    role="img"
    aria-label="Marks from {strip.from} to {strip.to}"
  >
    for plate in Plate.all {
      <PlateMarks plate={plate} shown={strip.marks_on(plate)} from={strip.from} to={strip.to}/>
    }
  </svg>
}

// The top plate is drawn above the strip's middle, and the bottom plate is its mirror image.
view PlateMarks(plate: Plate, shown: [Mark], from: Int, to: Int) {
  live side = if plate == :top { -1 } else { 1 }
  live middle = @side * (plate_height / 2 + 4)
  live top = @middle - plate_height / 2

  // On a plate that's nearly solid with studs, the figures shrink so that they all fit.
  live room = if shown.size * label_room > strip_length {
    strip_length / shown.size
  } else {
    label_room
  }

  live label_places = spread(shown.map(mark => mark.at), @room, from + strip_length + label_room)

  <g class="plate-{plate.name}">
    <text class="side" x={from - 30} y={@middle}>{plate.label}</text>
    <rect class="plate" x={from} y={@top} width={to - from} height={plate_height}/>
    for i, mark in shown key i {
      x = @label_places[i]
      <g class="mark">
        <rect
          class="mark-{mark.role.name}"
          x={mark.at}
          y={@top}
          width={mark.width}
          height={plate_height}
        />
        <polyline points="{mark.at},{@side * 4} {mark.at},{@side * 92} {x},{@side * 112}"/>
        <text
          class="figure"
          font-size={@room * 8 / 9}
          transform="rotate(-90)"
          x={-@side * 120}
          y={x}
        >
          "{mark.at}"
        </text>
        <text class="letter" x={mark.at + mark.width / 2} y={@middle}>{mark.role.letter}</text>
      </g>
    }
  </g>
}
