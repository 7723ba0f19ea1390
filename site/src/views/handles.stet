// The shapes over a wall's drawing by which its fixtures are selected, moved and stretched.
import ../gesture
import ../rules/openings { misfit }
import ../rules/paper { Paper }
import ../rules/placing { Grip, kind_of }
import ../rules/wall { Fixture, Wall }
import ../state
import ./keys { edit_by_key }
import ./pointers

// Junctions go on top, so that one that has ended up in an opening can be dragged out again.
pub view Handles(wall: Wall, paper: Paper) {
  for is_junction in [false, true] {
    for index, fixture in wall.fixtures key index {
      if (fixture.shape is :junction) == is_junction {
        <Handle index={index} fixture={fixture} paper={paper}/>
      }
    }
  }
}

// The bottom and the top of a fixture. A junction reaches up to its name.
fn extent(fixture: Fixture, paper: Paper) -> (Int, Int) {
  match fixture.shape {
    :door(head) => (0, head)
    :window(head, height) => (head - height, head)
    :junction => (0, paper.name_top)
  }
}

// A box over one fixture, which takes the focus and the pointer. It's red if the fixture has no
// room.
view Handle(index: Int, fixture: Fixture, paper: Paper) {
  live kind = kind_of(fixture.shape)
  live (bottom, top) = extent(fixture, paper)
  live x = fixture.left + fixture.width / 2
  live y = (@bottom + @top) / 2
  live width = max(fixture.width, 2 * paper.em)
  live is_misfit = index < state.shown_wall.fixtures.size
    and misfit(state.shown_wall, state.current_job.lintels, index) is not none

  // A pinch deselects the fixture, but a knob has to stay, unseen, to hear the finger that's on it.
  live has_knobs = @kind != :junction and (state.selected == index or gesture.touched.has(index))

  <g
    class="handle"
    class.misfit={@is_misfit}
    class.selected={state.selected == index}
    tabindex="0"
    role="button"
    aria-label="{@kind.label} {fixture.name}"
    on.focus={if state.selected != index { state.select(index) }}
    on.keydown={edit_by_key(index, event)}
    on.pointerdown={pointers.grab(index, :whole, paper.edges.width(), event)}
    on.pointermove={pointers.follow(event)}
    // This keeps a finger from scrolling the page. `touch-action` can't, since Chromium ignores it
    // on the shapes in an SVG, and on the whole drawing it would stop all scrolling there.
    on.touchmove.prevent={}
  >
    <rect x={@x - @width / 2} y={-@top} width={@width} height={@top - @bottom}/>
    if @is_misfit {
      <text x={@x} y={-@y - paper.em * 3 / 2} font-size={paper.em}>
        "{fixture.name} doesn't fit"
      </text>
    }
    if @has_knobs {
      <Knob index={index} grip={:left_side} x={fixture.left} y={@y} paper={paper}/>
      <Knob index={index} grip={:right_side} x={fixture.right()} y={@y} paper={paper}/>
      <Knob index={index} grip={:head} x={@x} y={@top} paper={paper}/>
      if @kind == :window {
        <Knob index={index} grip={:sill} x={@x} y={@bottom} paper={paper}/>
      }
    }
  </g>
}

// A dot that stretches one edge of an opening.
view Knob(index: Int, grip: Grip, x: Int, y: Int, paper: Paper) {
  <circle
    class="knob knob-{grip.name}"
    cx={x}
    cy={-y}
    r={paper.em * 3 / 5}
    on.pointerdown={pointers.grab(index, grip, paper.edges.width(), event)}
    // The empty handler makes the knob follow the pointer. Its moves bubble up to the handle.
    on.pointermove={}
  />
}
