// The drawing that's worked on: the wall, with a handle over each fixture.
import browser
import extra/zoomable { Zoomable }
import ../editing
import ../gesture
import ../rules/cutting { Cut }
import ../rules/openings { misfit }
import ../rules/placing { Grip, kind_of }
import ../rules/tags { Numbering }
import ../rules/wall { Fixture }
import ../state
import ./elevation { Drawing, Lettering, Paper, Unshown }
import ./pointers

live paper = Paper(state.shown_wall)

pub view Board(shows_sheets: Bool, shows_numbers: Bool, lit: Cut? = none) {
  live numbering = if shows_numbers {
    Numbering(state.shown_wall, state.shown_frame, state.lines, @paper.em)
  } else {
    Numbering { tags: [], unshown: [] }
  }

  <Zoomable
    label="Elevation"
    key={state.wall_index}
    on.touchmove={pointers.keep_pinch(event.handle)}
  >
    <svg
      id="board"
      viewBox="{@paper.left} {@paper.top} {@paper.width} {@paper.height}"
      role="group"
      aria-label="Wall frame"
      on.mount={pointers.listen(element)}
      on.pointerdown={state.select(none)}
    >
      <Drawing
        wall={state.shown_wall}
        frame={state.shown_frame}
        shows_sheets={shows_sheets}
        lit={lit}
      />
      // Junctions go on top, so that one that has ended up in an opening can be dragged out again.
      for is_junction in [false, true] {
        for index, fixture in state.shown_wall.fixtures key index {
          if (fixture.shape is :junction) == is_junction {
            <Handle index={index} fixture={fixture}/>
          }
        }
      }
      <Lettering openings={state.shown_frame.openings} tags={@numbering.tags} em={@paper.em}/>
    </svg>
  </Zoomable>
  <Unshown numbers={@numbering.unshown}/>
}

// The bottom and the top of a fixture. A junction reaches up to its name.
fn extent(fixture: Fixture) -> (Int, Int) {
  match fixture.shape {
    :door(head) => (0, head)
    :window(head, height) => (head - height, head)
    :junction => (0, state.shown_wall.height + 3 * @paper.em)
  }
}

// Chromium ignores `touch-action` on the shapes in an SVG, and on the whole drawing it would stop
// the page from scrolling. So a handle keeps a finger's moves for itself by preventing their
// default.
view Handle(index: Int, fixture: Fixture) {
  live kind = kind_of(fixture.shape)
  live bottom = extent(fixture).0
  live top = extent(fixture).1
  live x = fixture.left + fixture.width / 2
  live y = (@bottom + @top) / 2
  live width = max(fixture.width, 2 * @paper.em)
  live is_misfit = index < state.shown_wall.fixtures.size
    and misfit(state.shown_wall, state.current_job.lintels, index) is not none

  <g
    class="handle"
    class.misfit={@is_misfit}
    class.selected={state.selected == index}
    tabindex="0"
    role="button"
    aria-label="{@kind.label} {fixture.name}"
    on.focus={if state.selected != index { state.select(index) }}
    on.keydown={edit_by_key(index, event)}
    on.pointerdown={pointers.grab(index, :whole, @paper.width, event)}
    on.pointermove={pointers.follow(event)}
    on.touchmove.prevent={}
  >
    <rect x={@x - @width / 2} y={-@top} width={@width} height={@top - @bottom}/>
    if @is_misfit {
      <text x={@x} y={-@y - @paper.em * 3 / 2} font-size={@paper.em}>
        "{fixture.name} doesn't fit"
      </text>
    }
    // A pinch deselects the fixture, but a knob has to stay, unseen, to hear the finger that's on
    // it.
    if (state.selected == index or gesture.touched.has(index)) and @kind != :junction {
      <Knob index={index} grip={:left_side} x={fixture.left} y={@y}/>
      <Knob index={index} grip={:right_side} x={fixture.right()} y={@y}/>
      <Knob index={index} grip={:head} x={@x} y={@top}/>
      if @kind == :window {
        <Knob index={index} grip={:sill} x={@x} y={@bottom}/>
      }
    }
  </g>
}

// The empty handler makes the knob follow the pointer. Its moves bubble up to the handle.
view Knob(index: Int, grip: Grip, x: Int, y: Int) {
  <circle
    class="knob knob-{grip.name}"
    cx={x}
    cy={-y}
    r={@paper.em * 3 / 5}
    on.pointerdown={pointers.grab(index, grip, @paper.width, event)}
    on.pointermove={}
  />
}

fn edit_by_key(index: Int, event: KeyEvent) {
  if event.key is "Delete" | "Backspace" {
    // Once it's gone, the next fixture has the focus but isn't selected, so a held key stops there.
    if state.selected == index { editing.remove_fixture() }
    return
  }

  step = if event.shift { 100 } else { 10 }
  (dx, dy) = match event.key {
    "ArrowLeft" => (-step, 0)
    "ArrowRight" => (step, 0)
    "ArrowUp" => (0, step)
    "ArrowDown" => (0, -step)
    else => return
  }

  event.prevent_default()
  event.stop_propagation()
  state.select(index)
  editing.nudge(dx, dy)
}
