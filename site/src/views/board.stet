// The drawing that's worked on: the wall, with a handle over each fixture.
import browser
import page
import extra/zoomable { Zoomable }
import ../editing
import ../rules/cutting { Cut }
import ../rules/openings { misfit }
import ../rules/placing { Grip, dragged, kind_of }
import ../rules/tags { Numbering }
import ../rules/wall { Fixture }
import ../state
import ./elevation { Drawing, Lettering, Paper, Unshown }

// A press that moves fewer pixels than this is a click, and only selects.
const click_slack = 4.0

// A finger is less steady, and is a tap until it's been more than 10 pixels from where it landed.
// The hundredth allows for the browser's rounding.
const tap_slack = 10.01

// Where a drag began, in pixels, and how many millimetres a pixel was.
data Press { grip: Grip, x: F64, y: F64, scale: F64 }

var press = Press { grip: :whole, x: 0.0, y: 0.0, scale: 1.0 }

// The finger that has landed on a handle, and where it is now. The frame around the drawing isn't
// told of it unless a second finger makes it a pinch.
data Finger { id: Int, x: F64, y: F64 }

var lone_finger: Finger? = none

live paper = Paper(state.shown_wall)

pub view Board(shows_sheets: Bool, shows_numbers: Bool, lit: Cut? = none) {
  live numbering = if shows_numbers {
    Numbering(state.shown_wall, state.shown_frame, state.lines, @paper.em)
  } else {
    Numbering { tags: [], unshown: [] }
  }

  <Zoomable label="Elevation" key={state.wall_index} on.touchmove={keep_pinch(event.handle)}>
    <svg
      id="board"
      viewBox="{@paper.left} {@paper.top} {@paper.width} {@paper.height}"
      role="group"
      aria-label="Wall frame"
      on.mount={
        finish_typing_at_a_press(element)
        watch_for_a_second_finger(element)
      }
      on.pointerdown={state.select(none)}
    >
      <Drawing
        wall={state.shown_wall}
        frame={state.shown_frame}
        shows_sheets={shows_sheets}
        lit={lit}
      />
      // Junctions go on top, so that one that has ended up in an opening can be dragged out again.
      for is_junction in [false, true] {
        for index, fixture in state.shown_wall.fixtures key index {
          if (fixture.shape is :junction) == is_junction {
            <Handle index={index} fixture={fixture}/>
          }
        }
      }
      <Lettering openings={state.shown_frame.openings} tags={@numbering.tags} em={@paper.em}/>
    </svg>
  </Zoomable>
  <Unshown numbers={@numbering.unshown}/>
}

// A mouse's press commits the field that's being typed in, but a finger's doesn't. That has to
// happen before the press selects something else, and takes the field away.
fn finish_typing_at_a_press(board: Element) {
  board.on_pointerdown(_ => document.active_element?.as<HTMLInputElement>()?.blur(), capture: true)
}

// It listens to the whole page, since one finger of a pinch can easily miss the drawing.
fn watch_for_a_second_finger(board: Element) {
  document.on_pointerdown(event => {
    if event.pointer_type != "touch" { return }
    if @lone_finger is some(first) and not event.is_primary { start_pinch(board, first) }
    @lone_finger = none
  }, capture: true)
}

// Abandons the drag, and tells the frame of the first finger as if it had just landed on the studs.
action start_pinch(board: Element, first: Finger) {
  overlap if running

  state.select(none)
  landing = browser.PointerEvent(
    "pointerdown",
    bubbles: true,
    pointer_id: first.id,
    pointer_type: "touch",
    is_primary: true,
    buttons: 1,
    client_x: first.x,
    client_y: first.y,
  )

  _ = await board.dispatch_event(landing)
}

// Until the wall is zoomed, the browser would take two fingers that drift one way as a scroll.
fn keep_pinch(handle: EventHandle) {
  touch = browser.event_of(handle)?.as<TouchEvent>() else return
  if touch.touches.size > 1 { touch.prevent_default() }
}

fn is_later_finger(event: PointerEvent) -> Bool {
  event.touch and browser.event_of(event.handle)?.as<browser.PointerEvent>()?.is_primary == false
}

// The bottom and the top of a fixture. A junction reaches up to its name.
fn extent(fixture: Fixture) -> (Int, Int) {
  match fixture.shape {
    :door(head) => (0, head)
    :window(head, height) => (head - height, head)
    :junction => (0, state.shown_wall.height + 3 * @paper.em)
  }
}

// Chromium ignores `touch-action` on the shapes in an SVG, and on the whole drawing it would stop
// the page from scrolling. So a handle keeps a finger's moves for itself by preventing their
// default.
view Handle(index: Int, fixture: Fixture) {
  // A pinch deselects the fixture, but a knob has to stay, unseen, to hear the finger that's on it.
  var is_touched = false

  live kind = kind_of(fixture.shape)
  live bottom = extent(fixture).0
  live top = extent(fixture).1
  live x = fixture.left + fixture.width / 2
  live y = (@bottom + @top) / 2
  live width = max(fixture.width, 2 * @paper.em)
  live is_misfit = index < state.shown_wall.fixtures.size
    and misfit(state.shown_wall, state.current_job.lintels, index) is not none

  <g
    class="handle"
    class.misfit={@is_misfit}
    class.selected={state.selected == index}
    tabindex="0"
    role="button"
    aria-label="{@kind.label} {fixture.name}"
    on.focus={if state.selected != index { state.select(index) }}
    on.keydown={edit_by_key(index, event)}
    on.pointerdown={grab(index, :whole, event)}
    on.pointermove={follow(index, event)}
    on.pointerup={drop(event)}
    on.touchstart={@is_touched = true}
    on.touchmove.prevent={}
    on.touchend={@is_touched = false}
    on.touchcancel={@is_touched = false}
    on.pointercancel={state.let_go()}
  >
    <rect x={@x - @width / 2} y={-@top} width={@width} height={@top - @bottom}/>
    if @is_misfit {
      <text x={@x} y={-@y - @paper.em * 3 / 2} font-size={@paper.em}>
        "{fixture.name} doesn't fit"
      </text>
    }
    if (state.selected == index or @is_touched) and @kind != :junction {
      <Knob index={index} grip={:left_side} x={fixture.left} y={@y}/>
      <Knob index={index} grip={:right_side} x={fixture.right()} y={@y}/>
      <Knob index={index} grip={:head} x={@x} y={@top}/>
      if @kind == :window {
        <Knob index={index} grip={:sill} x={@x} y={@bottom}/>
      }
    }
  </g>
}

// The empty handler makes the knob follow the pointer. Its moves bubble up to the handle.
view Knob(index: Int, grip: Grip, x: Int, y: Int) {
  <circle
    class="knob knob-{grip.name}"
    cx={x}
    cy={-y}
    r={@paper.em * 3 / 5}
    on.pointerdown={grab(index, grip, event)}
    on.pointermove={}
  />
}

fn grab(index: Int, grip: Grip, event: PointerEvent) {
  if is_later_finger(event) { return }

  // The frame around the drawing would otherwise take this as the start of a pan.
  event.stop_propagation()
  if event.button != 0 { return }
  box = page.rect("#board") else return
  @press = Press {
    grip,
    x: event.client_x,
    y: event.client_y,
    scale: F64(@paper.width) / box.width,
  }

  if event.touch { @lone_finger = finger_of(event) }
  state.hold(index, event.id)
}

fn finger_of(event: PointerEvent) -> Finger {
  Finger { id: event.id, x: event.client_x, y: event.client_y }
}

fn follow(index: Int, event: PointerEvent) {
  if @lone_finger?.id == event.id { @lone_finger = finger_of(event) }
  if state.holder != event.id { return }
  (dx, dy) = (event.client_x - @press.x, @press.y - event.client_y)
  is_near = if event.touch { dx.hypot(dy) <= tap_slack } else { dx.abs() + dy.abs() < click_slack }
  if state.preview is none and is_near { return }

  saved = state.current_job
  state.show_preview(
    dragged(
      saved.walls[state.wall_index],
      saved.lintels,
      index,
      @press.grip,
      millimetres(dx),
      millimetres(dy),
    )
  )
}

fn millimetres(pixels: F64) -> Int {
  (pixels * @press.scale).round().to_int_clamped(-20_000, 20_000)
}

fn drop(event: PointerEvent) {
  if state.holder != event.id { return }
  dropped = copy state.preview
  state.let_go()
  if dropped is some(after) { state.change_fixture(fixture => fixture = after) }
}

fn edit_by_key(index: Int, event: KeyEvent) {
  if event.key is "Delete" | "Backspace" {
    // Once it's gone, the next fixture has the focus but isn't selected, so a held key stops there.
    if state.selected == index { editing.remove_fixture() }
    return
  }

  step = if event.shift { 100 } else { 10 }
  (dx, dy) = match event.key {
    "ArrowLeft" => (-step, 0)
    "ArrowRight" => (step, 0)
    "ArrowUp" => (0, step)
    "ArrowDown" => (0, -step)
    else => return
  }

  event.prevent_default()
  event.stop_propagation()
  state.select(index)
  editing.nudge(dx, dy)
}
