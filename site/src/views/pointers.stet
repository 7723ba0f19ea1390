// Passes the browser's pointer events to gesture.stet, and hands a pinch to the zoomable frame
// that's round the drawing.
import browser
import page
import ../editing
import ../gesture { Pointer }
import ../rules/placing { Grip }
import ../state

fn pointer_of(event: PointerEvent) -> Pointer {
  Pointer { id: event.id, is_finger: event.touch, x: event.client_x, y: event.client_y }
}

// `paper_width` is how many millimetres the drawing shows from side to side.
pub fn grab(index: Int, grip: Grip, paper_width: Int, event: PointerEvent) {
  if is_later_finger(event) { return gesture.land_in_pinch(pointer_of(event), index) }

  // The frame would otherwise take this as the start of a pan.
  event.stop_propagation()
  if event.button != 0 { return }
  box = page.rect("#board") else return
  state.select(index)
  gesture.land(pointer_of(event), index, grip, scale: F64(paper_width) / box.width)
}

fn is_later_finger(event: PointerEvent) -> Bool {
  event.touch and browser.event_of(event.handle)?.as<browser.PointerEvent>()?.is_primary == false
}

pub fn follow(event: PointerEvent) { gesture.move(pointer_of(event)) }

// Adds the listeners that have to hear an event before the handles and the frame do.
pub fn listen(board: Element) {
  // A mouse's press commits the field that's being typed in, but a finger's doesn't. That has to
  // happen before the press selects something else, and takes the field away.
  board.on_pointerdown(_ => document.active_element?.as<HTMLInputElement>()?.blur(), capture: true)

  // The rest are on the whole page, since a second finger can easily miss the drawing, and a handle
  // hears no more of a finger that the frame has been given.
  document.on_pointerdown(event => {
    if event.pointer_type != "touch" or event.is_primary { return }
    if gesture.start_pinch() is some(first) { hand_to_frame(board, first) }
  }, capture: true)

  document.on_pointerup(event => {
    if gesture.lift(event.pointer_id) is some(drag) { editing.drop(drag) }
  }, capture: true)

  document.on_pointercancel(event => gesture.cancel(event.pointer_id), capture: true)
}

// `grab` kept a pinch's first finger from the frame, so this tells it of that finger as if it had
// just landed on the studs.
action hand_to_frame(board: Element, first: Pointer) {
  overlap if running

  state.select(none)
  landing = browser.PointerEvent(
    "pointerdown",
    bubbles: true,
    pointer_id: first.id,
    pointer_type: "touch",
    is_primary: true,
    buttons: 1,
    client_x: first.x,
    client_y: first.y,
  )

  _ = await board.dispatch_event(landing)
}

// Until the wall is zoomed, the browser would take two fingers that drift one way as a scroll.
pub fn keep_pinch(handle: EventHandle) {
  touch = browser.event_of(handle)?.as<TouchEvent>() else return
  if touch.touches.size > 1 { touch.prevent_default() }
}
