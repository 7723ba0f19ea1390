// The keys that edit the fixture whose handle has the focus.
import ../editing
import ../state

pub fn edit_by_key(index: Int, event: KeyEvent) {
  if event.key is "Delete" | "Backspace" {
    // Once it's gone, the next fixture has the focus but isn't selected, so a held key stops there.
    if state.selected == index { editing.remove_fixture() }
    return
  }

  step = if event.shift { 100 } else { 10 }
  (dx, dy) = match event.key {
    "ArrowLeft" => (-step, 0)
    "ArrowRight" => (step, 0)
    "ArrowUp" => (0, step)
    "ArrowDown" => (0, -step)
    else => return
  }

  event.prevent_default()
  event.stop_propagation()
  state.select(index)
  editing.nudge(dx, dy)
}
