// The things that a builder can do to a job's walls and fixtures.
import widgets/toasts
import ./gesture
import ./rules/placing { Drag, Kind, moved, new_fixture, unused_name, with_drag }
import ./rules/wall { Wall }
import ./state

pub fn add_fixture(kind: Kind) {
  gesture.abandon()
  fixture = new_fixture(state.shown_wall, state.current_job.lintels, kind) else {
    toasts.show(
      "There's no room for that. Move something, or make the wall larger.",
      kind: :warning,
    )
    return
  }

  state.change_wall(wall => wall.fixtures.push(fixture))
  state.select(state.shown_wall.fixtures.size - 1)
}

pub fn remove_fixture() {
  index = state.selected else return
  state.change_wall(wall => { _ = wall.fixtures.remove(index) })
  state.select(none)
}

pub fn nudge(dx: Int, dy: Int) {
  index = state.selected else return
  after =
    moved(state.shown_wall, state.current_job.lintels, state.shown_wall.fixtures[index], dx, dy)
  state.change_fixture(fixture => fixture = after)
}

// Reading `state.shown_wall` here, between the lift and the save, would have it framed all over
// again.
pub fn drop(drag: Drag) {
  job = state.current_job
  after = with_drag(job.walls[state.wall_index], job.lintels, drag)
  state.change_wall(wall => wall = after)
}

pub fn rename_wall(name: Str) {
  if not name.is_blank() { state.change_wall(wall => wall.name = name.trim()) }
}

// The other face begins with the first one's sheets, and forgets its own when it's turned off.
pub fn set_other_face(is_different: Bool) {
  state.change_wall(
    wall => wall.other_sheets = if is_different { wall.first_sheets() } else { none }
  )
}

// A new wall starts bare, with the height and the timber of the one that's shown.
pub fn add_wall() {
  append_wall(Wall {
    ..state.shown_wall,
    length: 3600,
    sheet_start: 0,
    other_sheets: none,
    fixtures: [],
  })
}

pub fn copy_wall() { append_wall(state.shown_wall) }

fn append_wall(take added: Wall) {
  added.name = unused_name("Wall ", state.current_job.walls.map(it => copy it.name))
  added.is_ticked = true
  state.change_job(it => it.walls.push(added))
  state.choose_wall(state.current_job.walls.size - 1)
}

pub fn remove_wall() {
  if state.current_job.walls.size == 1 { return }
  index = state.wall_index
  toasts.show("{state.shown_wall.name} was removed. Undo brings it back.")
  state.change_job(it => { _ = it.walls.remove(index) })
  state.choose_wall(max(index - 1, 0))
}

pub fn rename_job(name: Str) {
  if not name.is_blank() { state.change_job(it => it.name = name.trim()) }
}
