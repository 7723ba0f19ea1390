// The things that a builder can do to a job's walls and fixtures.
import widgets/toasts
import ./rules/placing { Kind, moved, new_fixture }
import ./state

pub fn add_fixture(kind: Kind) {
  state.let_go()
  fixture = new_fixture(state.shown_wall, state.current_job.lintels, kind) else {
    toasts.show(
      "There's no room for that. Move something, or make the wall larger.",
      kind: :warning,
    )
    return
  }

  state.change_wall(wall => wall.fixtures.push(fixture))
  state.select(state.shown_wall.fixtures.size - 1)
}

pub fn remove_fixture() {
  index = state.selected else return
  state.change_wall(wall => { _ = wall.fixtures.remove(index) })
  state.select(none)
}

pub fn nudge(dx: Int, dy: Int) {
  index = state.selected else return
  after =
    moved(state.shown_wall, state.current_job.lintels, state.shown_wall.fixtures[index], dx, dy)
  state.change_fixture(fixture => fixture = after)
}

pub fn rename_wall(name: Str) {
  if not name.is_blank() { state.change_wall(wall => wall.name = name.trim()) }
}
