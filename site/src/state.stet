// The job, which is saved in the browser, and the part of it that's being worked on.
import storage
import extra/undo
import ./gesture
import ./rules/cutting { cutting_list }
import ./rules/frame { Frame }
import ./rules/job { Job, example_job }
import ./rules/placing { with_drag }
import ./rules/wall { Fixture, Wall }

data Snapshot { job: Job, wall_index: Int, selected: Int? }

// Only `:unsent` outlasts a crash. Earlier versions of the page saved the job in `:local`, so that
// one is shown until its first edit.
live earlier_store = storage.slot("job", example_job())

live store =
  storage.slot("job", @earlier_store.value, area: :unsent, on.outside_change: forget_own_work())

var history = undo.History<Snapshot>.new(max_steps: 200)
var chosen_wall = 0

// The selected fixture's place in its wall's list.
pub var selected: Int? = none

pub live current_job = @store.value

pub live is_unreadable =
  @store.is_unreadable or (@store.found is none and @earlier_store.is_unreadable)

pub live can_undo = @history.can_undo()
pub live can_redo = @history.can_redo()

// The chosen wall may have been removed.
pub live wall_index = min(@chosen_wall, @current_job.walls.size - 1)

// A drag is shown as it goes, but isn't saved until it's dropped.
pub live shown_wall = with_drag(@current_job.walls[@wall_index], @current_job.lintels, gesture.drag)
pub live shown_frame = Frame(@shown_wall, @current_job.lintels)
pub live lines = cutting_list(@shown_frame.timbers)

pub fn choose_wall(index: Int) {
  select(none)
  @chosen_wall = index
}

pub fn select(index: Int?) {
  gesture.abandon()
  @selected = index
}

// Every edit comes through here, and is one step to undo.
pub fn change_job(change: fn(edit Job)) {
  gesture.abandon()
  var changed = copy @current_job
  change(edit changed)
  if changed == @current_job { return }
  @history.record(snapshot())
  @store.set(changed)
}

pub fn change_wall(change: fn(edit Wall)) {
  index = @wall_index
  change_job(it => change(edit it.walls[index]))
}

pub fn change_fixture(change: fn(edit Fixture)) {
  index = @selected else return
  change_wall(it => change(edit it.fixtures[index]))
}

pub fn go_back() {
  var now = snapshot()
  if @history.undo(edit now) { restore(now) }
}

pub fn go_forward() {
  var now = snapshot()
  if @history.redo(edit now) { restore(now) }
}

fn snapshot() -> Snapshot {
  Snapshot { job: @current_job, wall_index: @wall_index, selected: @selected }
}

// Undo and Redo go to the wall that they change, so that the builder sees what they did. That may
// not be the one that was open when the snapshot was taken. A tick shows whichever wall is open.
fn restore(earlier: Snapshot) {
  var changed = List<Int>()
  for index, wall in earlier.job.walls {
    now = @current_job.walls.get(index).map(it => Wall { ..it, is_ticked: wall.is_ticked })
    if now != wall { changed.push(index) }
  }

  shown = if changed is [only] { only } else { earlier.wall_index }
  @store.set(earlier.job)
  choose_wall(shown)
  if shown == earlier.wall_index { select(earlier.selected) }
}

// Another tab has changed the job, so an undo or a drop here would erase its work.
fn forget_own_work() {
  @history.clear()
  select(none)
}
