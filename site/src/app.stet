import icons { Icon }
import widgets/dialog
import widgets/shortcuts { Command }
import widgets/tabs
import widgets/toasts
import widgets/tooltips
import ./editing
import ./rules/warnings { warnings }
import ./state
import ./views/inspector { Inspector }
import ./views/job_menu { JobMenu }
import ./views/lists { Lists, show_lintels }
import ./views/printout { Printout }
import ./views/workbench { Workbench }

type Shortcut = undo | redo | deselect | print

var listener = shortcuts.Listener()
var is_printing = false

live commands = [
  Command { id: Shortcut.undo, label: "Undo", keys: "mod+z" },
  Command { id: Shortcut.redo, label: "Redo", keys: "mod+shift+z" },
  Command { id: Shortcut.deselect, label: "Deselect", keys: "escape" },
  Command { id: Shortcut.print, label: "Print site sheets", keys: "mod+p" },
]

fn run(shortcut: Shortcut) {
  match shortcut {
    :undo => state.go_back()
    :redo => state.go_forward()
    :deselect => state.select(none)
    :print => @is_printing = true
  }
}

view Page() {
  <div
    class="app"
    on.keydown={if @listener.press(event, @commands) is some(shortcut) { run(shortcut) }}
  >
    <TopBar/>
    <Notices/>
    <main>
      <WallTabs/>
      <tabs.Panel id="walls">
        <div class="workspace">
          <Workbench/>
          <Inspector/>
          <Lists/>
        </div>
      </tabs.Panel>
    </main>
    if @is_printing { <Printout on.close={@is_printing = false}/> }
    <dialog.ConfirmDialog/>
    <toasts.ToastList/>
    <tooltips.Tooltips/>
  </div>
}

view WallTabs() {
  live indexes: List<Int> = List.filled_by(state.current_job.walls.size, index => index)

  <div class="wall-tabs">
    <tabs.Tabs
      id="walls"
      aria-label="Walls"
      items={@indexes}
      selected={state.wall_index}
      on.select={state.choose_wall(value)}
    >
      view label(index) {
        wall = state.current_job.walls.get(index) else return
        {wall.name}
        if not warnings(wall, state.current_job.lintels).is_empty() {
          <span class="warning-dot" role="img" aria-label="has warnings"></span>
        }
      }
    </tabs.Tabs>
    <button class="ghost small" on.click={editing.add_wall()}>
      <Icon name={icons.plus}/>"Add wall"
    </button>
  </div>
}

view Notices() {
  if state.is_unreadable {
    <p class="notice" role="alert">
      "The job that was saved in this browser couldn't be read, so this is the example."
    </p>
  }
  if not state.current_job.are_sizes_confirmed {
    <p class="notice">
      "The sizes that this page starts with are made up. Don't build from them. "
      <button class="link" on.click={show_lintels()}>"Enter your engineer's"</button>
    </p>
  }
}

view TopBar() {
  <header class="top-bar">
    <h1><Icon name={icons.fence}/>"Stud Wall Framer"</h1>
    <input
      class="job-name"
      aria-label="Job name"
      maxlength="60"
      value={state.current_job.name}
      on.change={editing.rename_job(value)}
    />
    <div class="row actions">
      <button
        class="ghost icon"
        aria-label="Undo"
        data-tip="Undo"
        disabled={not state.can_undo}
        on.click={state.go_back()}
      >
        <Icon name={icons.undo_2}/>
      </button>
      <button
        class="ghost icon"
        aria-label="Redo"
        data-tip="Redo"
        disabled={not state.can_redo}
        on.click={state.go_forward()}
      >
        <Icon name={icons.redo_2}/>
      </button>
      <JobMenu/>
      <button class="primary" on.click={@is_printing = true}>
        <Icon name={icons.printer}/>"Print site sheets"
      </button>
    </div>
  </header>
}
