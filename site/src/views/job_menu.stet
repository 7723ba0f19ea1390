// Starting a job, and moving one to or from a file.
import browser
import icons { Icon }
import json
import uploads
import widgets/dialog
import widgets/menus
import widgets/toasts
import ../rules/job { Job, blank_job, example_job }
import ../state

var is_opening = false

pub view JobMenu() {
  <menus.Menu class="ghost">
    view label() { <Icon name={icons.folder_open}/>"Job" }
    <menus.MenuItem on.click={save_file()}>"Save to a file"</menus.MenuItem>
    <menus.MenuItem on.click={@is_opening = true}>"Open a file"</menus.MenuItem>
    <menus.MenuItem on.click={start(blank_job())}>"Start a new job"</menus.MenuItem>
    <menus.MenuItem on.click={start(example_job())}>"Load the example"</menus.MenuItem>
  </menus.Menu>
  if @is_opening {
    <dialog.Dialog aria-label="Open a job" on.close={@is_opening = false}>
      <h2>"Open a job"</h2>
      <uploads.DropZone class="empty" on.files={for file in value { open_file(file) }}>
        <p>"Drop a saved job here."</p>
        <uploads.FileButton accept=".json" on.files={for file in value { open_file(file) }}>
          "Choose a file"
        </uploads.FileButton>
      </uploads.DropZone>
      <footer><button on.click={@is_opening = false}>"Cancel"</button></footer>
    </dialog.Dialog>
  }
}

// The browser keeps one job, and Undo doesn't outlast the page, so this asks before it replaces
// anything that the builder made.
action start(next: Job) {
  queue if running

  if not [next, example_job(), blank_job()].has(state.current_job) {
    is_agreed = await dialog.confirm(
      "Replace {state.current_job.name}?",
      detail: "This browser keeps only one job. To come back to this one, save it to a file first.",
      accept: "Replace it",
      decline: "Keep it",
      is_destructive: true,
    )
    if not is_agreed { return }
  }

  if next != state.current_job { toasts.show("{next.name} is open.") }
  state.change_job(it => it = next)
  state.choose_wall(0)
}

fn save_file() {
  Files.download(File([json.encode(state.current_job)], "{state.current_job.name}.json"))
}

action open_file(file: File) {
  queue if running

  text = await Files.read_text(file)
  @is_opening = false
  if text is some(saved) and json.try_decode<Job>(saved) is some(opened) {
    start(opened)
  } else {
    toasts.show("That isn't a job that this page saved, so nothing was changed.", kind: :error)
  }
}
