// The board, with the tools that go above it.
import icons { Icon }
import ../editing
import ./board { Board }

var shows_sheets = true
var shows_numbers = false

pub view Workbench() {
  <section class="bench" aria-label="Drawing">
    <div class="row tools">
      <button on.click={editing.add_fixture(:window)}>
        <Icon name={icons.grid_2x2}/>"Add window"
      </button>
      <button on.click={editing.add_fixture(:door)}>
        <Icon name={icons.door_open}/>"Add door"
      </button>
      <button on.click={editing.add_fixture(:junction)}>
        <Icon name={icons.columns_2}/>"Add adjoining wall"
      </button>
      <label class="end">
        <input type="checkbox" role="switch" checked={edit @shows_sheets}/>"Sheet joins"
      </label>
      <label>
        <input type="checkbox" role="switch" checked={edit @shows_numbers}/>"Item numbers"
      </label>
    </div>
    <Board shows_sheets={@shows_sheets} shows_numbers={@shows_numbers}/>
  </section>
}
