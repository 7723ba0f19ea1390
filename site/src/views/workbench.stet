// The board, with the tools above it and the checks below.
import icons { Icon }
import ../editing
import ../rules/cutting { Cut }
import ../state
import ./board { Board }
import ./checks { Figures, Packings, Warnings }
import ./elevation { JoinKey }

var shows_sheets = true
var shows_numbers = false

var lit: Cut? = none

// Picks out one line of the cutting list on the drawing.
pub fn light(cut: Cut?) { @lit = cut }

pub view Workbench() {
  <section class="bench" aria-label="Drawing">
    <div class="row tools">
      <button on.click={editing.add_fixture(:window)}>
        <Icon name={icons.grid_2x2}/>"Add window"
      </button>
      <button on.click={editing.add_fixture(:door)}>
        <Icon name={icons.door_open}/>"Add door"
      </button>
      <button on.click={editing.add_fixture(:junction)}>
        <Icon name={icons.columns_2}/>"Add adjoining wall"
      </button>
      <label class="end">
        <input type="checkbox" role="switch" checked={edit @shows_sheets}/>"Sheet joins"
      </label>
      <label>
        <input type="checkbox" role="switch" checked={edit @shows_numbers}/>"Item numbers"
      </label>
    </div>
    <Board shows_sheets={@shows_sheets} shows_numbers={@shows_numbers} lit={@lit}/>
    if @shows_sheets { <JoinKey wall={state.shown_wall}/> }
    <Warnings wall={state.shown_wall} lintels={state.current_job.lintels}/>
    <Packings frame={state.shown_frame}/>
    <Figures wall={state.shown_wall} frame={state.shown_frame}/>
  </section>
}
