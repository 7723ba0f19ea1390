// The engineer's lintel table, which every wall in the job shares.
import icons { Icon }
import extra/data_table
import ../rules/lintels { Jambs, Lintel, Side, Span }
import ../state
import ./number_field { NumberField, least, most }
import ./tables { Entry, column }

pub view LintelTable() {
  live columns = [
    column("span", "Openings up to"),
    column("depth", "Depth"),
    column("thickness", "Thickness"),
    column("grade", "Grade"),
    column("jambs", "Jambs each side"),
    column("remove", "Remove"),
  ]
  live entries = tables.entries(state.current_job.lintels.size)
  live table = data_table.table(@entries, it => "{it.index}", @columns, is_paged: false)

  <div class="stack">
    <p class="muted">
      "Copy these from your engineer, in millimetres. Each opening takes the shortest row that covers its width."
    </p>
    <data_table.Table
      table={@table}
      label="Lintel sizes"
      empty="There are no rows yet, so no lintel has a size."
      cell={Cell}
    />
    <NewRow/>
    <label>
      <input
        type="checkbox"
        checked={state.current_job.are_sizes_confirmed}
        on.change={state.change_job(it => it.are_sizes_confirmed = checked)}
      />
      "This table and every wall's sizes are from my engineer"
    </label>
  </div>
}

view Cell(entry: Entry, field: Text) {
  live name = "Row {entry.index + 1}"

  fn change_row(change: fn(edit Lintel)) {
    state.change_job(it => change(edit it.lintels[entry.index]))
  }

  row = state.current_job.lintels.get(entry.index) else return

  match field {
    "span" => <NumberField
      label="{@name} span"
      amount={row.span}
      on.enter={change_row(it => it.span = value)}
    />
    "depth" => <NumberField
      label="{@name} depth"
      amount={row.depth}
      on.enter={change_row(it => it.depth = value)}
    />
    "thickness" => <NumberField
      label="{@name} thickness"
      amount={row.thickness}
      on.enter={change_row(it => it.thickness = value)}
    />
    "grade" => <input
      aria-label="{@name} grade"
      maxlength="20"
      value={row.grade}
      on.change={change_row(it => it.grade = value.trim())}
    />
    "jambs" => <NumberField
      label="{@name} jambs"
      amount={row.jambs}
      on.enter={change_row(it => it.jambs = value)}
    />
    else => <button
      class="ghost icon"
      aria-label="Remove row {entry.index + 1}"
      on.click={remove_row(entry.index)}
    >
      <Icon name={icons.trash_2}/>
    </button>
  }
}

fn remove_row(index: Int) {
  state.change_job(it => { _ = it.lintels.remove(index) })
}

// The row that's being typed, which is kept while another list is shown. It starts blank, since a
// size that the page filled in could pass for the engineer's.
var span: Span? = none
var depth: Side? = none
var thickness: Side? = none
var grade = ""
var jambs: Jambs? = none

view NewRow() {
  fn entered() -> Lintel? {
    Lintel {
      span: try @span,
      depth: try @depth,
      thickness: try @thickness,
      grade: @grade.trim(),
      jambs: try @jambs,
    }
  }

  fn add() {
    row = entered() else return
    state.change_job(it => it.lintels.push(row))
    (@span, @depth, @thickness, @grade, @jambs) = (none, none, none, "", none)
  }

  <form on.submit={add()}>
    <label>
      "Span" <input type="number" required min={least<Span>} max={most<Span>} value={edit @span}/>
    </label>
    <label>
      "Lintel depth"
      <input type="number" required min={least<Side>} max={most<Side>} value={edit @depth}/>
    </label>
    <label>
      "Lintel thickness"
      <input type="number" required min={least<Side>} max={most<Side>} value={edit @thickness}/>
    </label>
    <label>"Lintel grade" <input maxlength="20" value={edit @grade}/></label>
    <label>
      "Jambs"
      <input type="number" required min={least<Jambs>} max={most<Jambs>} value={edit @jambs}/>
    </label>
    <button><Icon name={icons.plus}/>"Add row"</button>
  </form>
}
