// The fields for the wall that's shown, and for the fixture that's selected.
import icons { Icon }
import ../editing
import ../rules/placing { kind_of }
import ../rules/wall { Fixture, Shape, Sheets, Sizes, Wall }
import ../state
import ./number_field { Millimetres }

pub view Inspector() {
  <aside aria-label="Measurements" key={state.wall_index}>
    if not state.shown_wall.fixtures.is_empty() { <FixturePicker/> }
    if state.selected is some(index) and state.shown_wall.fixtures.get(index) is some(fixture) {
      <FixtureFields key={index} fixture={fixture}/>
    } else {
      <Hint/>
    }
    <WallFields wall={state.shown_wall}/>
    <SizeFields sizes={state.shown_wall.sizes}/>
  </aside>
}

// This reaches a fixture even if shortening its wall has left it off the edge of the drawing.
view FixturePicker() {
  <div class="row picker" role="group" aria-label="In this wall">
    for index, fixture in state.shown_wall.fixtures key index {
      <button
        class="small"
        aria-label="Select {fixture.name}"
        aria-pressed={state.selected == index}
        on.click={state.select(index)}
      >
        {fixture.name}
      </button>
    }
  </div>
}

view Hint() {
  <p class="hint">
    <Icon name={icons.move_horizontal}/>
    <span>
      if state.shown_wall.fixtures.is_empty() {
        <b>"Add a window, a door or an adjoining wall"</b>
        ", and then drag it into place."
      } else {
        <b>"Drag a window or a door"</b>
        ", and the frame rebuilds around it. Select one to stretch it, or to type its size."
      }
    </span>
  </p>
}

fn reshape(shape: Shape) { state.change_fixture(it => it.shape = shape) }

view FixtureFields(fixture: Fixture) {
  live is_junction = fixture.shape is :junction

  <section class="selection">
    <header>
      <h2>"{kind_of(fixture.shape).label} {fixture.name}"</h2>
      <button
        class="ghost small danger"
        aria-label="Remove {fixture.name}"
        on.click={editing.remove_fixture()}
      >
        <Icon name={icons.trash_2}/>"Remove"
      </button>
    </header>
    <Millimetres
      label="From left end"
      amount={fixture.left}
      on.enter={state.change_fixture(it => it.left = value)}
    />
    <Millimetres
      label={if @is_junction { "Frame thickness" } else { "Opening width" }}
      amount={fixture.width}
      on.enter={state.change_fixture(it => it.width = value)}
    />
    match fixture.shape {
      :door(head) => <Millimetres
        label="Head height"
        amount={head}
        on.enter={reshape(:door(value))}
      />
      :window(head, height) => {
        <Millimetres label="Head height" amount={head} on.enter={reshape(:window(value, height))}/>
        <Millimetres
          label="Opening height"
          amount={height}
          on.enter={reshape(:window(head, value))}
        />
      }
      :junction => {}
    }
    if not @is_junction {
      <small class="across muted">
        "Give the hole in the frame, with its clearance. Heights are from the underside of the bottom plate."
      </small>
    }
  </section>
}

view WallFields(wall: Wall) {
  <section>
    <header>
      <h2>"Wall"</h2>
      <button
        class="ghost small icon"
        aria-label="Copy wall"
        data-tip="Copy wall"
        on.click={editing.copy_wall()}
      >
        <Icon name={icons.copy_plus}/>
      </button>
      <button
        class="ghost small icon"
        aria-label="Remove wall"
        data-tip="Remove wall"
        disabled={state.current_job.walls.size == 1}
        on.click={editing.remove_wall()}
      >
        <Icon name={icons.trash_2}/>
      </button>
    </header>
    <label class="across">
      "Wall name" <input value={wall.name} maxlength="40" on.change={editing.rename_wall(value)}/>
    </label>
    <Millimetres
      label="Length"
      amount={wall.length}
      on.enter={state.change_wall(it => it.length = value)}
    />
    <Millimetres
      label="Frame height"
      amount={wall.height}
      on.enter={state.change_wall(it => it.height = value)}
    />
    <Millimetres
      label="Sheet width"
      amount={wall.sheet_width}
      on.enter={state.change_wall(it => it.sheet_width = value)}
    />
    <Millimetres
      label="Sheets start at"
      amount={wall.sheet_start}
      on.enter={state.change_wall(it => it.sheet_start = value)}
    />
    <label class="across">
      <input
        type="checkbox"
        checked={wall.other_sheets is not none}
        on.change={editing.set_other_face(checked)}
      />
      "Other face is different"
    </label>
    if wall.other_sheets is some(other) {
      <Millimetres
        label="Other sheet width"
        amount={other.width}
        on.enter={change_other_sheets(it => it.width = value)}
      />
      <Millimetres
        label="Other sheets start at"
        amount={other.start}
        on.enter={change_other_sheets(it => it.start = value)}
      />
    }
  </section>
}

fn change_other_sheets(change: fn(edit Sheets)) {
  state.change_wall(wall => if edit wall.other_sheets is some(other) { change(edit other) })
}

fn resize(change: fn(edit Sizes)) { state.change_wall(it => change(edit it.sizes)) }

view SizeFields(sizes: Sizes) {
  <section>
    <header><h2>"Engineer's sizes for this wall"</h2></header>
    <Millimetres
      label="Stud spacing"
      amount={sizes.spacing}
      on.enter={resize(it => it.spacing = value)}
    />
    <label>
      "Timber grade"
      <input value={sizes.grade} maxlength="20" on.change={resize(it => it.grade = value.trim())}/>
    </label>
    <Millimetres
      label="Timber depth"
      amount={sizes.depth}
      on.enter={resize(it => it.depth = value)}
    />
    <Millimetres
      label="Stud thickness"
      amount={sizes.stud}
      on.enter={resize(it => it.stud = value)}
    />
    <Millimetres
      label="Plate thickness"
      amount={sizes.plate}
      on.enter={resize(it => it.plate = value)}
    />
    <Millimetres
      label="Longest plate"
      amount={sizes.longest_plate}
      on.enter={resize(it => it.longest_plate = value)}
    />
    <Millimetres
      label="Nogging spacing"
      amount={sizes.nogging_spacing}
      on.enter={resize(it => it.nogging_spacing = value)}
    />
    <label class="tick">
      <input
        type="checkbox"
        checked={sizes.has_double_top_plate}
        on.change={resize(it => it.has_double_top_plate = checked)}
      />
      "Two top plates"
    </label>
  </section>
}
