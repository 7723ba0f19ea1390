// The drawing that's worked on: the wall, with a handle over each fixture.
import browser
import extra/zoomable { Zoomable }
import ../rules/cutting { Cut }
import ../rules/paper { Paper }
import ../rules/tags { Numbering }
import ../state
import ./elevation { Elevation, Unshown }
import ./handles { Handles }
import ./pointers

live paper = Paper(state.shown_wall)

pub view Board(shows_sheets: Bool, shows_numbers: Bool, lit: Cut? = none) {
  live numbering = if shows_numbers {
    Numbering(state.shown_wall, state.shown_frame, state.lines, @paper)
  } else {
    Numbering { tags: [], unshown: [] }
  }

  <Zoomable
    label="Elevation"
    key={state.wall_index}
    on.touchmove={pointers.keep_pinch(event.handle)}
  >
    <Elevation
      wall={state.shown_wall}
      frame={state.shown_frame}
      tags={@numbering.tags}
      shows_sheets={shows_sheets}
      lit={lit}
      id="board"
      class="board"
      role="group"
      aria-label="Wall frame"
      on.mount={pointers.listen(element)}
      on.pointerdown={state.select(none)}
    >
      <Handles wall={state.shown_wall} paper={@paper}/>
    </Elevation>
  </Zoomable>
  <Unshown numbers={@numbering.unshown}/>
}
