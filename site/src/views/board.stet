// The drawing that's worked on: the wall, with a handle over each fixture.
import browser
import extra/zoomable { Zoomable }
import ../rules/cutting { Cut }
import ../rules/paper { Paper }
import ../rules/tags { Numbering }
import ../state
import ./elevation { Drawing, Lettering, Unshown, view_box }
import ./handles { Handles }
import ./pointers

live paper = Paper(state.shown_wall)

pub view Board(shows_sheets: Bool, shows_numbers: Bool, lit: Cut? = none) {
  live numbering = if shows_numbers {
    Numbering(state.shown_wall, state.shown_frame, state.lines, @paper)
  } else {
    Numbering { tags: [], unshown: [] }
  }

  <Zoomable
    label="Elevation"
    key={state.wall_index}
    on.touchmove={pointers.keep_pinch(event.handle)}
  >
    <svg
      id="board"
      viewBox={view_box(@paper.edges)}
      role="group"
      aria-label="Wall frame"
      on.mount={pointers.listen(element)}
      on.pointerdown={state.select(none)}
    >
      <Drawing
        wall={state.shown_wall}
        frame={state.shown_frame}
        shows_sheets={shows_sheets}
        lit={lit}
      />
      <Handles wall={state.shown_wall} paper={@paper}/>
      <Lettering openings={state.shown_frame.openings} tags={@numbering.tags} em={@paper.em}/>
    </svg>
  </Zoomable>
  <Unshown numbers={@numbering.unshown}/>
}
