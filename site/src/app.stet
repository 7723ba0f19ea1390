import ./state
import ./views/elevation { Drawing, Paper }

view Page() {
  live paper = Paper(state.shown_wall)

  <main>
    <svg class="board" viewBox="{@paper.left} {@paper.top} {@paper.width} {@paper.height}">
      <Drawing
        wall={state.shown_wall}
        frame={state.shown_frame}
        lines={state.lines}
        shows_sheets={true}
        shows_numbers={true}
      />
    </svg>
  </main>
}
