// What to cut from each stick. All the bars are to one scale.
import ../rules/job { Job }
import ../rules/order { Order }
import ../rules/sticks { Stick }

pub view SawPlan(job: Job, order: Order) {
  live longest = order.sticks.map(it => it.length).max()

  full_width = @longest else return

  <div class="saw-plan">
    <p class="muted">
      "Cut each stick from the left. Each piece has its wall, its number on that wall's drawing, and its length. The saw cut is {job.stock.saw_cut}."
    </p>
    for size in order.sizes key size {
      rows = order.rows(size)
      if rows.is_empty() { continue }
      <section>
        <h4>{size.text()}</h4>
        for i, stick in rows.keys() key i {
          <Row job={job} stick={stick} count={rows[stick]} full_width={full_width}/>
        }
      </section>
    }
  </div>
}

fn percent(part: Int, whole: Int) -> F64 { F64(part) * 100.0 / F64(whole) }

// A short piece is only a sliver of the bar, so the pieces are named below it, in the same order.
view Row(job: Job, stick: Stick, count: Int, full_width: Int) {
  <div class="stick">
    <p>
      <b>"{count} of {stick.length}"</b>
      <span class="muted">"offcut {stick.offcut()}"</span>
      <small class="muted">{stick.size.text()}</small>
    </p>
    <div class="bar" aria-hidden="true" style.width="{percent(stick.length, full_width)}%">
      for i, piece in stick.pieces key i {
        <div
          class.ripped={piece.rip() is not none}
          style.width="{percent(piece.cut.length, stick.length)}%"
          style.margin-right="{percent(job.stock.saw_cut, stick.length)}%"
        >
          <span>"{piece.cut.length}"</span>
        </div>
      }
    </div>
    <ol>
      for i, piece in stick.pieces key i {
        <li>
          "{job.walls[piece.wall].name} "
          <span class="item-number">"{piece.item}"</span>
          <b>" {piece.cut.length}"</b>
          if piece.rip() is some(thickness) { <em>" rip to {thickness}"</em> }
        </li>
      }
    </ol>
  </div>
}
