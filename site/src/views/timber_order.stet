// What to buy for the ticked walls, and what can't be bought. The tab and the printout share these.
import extra/data_table
import ../rules/job { Job }
import ../rules/order { Order, tally }
import ../rules/pieces { Piece }
import ../rules/timber { Section, metres }
import ./checks { NamedWarnings }
import ./tables { PrintableTable, column }

// Says which walls the order covers, and all that stands between it and those walls.
pub view Coverage(job: Job, order: Order) {
  live ticked = job.walls.filter(wall => wall.is_ticked)

  if @ticked.is_empty() {
    <p class="covers">"No wall is ticked, so there's nothing to buy."</p>
  } else {
    <p class="covers">
      "This order covers " <b>{@ticked.map(wall => copy wall.name).join(", ")}</b>
      ": {order.sticks.sum(it => it.pieces.size).with_noun("piece", "pieces")} on {order.sticks.size.with_noun("stick", "sticks")}."
    </p>
    <NamedWarnings walls={@ticked} lintels={job.lintels}/>
    <LeftOut job={job} pieces={order.left_out}/>
  }
}

view LeftOut(job: Job, pieces: [Piece]) {
  <section class="left-out" class.flagged={not pieces.is_empty()}>
    <h3>"Not in this order"</h3>
    if pieces.is_empty() {
      <p class="muted">"Nothing. Every piece in the cutting lists is on a stick."</p>
    } else {
      <ul>
        for piece, count in tally(pieces) key (piece.wall, piece.item) {
          <li>
            <b>"{job.walls[piece.wall].name} item {piece.item}"</b>
            " ({piece.cut.role.label}), {count} at {piece.cut.length}. {reason(job, piece)}"
          </li>
        }
      </ul>
    }
  </section>
}

fn reason(job: Job, piece: Piece) -> Text {
  size = piece.size else return "It has no size."
  too_long = "The longest stock length of {size.text()} is {job.stock.longest(size)}."
  if piece.cut.role is not :top_plate | :bottom_plate { return too_long }
  "{too_long} Lower this wall's \"Longest plate\", or add a longer stock length."
}

pub view OrderTable(order: Order) {
  live columns = [
    column("size", "Size"),
    column("sticks", "Buy"),
    column("metres", "Metres", numeric: true),
  ]
  live bought = order.sizes.filter(size => not order.to_buy(size).is_empty())
  live entries = tables.entries(@bought.size)
  live table = data_table.table(@entries, it => "{it.index}", @columns, is_paged: false)

  if @bought.is_empty() { return }

  <div class="order">
    <PrintableTable table={@table} label="Timber to buy">
      view cell(entry, field) {
        size = @bought.get(entry.index) else return
        <Cell order={order} size={size} field={field}/>
      }
    </PrintableTable>
  </div>
}

view Cell(order: Order, size: Section, field: Str) {
  match field {
    "size" => <b>{size.text()}</b>
    "sticks" => for length, count in order.to_buy(size) key length {
      <div class="purchase"><b>"{count}"</b>" of {length}"</div>
    }
    else => "{metres(order.millimetres(size))}"
  }
}
