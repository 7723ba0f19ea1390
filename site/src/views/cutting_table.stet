// A cutting list, and the metres of each size that it adds up to.
import fields
import extra/data_table
import ../rules/cutting { Cut, Line, no_size, totals }

data Item { number: Int, part: Text, section: Text, length: Int, quantity: Int }
pub Item is fields.Fields

fn item_for(index: Int, line: Line) -> Item {
  Item {
    number: index + 1,
    part: line.cut.role.label,
    section: line.cut.size_text(),
    length: line.cut.length,
    quantity: line.quantity,
  }
}

// Rounds up, since this is a length to buy.
pub fn metres(millimetres: Int) -> Text {
  tenths = millimetres.ceil_div(100)
  "{tenths / 10}.{tenths % 10} m"
}

// `on.point` gives the cut whose line the pointer is on.
pub view CuttingTable(lines: [Line], label: Str, on.point: Cut?) {
  live columns = [
    data_table.column("number", "Item"),
    data_table.column("part", "Part"),
    data_table.column("section", "Size"),
    data_table.column("length", "Cut to", numeric: true),
    data_table.column("quantity", "Qty", numeric: true),
  ]
  live items = List.filled_by(lines.size, index => item_for(index, lines[index]))
  live table = data_table.table(@items, it => "{it.number}", @columns, is_paged: false)

  <div class="cutting">
    <data_table.Table table={@table} label={label} cards={false} on.pointerleave={on.point(none)}>
      // The table's own body draws only the rows in view, and a printout has to have them all.
      view body() {
        for index, position in @table.positions key index {
          row = @table.row_at(position) else continue
          <data_table.TableRow
            table={@table}
            index={index}
            row={row}
            cell={Cell}
            on.pointerenter={on.point(lines[position].cut)}
          />
        }
      }
    </data_table.Table>
    <div class="totals">
      <h3>"Timber in this list"</h3>
      <ul>
        for section, length in totals(lines) key section {
          <li>"{section.text()} " <b>{metres(length)}</b></li>
        }
      </ul>
      <small class="muted">
        "These are finished lengths, so allow for waste. They leave out packers, and any lintel that has no size."
      </small>
    </div>
  </div>
}

view Cell(item: Item, field: Text) {
  match field {
    "number" => <span class="item-number">"{item.number}"</span>
    "part" => "{item.part}"
    "section" => <span class.flagged={item.section == no_size}>{item.section}</span>
    "length" => <b>"{item.length}"</b>
    else => "{item.quantity}"
  }
}
