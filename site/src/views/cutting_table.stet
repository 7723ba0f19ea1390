// A cutting list, and the metres of each size that it adds up to.
import fields
import extra/data_table
import ../rules/cutting { Cut, Line, no_size, totals }
import ../rules/timber { metres }
import ./tables { PrintableTable }

data Item { number: Int, part: Text, section: Text, length: Int, quantity: Int }
pub Item is fields.Fields

fn item_for(index: Int, line: Line) -> Item {
  Item {
    number: index + 1,
    part: line.cut.role.label,
    section: line.cut.size_text(),
    length: line.cut.length,
    quantity: line.quantity,
  }
}

// `on.point` gives the cut whose line the pointer is on.
pub view CuttingTable(lines: [Line], label: Str, on.point: Cut?) {
  live columns = [
    data_table.column("number", "Item"),
    data_table.column("part", "Part"),
    data_table.column("section", "Size"),
    data_table.column("length", "Cut to", numeric: true),
    data_table.column("quantity", "Qty", numeric: true),
  ]
  live items = List.filled_by(lines.size, index => item_for(index, lines[index]))
  live table = data_table.table(@items, it => "{it.number}", @columns, is_paged: false)

  <div class="cutting">
    <PrintableTable
      table={@table}
      label={label}
      cell={Cell}
      on.point={on.point(value.map(item => lines[item.number - 1].cut))}
    />
    <div class="totals">
      <h3>"Timber in this list"</h3>
      <ul>
        for section, length in totals(lines) key section {
          <li>"{section.text()} " <b>{metres(length)}</b></li>
        }
      </ul>
      <small class="muted">
        "These are finished lengths, so allow for waste. They leave out packers, and any lintel that has no size."
      </small>
    </div>
  </div>
}

view Cell(item: Item, field: Text) {
  match field {
    "number" => <span class="item-number">"{item.number}"</span>
    "part" => "{item.part}"
    "section" => <span class.flagged={item.section == no_size}>{item.section}</span>
    "length" => <b>"{item.length}"</b>
    else => "{item.quantity}"
  }
}
