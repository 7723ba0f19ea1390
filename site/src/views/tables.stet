// What the page's data tables share.
import fields
import extra/data_table

// A row that's only a place in a list, for a table that draws all of its own cells.
pub data Entry { index: Int }
pub Entry is fields.Fields

pub fn entries(count: Size) -> List<Entry> { List.filled_by(count, index => Entry { index }) }

// A column of such a table, which has no field to sort by.
pub fn column(field: Str, label: Str, numeric: Bool = false) -> data_table.Column {
  data_table.column(field, label, sortable: false, numeric: numeric, has_data: false)
}

// A table's own body draws only the rows in view, and a printout has to have them all. `on.point`
// gives the row that the pointer is on.
pub view PrintableTable<T: fields.Fields + Owned + Copy>(
  table: data_table.table<T>,
  label: Str,
  cell: view(T, Text),
  on.point: T?,
) {
  <data_table.Table table={table} label={label} cards={false} on.pointerleave={on.point(none)}>
    view body() {
      for index, position in table.positions key index {
        row = table.row_at(position) else continue
        <data_table.TableRow
          table={table}
          index={index}
          row={row}
          cell={cell}
          on.pointerenter={on.point(row.record)}
        />
      }
    }
  </data_table.Table>
}
