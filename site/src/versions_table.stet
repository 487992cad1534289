// A recipe's versions, with a row for each yield and a column for each measure.
import extra/data_table
import ../../share/percent
import ../../src/desk { Cell, YieldRow }
import ./statuses { StatusBadge }

// `version` draws a cell, given its yield's label.
pub view VersionsTable(rows: List<YieldRow>, version: view(Cell, Text)) {
  live columns = [
    data_table.column("label", "Makes", sortable: false, cell_class: "yield"),
    data_table.column("in_grams", "In grams", has_data: false),
    data_table.column("in_cups", "In cups", has_data: false),
  ]

  live table = data_table.table(rows, row => "{row.makes}", @columns)

  <data_table.Table table={@table} label="Versions" cards={false} class="versions">
    view cell(row, field) {
      match field {
        "in_grams" => version(row.grams, row.label)
        "in_cups" => version(row.cups, row.label)
        else => {
          <b>{row.label}</b>
          if row.is_own { <small class="muted">"as written"</small> }
        }
      }
    }
  </data_table.Table>
}

pub view CellSummary(cell: Cell) {
  <StatusBadge status={cell.status}/>
  <small class="muted">
    if cell.drift == 0 { "no drift" } else { "drifts {percent.signed(cell.drift)}" }
  </small>
}
