// A recipe's versions, with a row for each yield and a column for each measure.
import extra/data_table
import ../../share/percent
import ../../share/version { Version }
import ../../src/desk { Cell, YieldRow }
import ./addresses
import ./statuses { StatusBadge }

// With a `recipe_id`, each version is a link to its place on that recipe's board.
pub view VersionsTable(rows: List<YieldRow>, recipe_id: Text? = none, chosen: Version? = none) {
  live columns = [
    data_table.column("label", "Makes", sortable: false, cell_class: "yield"),
    data_table.column("in_grams", "In grams", has_data: false),
    data_table.column("in_cups", "In cups", has_data: false),
  ]

  live table = data_table.table(rows, row => "{row.makes}", @columns)

  <data_table.Table table={@table} label="Versions" cards={false} class="versions">
    view cell(row, field) {
      if field == "label" {
        <b>{row.label}</b>
        if row.is_own { <small class="muted">"as written"</small> }
      } else {
        found = if field == "in_grams" { row.grams } else { row.cups }
        if recipe_id is some(id) {
          <a
            class="version"
            href={addresses.at_desk(id, found.version)}
            aria-label="{row.label} in {found.version.measure.name}: {found.status.label}"
            aria-current={if chosen == found.version { "true" }}
          >
            <Summary cell={found}/>
          </a>
        } else {
          <div class="version"><Summary cell={found}/></div>
        }
      }
    }
  </data_table.Table>
}

view Summary(cell: Cell) {
  <StatusBadge status={cell.status}/>
  <small class="muted">
    if cell.drift == 0 { "no drift" } else { "drifts {percent.signed(cell.drift)}" }
  </small>
  if cell.is_adjusted { <small class="adjusted">"adjusted"</small> }
}
