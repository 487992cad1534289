// The version that's chosen on a recipe's board.
import extra/data_table
import ../../share/percent
import ../../share/recipe { max_ingredients }
import ../../src/inspection { AmountRow, Inspection }
import ./gauge { RatioGauge }
import ./statuses { StatusBadge }

pub view VersionPanel(inspection: Inspection) {
  <article class="card panel" id="version">
    <header>
      <hgroup>
        <h2>{inspection.label} <StatusBadge status={inspection.status}/></h2>
        <p class="reason">{inspection.reason}</p>
      </hgroup>
    </header>
    <h3 class="eyebrow">"Ratios, on the rounded amounts"</h3>
    <ul class="gauges">
      for gauge in inspection.gauges { <RatioGauge gauge={gauge}/> }
    </ul>
    <h3 class="eyebrow">"Amounts"</h3>
    <AmountsTable amounts={inspection.amounts}/>
  </article>
}

view AmountsTable(amounts: List<AmountRow>) {
  live columns = [
    data_table.column("name", "Ingredient", sortable: false, cell_class: "wrap"),
    data_table.column("amount", "Cook measures", sortable: false, cell_class: "measured"),
    data_table.column("weighs", "Which weighs", sortable: false, numeric: true),
    data_table.column("exact", "Unrounded", sortable: false, numeric: true),
    data_table.column("off", "Off by", sortable: false),
  ]

  // One page has room for the longest recipe.
  live whole = data_table.Query { page_size: max_ingredients }
  live table = data_table.table(amounts, row => "{row.id}", @columns, @whole)

  <data_table.Table table={@table} label="Amounts" class="amounts">
    view cell(row, field) {
      match field {
        "off" => <span class.muted={row.off == 0}>{percent.signed(row.off)}</span>
        else => "{@table.cell_text(row, field)}"
      }
    }
  </data_table.Table>
}
