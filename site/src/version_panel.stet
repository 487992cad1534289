// The version that's chosen on a recipe's board.
import calls
import icons { Icon }
import router
import extra/data_table
import widgets/dialog
import ../../share/percent
import ../../share/recipe { max_ingredients }
import ../../src/adjusting
import ../../src/inspection { AmountRow, Inspection }
import ../../src/trials
import ./adjust_form { AdjustForm }
import ./gauge { RatioGauge }
import ./statuses { StatusBadge }

// A new panel trusts that the tester chose its amounts, so nobody else may change its key.
pub view VersionPanel(id: Text, inspection: Inspection, may_adjust: Bool, may_test: Bool) {
  var is_adjusting = false
  live decision = calls.deciding_on(inspection.card)
  live is_adjusted = inspection.amounts.any(row => row.adjusted_from is not none)

  <article class="card panel">
    <header>
      <hgroup>
        <h2>{inspection.label} <StatusBadge status={inspection.status}/></h2>
        <p class="reason">{inspection.reason}</p>
      </hgroup>
      if may_adjust {
        <button on.click={@is_adjusting = true}>
          <Icon name={icons.sliders_horizontal}/>
          "Adjust amounts"
        </button>
      }
      if may_test {
        <button
          class.primary={not inspection.status.is_released()}
          on.click={
            trial = await Server.trials.start(id, @decision.seen)
            router.push("/kitchen/{trial}")
          }
        >
          <Icon name={icons.cooking_pot}/>
          "Start a test"
        </button>
      }
    </header>
    if inspection.suggested is some(it) {
      <div class="alert row suggestion">
        <p>
          "With " <b>"{it.amount} of {it.name}"</b>
          " in place of {it.rounded}, this would be “{it.status.label}”."
        </p>
        <button on.click={await Server.adjusting.save(id, @decision.seen, it.amounts)}>
          "Use that amount"
        </button>
      </div>
    }
    <h3 class="eyebrow">
      "Ratios, on the {if @is_adjusted { "adjusted" } else { "rounded" }} amounts"
    </h3>
    <ul class="gauges">
      for gauge in inspection.gauges { <RatioGauge gauge={gauge}/> }
    </ul>
    <h3 class="eyebrow">"Amounts"</h3>
    <AmountsTable amounts={inspection.amounts}/>
  </article>
  if @is_adjusting {
    <dialog.AlertDialog
      class="adjusting"
      aria-label="Adjust {inspection.label}"
      on.close={@is_adjusting = false}
    >
      <AdjustForm
        key={inspection.card}
        id={id}
        label={inspection.label}
        card={inspection.card}
        on.save={
          await Server.adjusting.save(id, @decision.seen, value)
          @is_adjusting = false
        }
        on.close={@is_adjusting = false}
      />
    </dialog.AlertDialog>
  }
}

view AmountsTable(amounts: List<AmountRow>) {
  live columns = [
    data_table.column("name", "Ingredient", sortable: false, cell_class: "wrap"),
    data_table.column("amount", "Cook measures", sortable: false, cell_class: "measured card-top"),
    data_table.column("weighs", "Which weighs", sortable: false, numeric: true),
    data_table.column(
      "exact",
      "Unrounded",
      sortable: false,
      numeric: true,
      cell_class: "wide-only",
    ),
    data_table.column("off", "Off by", sortable: false),
  ]

  // One page has room for the longest recipe.
  live whole = data_table.Query { page_size: max_ingredients }
  live table = data_table.table(amounts, row => "{row.id}", @columns, @whole)

  <data_table.Table table={@table} label="Amounts" class="amounts">
    view cell(row, field) {
      match field {
        "amount" if row.adjusted_from is some(rounded) => {
          {row.amount}
          <small class="adjusted">
            if row.is_large { "large adjustment from {rounded}" } else { "adjusted from {rounded}" }
          </small>
        }
        "off" => <span class.muted={row.off == 0}>{percent.signed(row.off)}</span>
        else => "{@table.cell_text(row, field)}"
      }
    }
  </data_table.Table>
}
