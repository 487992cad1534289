// An author's controls for which yields are offered, and for shelving a recipe.
import icons { Icon }
import widgets/dialog
import ../../src/desk { YieldRow }
import ../../src/offers

pub view YieldControls(id: Text, rows: List<YieldRow>) {
  <div class="stack yield-controls">
    <h3 class="eyebrow">"Other yields on offer"</h3>
    <div class="row">
      for row in rows if not row.is_own {
        <button
          class="small"
          aria-label="Stop offering {row.label}"
          on.click={await stop_offering(id, row)}
        >
          "{row.makes}"
          <Icon name={icons.x}/>
        </button>
      }
    </div>
    <form
      class="row"
      on.submit={
        await Server.offers.add_yield(id, form)
        form.reset()
      }
    >
      <div>
        <input name="makes" inputmode="numeric" aria-label="Another yield" placeholder="How many?"/>
      </div>
      <button>"Offer it"</button>
    </form>
  </div>
}

fn stop_offering(id: Text, row: YieldRow) {
  is_adjusted = row.grams.is_adjusted or row.cups.is_adjusted
  if is_adjusted {
    is_sure = await dialog.confirm(
      "Stop offering {row.label}?",
      detail: "Its adjustments will be lost, even if you offer it again.",
      accept: "Stop offering it",
      is_destructive: true,
    )

    if not is_sure { return }
  }

  await Server.offers.remove_yield(id, row.makes, may_lose_adjustments: is_adjusted)
}

pub view ShelveButton(id: Text, is_shelved: Bool) {
  if is_shelved {
    <button on.click={await Server.offers.set_shelved(id, false)}>
      <Icon name={icons.archive_restore}/>
      "Put it back"
    </button>
  } else {
    <button
      class="ghost"
      on.click={
        detail = "Readers won't see it, and nobody can start a test, until you put it back."
        if await dialog.confirm("Shelve this recipe?", detail: detail, accept: "Shelve it") {
          await Server.offers.set_shelved(id, true)
        }
      }
    >
      <Icon name={icons.archive}/>
      "Shelve"
    </button>
  }
}
