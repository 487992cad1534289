// One test: the amounts that its tester was given, and their report.
import calls
import router
import widgets/dialog
import widgets/relative_time { RelativeTime }
import ../../src/logbook { TestSheet }
import ../../src/trials
import ./layout { Shell }
import ./recipe_body { RecipeBody }
import ./statuses { OutcomeBadge }
import ./ticks

view SheetScreen(id: Text) at "/kitchen/{id}" in Shell {
  live sheet = await Server.logbook.sheet(id)
  live logged = @sheet.logged

  <title>"A test of {@logged.title}"</title>
  <header>
    <hgroup>
      <h1>{@logged.title}</h1>
      <p>"{@logged.tester}'s test of {@logged.label}"</p>
    </hgroup>
    <a class="button ghost screen-only" href="/desk/{@sheet.recipe_id}">"All its versions"</a>
  </header>
  if @logged.caveat is some(caveat) { <p class="alert warning" role="status">{caveat}</p> }
  <article class="card page">
    <RecipeBody rows={ticks.rows_for_sheet(@sheet.lines)} method={@sheet.method}/>
  </article>
  if @sheet.report_id is some(report_id) {
    <Reported sheet={@sheet} report_id={report_id}/>
  } else if @sheet.is_own {
    <ReportForm id={id}/>
  } else {
    <p class="muted">"{@logged.tester} hasn't reported yet."</p>
  }
}

view ReportForm(id: Text) {
  <form
    class="report screen-only"
    key={id}
    on.submit={
      await Server.trials.report(id, form)
      form.reset()
    }
  >
    <hgroup>
      <h2>"How did it turn out?"</h2>
      <p>
        "Your report counts for the amounts above, which won't change. If you cooked anything else, give this test up."
      </p>
    </hgroup>
    <fieldset name="outcome" class="choices" aria-label="Outcome">
      <label><input type="radio" name="outcome" value="worked" required/>"It worked"</label>
      <label><input type="radio" name="outcome" value="failed" required/>"It didn't work"</label>
    </fieldset>
    <label>"Notes for the author" <textarea name="notes" rows="3"></textarea></label>
    <div class="row">
      <button class="primary">"Send the report"</button>
      <button
        type="button"
        class="ghost"
        on.click={
          if await dialog.confirm(
            "Give up this test?",
            detail: "Its sheet will be thrown away.",
            accept: "Give up",
            is_destructive: true,
          ) {
            await Server.trials.give_up(id)
            router.replace("/kitchen")
          }
        }
      >
        "Give up this test"
      </button>
    </div>
  </form>
}

view Reported(sheet: TestSheet, report_id: Text) {
  live logged = sheet.logged
  live decision = calls.deciding_on(report_id)

  <div class="stack report">
    <div class="row">
      <h2>"The report"</h2>
      <OutcomeBadge outcome={@logged.outcome}/>
      <RelativeTime class="muted" at={@logged.at} is_past={true}/>
    </div>
    if not @logged.notes.is_blank() { <blockquote class="notes">{@logged.notes}</blockquote> }
    if sheet.is_own {
      <div>
        <button
          on.click={
            detail = "The test won't count until you report again, and your notes will be erased."
            if await dialog.confirm(
              "Take back your report?",
              detail: detail,
              accept: "Take it back",
            ) {
              await Server.trials.take_back(@logged.id, @decision.seen)
            }
          }
        >
          "Take back the report"
        </button>
      </div>
    }
  </div>
}
