// One recipe at the desk. The address says which version is chosen.
import icons { Icon }
import extra/data_table
import ../../share/recipe { Yield }
import ../../share/version { Measure }
import ../../src/desk
import ../../src/inspection
import ../../src/logbook
import ./layout { Shell }
import ./log_table { LogTable }
import ./offer_controls { ShelveButton, YieldControls }
import ./version_panel { VersionPanel }
import ./versions_table { VersionsTable }

view BoardScreen(
  id: Text,
  makes: Yield? = none,
  measure: Measure = :grams,
) at "/desk/{id}" in Shell {
  live board = await Server.desk.board(id)
  live chosen = await Server.inspection.get(id, makes, measure)
  live tests = await Server.logbook.of_recipe(id)
  live cells = @board.rows.flat_map(row => [row.grams, row.cups])
  live released = @cells.count(cell => cell.status.is_released())

  <title>{@board.title}</title>
  <header>
    <hgroup>
      <h1>{@board.title}</h1>
      <p>
        "By {@board.author} · "
        if @board.is_shelved {
          "Shelved, so readers can't see it"
        } else {
          "{@released} of {@cells.size} versions released"
        }
      </p>
    </hgroup>
    if @board.may_shelve { <ShelveButton id={id} is_shelved={@board.is_shelved}/> }
    if @board.may_edit {
      <a class="button" href="/desk/{id}/edit"><Icon name={icons.pencil}/>"Edit"</a>
    }
  </header>
  <div class="board">
    <div class="stack">
      <VersionsTable rows={@board.rows} recipe_id={id} chosen={@chosen.card.version}/>
      <p class="muted hint">
        "Readers get a version once it's tested, or covered by a successful test whose ingredients and ratios are close enough."
      </p>
      if @board.may_edit { <YieldControls id={id} rows={@board.rows}/> }
    </div>
    <VersionPanel
      key={(makes, measure)}
      id={id}
      inspection={@chosen}
      may_adjust={@board.may_edit}
      may_test={not @board.is_shelved}
    />
  </div>
  <section>
    <h2>"Tests"</h2>
    <LogTable
      tests={@tests}
      second={data_table.column("tester", "Tester")}
      empty="Nobody has cooked this yet."
    />
  </section>
}
