// One recipe at the desk.
import ../../src/desk
import ./layout { Shell }
import ./versions_table { CellSummary, VersionsTable }

view BoardScreen(id: Text) at "/desk/{id}" in Shell {
  live board = await Server.desk.board(id)
  live cells = @board.rows.flat_map(row => [row.grams, row.cups])
  live released = @cells.count(cell => cell.status.is_released())

  <title>{@board.title}</title>
  <header>
    <hgroup>
      <h1>{@board.title}</h1>
      <p>"By {@board.author} · {@released} of {@cells.size} versions released"</p>
    </hgroup>
  </header>
  <VersionsTable rows={@board.rows}>
    view version(cell, _label) { <div class="version"><CellSummary cell={cell}/></div> }
  </VersionsTable>
}
