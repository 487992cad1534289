// Every recipe at the desk, and how many of its versions readers can have.
import icons { Icon }
import extra/data_table
import ../../src/desk
import ../../src/recipes
import ./layout { Shell }
import ./statuses { Legend, Strip }

view DeskScreen() at "/desk" in Shell {
  live list = await Server.desk.list()
  live columns = [
    data_table.column("title", "Recipe", cell_class: "wrap"),
    data_table.column("author", "Author", filter: true),
    data_table.column("versions", "Versions", has_data: false),
    data_table.column("released", "Released"),
    data_table.column("tests", "Tests"),
  ]

  live table = data_table.table(@list.recipes, recipe => recipe.id, @columns, default_sort: "title")

  <title>"The desk"</title>
  <header>
    <hgroup>
      <h1>"The desk"</h1>
      <p>"Every recipe, and which of its versions have earned their way to readers."</p>
    </hgroup>
    if @list.may_write {
      <a class="button primary" href="/desk/new"><Icon name={icons.plus}/>"New recipe"</a>
    }
  </header>
  if @list.recipes.is_empty() {
    <div class="empty">
      <p>"Nobody has written a recipe yet."</p>
      if @list.may_write {
        <button on.click={await Server.recipes.add_samples()}>"Add three samples"</button>
      }
    </div>
  } else {
    <div class="stack">
      <div class="row">
        <data_table.Search table={@table}/>
        <data_table.Filter table={@table} field="author"/>
        <Legend/>
      </div>
      <data_table.Table table={@table} label="Recipes">
        view cell(recipe, field) {
          match field {
            "title" => <a class="row-link recipe-title" href="/desk/{recipe.id}">{recipe.title}</a>
            "versions" => <Strip statuses={recipe.statuses}/>
            "released" if recipe.is_shelved => <span class="badge">"Shelved"</span>
            "released" => "{recipe.released} of {recipe.statuses.size}"
            else => "{@table.cell_text(recipe, field)}"
          }
        }
      </data_table.Table>
      if @table.page_count > 1 { <data_table.Footer table={@table}/> }
    </div>
  }
}
