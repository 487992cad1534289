// Every recipe at the desk.
import extra/data_table { DataTable }
import ../../src/recipes
import ./layout { Shell }

view DeskScreen() at "/desk" in Shell {
  live listed = await Server.recipes.list()
  live columns = [data_table.column("title", "Recipe"), data_table.column("author", "Author")]
  live table = data_table.table(@listed, recipe => recipe.id, @columns, default_sort: "title")

  <title>"The desk"</title>
  <h1>"The desk"</h1>
  <DataTable table={@table} label="Recipes"/>
}
