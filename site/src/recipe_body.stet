// The ingredients and the method, laid out to cook from. Readers and testers get the same thing,
// except that only readers get brackets and notes.
import ../../share/printed { Printed }
import ./ticks { Row }

// `notes` go under the list.
pub view RecipeBody(rows: List<Row>, method: Str, notes: List<Text> = []) {
  live steps = method.lines().filter(step => not step.is_blank()).map(step => Text(step))

  <div class="recipe-body">
    <div>
      <h2>"Ingredients"</h2>
      <ul class="ingredients">
        for row in rows {
          <IngredientLine line={row.line} bracketed={row.bracketed}/>
        }
      </ul>
      for note in notes { <p class="muted hint">{note}</p> }
    </div>
    if not @steps.is_empty() {
      <div>
        <h2>"Method"</h2>
        <ol class="steps">
          for at, step in @steps key at { <li>{step}</li> }
        </ol>
      </div>
    }
  </div>
}

// Its tick goes when its row's key changes, and ticks.stet says when that is.
view IngredientLine(line: Printed, bracketed: Text?) {
  var is_added = false

  <li>
    <label class.added={@is_added}>
      <input type="checkbox" checked={edit @is_added} data-never-store=""/>
      <span class="name">{line.name}</span>
      <span class="leader"></span>
      <span class="amount">
        <b>{line.amount}</b>
        if bracketed is some(other) { " " <span class="bracketed">"({other})"</span> }
      </span>
    </label>
  </li>
}
