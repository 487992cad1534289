// The ingredients and the method, laid out to cook from. Readers and testers get the same thing.
import ../../src/card { Printed }

pub view RecipeBody(lines: List<Printed>, method: Str) {
  live steps = method.lines().filter(step => not step.is_blank()).map(step => Text(step))

  <div class="recipe-body">
    <div>
      <h2>"Ingredients"</h2>
      <ul class="ingredients">
        // A tick is for one amount, so it's cleared if the amount changes.
        for line in lines key (line.name, line.amount) { <IngredientLine line={line}/> }
      </ul>
    </div>
    if not @steps.is_empty() {
      <div>
        <h2>"Method"</h2>
        <ol class="steps">
          for at, step in @steps key at { <li>{step}</li> }
        </ol>
      </div>
    }
  </div>
}

view IngredientLine(line: Printed) {
  var is_added = false

  <li>
    <label class.added={@is_added}>
      <input type="checkbox" checked={edit @is_added} data-never-store=""/>
      <span class="name">{line.name}</span>
      <span class="leader"></span>
      <b>{line.amount}</b>
    </label>
  </li>
}
