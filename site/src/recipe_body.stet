// The ingredients and the method, laid out to cook from. Readers and testers get the same thing,
// except that only readers get brackets and notes.
import ../../share/printed { Printed, amount_named }

// `others` are the same yield's lines in the other measure. `last_others` are those too, but they
// stay as they were last shown while that measure is withdrawn. `notes` go under the list.
pub view RecipeBody(
  lines: List<Printed>,
  method: Str,
  others: List<Printed> = [],
  last_others: List<Printed> = [],
  notes: List<Text> = [],
) {
  live steps = method.lines().filter(step => not step.is_blank()).map(step => Text(step))

  <div class="recipe-body">
    <div>
      <h2>"Ingredients"</h2>
      <ul class="ingredients">
        // A tick is for one amount, so it's cleared if the amount changes.
        for line in lines key (line.name, line.amount) {
          <IngredientLine
            line={line}
            bracketed={line.in_brackets(others)}
            last_other={amount_named(last_others, line.name)}
          />
        }
      </ul>
      for note in notes { <p class="muted hint">{note}</p> }
    </div>
    if not @steps.is_empty() {
      <div>
        <h2>"Method"</h2>
        <ol class="steps">
          for at, step in @steps key at { <li>{step}</li> }
        </ol>
      </div>
    }
  </div>
}

view IngredientLine(line: Printed, bracketed: Text?, last_other: Text?) {
  var is_added = false
  var earlier_other = last_other

  // This isn't part of the line's key, since brackets that only appear mustn't clear the tick.
  task clear_tick {
    restart on last_other
    if @earlier_other is not none and @earlier_other != last_other { @is_added = false }
    @earlier_other = last_other
  }

  <li>
    <label class.added={@is_added}>
      <input type="checkbox" checked={edit @is_added} data-never-store=""/>
      <span class="name">{line.name}</span>
      <span class="leader"></span>
      <span class="amount">
        <b>{line.amount}</b>
        if bracketed is some(other) { " " <span class="bracketed">"({other})"</span> }
      </span>
    </label>
  </li>
}
