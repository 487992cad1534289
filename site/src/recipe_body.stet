// The ingredients and the method, laid out to cook from. Readers and testers get the same thing,
// except that only readers get brackets and notes.
import unicode
import ../../share/printed { Printed }

// `others` are the same yield's lines in the other measure. For each line, `other_changes` has how
// often its amount in that measure has been seen to change. `notes` go under the list.
pub view RecipeBody(
  lines: List<Printed>,
  method: Str,
  others: List<Printed> = [],
  other_changes: List<Int> = [],
  notes: List<Text> = [],
) {
  live steps = method.lines().filter(step => not step.is_blank()).map(step => Text(step))

  <div class="recipe-body">
    <div>
      <h2>"Ingredients"</h2>
      <ul class="ingredients">
        // A tick lasts as long as its row's key, even through Back. So the key has all that clears
        // one. It counts the changes in brackets, since brackets that only appear aren't a change.
        for at, line in lines
            key (unicode.name_key(line.name), line.amount, other_changes.get(at)) {
          <IngredientLine line={line} bracketed={line.in_brackets(others)}/>
        }
      </ul>
      for note in notes { <p class="muted hint">{note}</p> }
    </div>
    if not @steps.is_empty() {
      <div>
        <h2>"Method"</h2>
        <ol class="steps">
          for at, step in @steps key at { <li>{step}</li> }
        </ol>
      </div>
    }
  </div>
}

view IngredientLine(line: Printed, bracketed: Text?) {
  var is_added = false

  <li>
    <label class.added={@is_added}>
      <input type="checkbox" checked={edit @is_added} data-never-store=""/>
      <span class="name">{line.name}</span>
      <span class="leader"></span>
      <span class="amount">
        <b>{line.amount}</b>
        if bracketed is some(other) { " " <span class="bracketed">"({other})"</span> }
      </span>
    </label>
  </li>
}
