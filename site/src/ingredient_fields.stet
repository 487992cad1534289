// The editor's rows of ingredients.
import editing { Draft }
import icons { Icon }
import text_search
import extra/sortable { Sortable }
import widgets/combobox
import ../../share/amount { tenths_text }
import ../../share/pantry { Staple, usual_weight_if_far }
import ../../share/recipe { Ingredient, Recipe, max_ingredients }

// What the rest of the editor needs to know about a row, even one that isn't filled in yet.
pub data Named { key id: Int, name: Text }

pub fn named_in(draft: Draft<Recipe>) -> List<Named> {
  draft.ingredients.map(row => Named { id: row.id.value() else 0, name: row.name.text().trim() })
}

pub fn add_ingredient(edit draft: Draft<Recipe>, id: Int) {
  edit row = draft.ingredients.add()
  row.id.set(id)
  row.unit.set(:cup)
}

// Two devices may add rows at once, so an id can't be a count.
pub fn new_row_id() -> Int { Random.below(1 << 50) }

fn remove_ingredient(edit draft: Draft<Recipe>, id: Int) {
  draft.ingredients.retain(row => row.id.value() != id)
  for edit ratio in draft.ratios {
    ratio.first.retain(it => it.value() != id)
    ratio.second.retain(it => it.value() != id)
  }
}

pub view IngredientList(edit draft: Draft<Recipe>) {
  live rows = named_in(@draft)

  <div class="ingredient-row headings" aria-hidden="true">
    <span>"Ingredient"</span>
    <span>"Grams"</span>
    <span>"Without a scale"</span>
    <span>"One weighs"</span>
  </div>
  <Sortable
    items={@rows}
    id={row => row.id}
    name={row => row.name}
    label="Ingredients"
    by_handle_only
    class="ingredient-rows"
    on.move={
      moved = @draft.ingredients.remove(value.from.index)
      @draft.ingredients.insert(value.to.index, moved)
    }
  >
    view row(named) {
      at = @rows.find_where(it => it.id == named.id) else return
      <IngredientFields
        ingredient={edit @draft.ingredients[at]}
        number={at + 1}
        on.remove={remove_ingredient(edit @draft, named.id)}
      />
    }
  </Sortable>
  <button
    type="button"
    class="add-row"
    disabled={@rows.size >= max_ingredients}
    on.click={add_ingredient(edit @draft, new_row_id())}
  >
    <Icon name={icons.plus}/>
    "Add an ingredient"
  </button>
}

view IngredientFields(edit ingredient: Draft<Ingredient>, number: Int, on.remove) {
  live typed = Text(@ingredient.name.text())
  live staples = Staple.all.filter(staple => text_search.contains(staple.label, @typed))
  live unit = @ingredient.unit.value() else :cup
  live suffix = if @unit is :cup { "g a cup" } else { "g each" }

  fn pick(staple: Staple) {
    @ingredient.name.set(staple.label)
    @ingredient.unit.set(staple.unit)
    @ingredient.grams_per_unit.set(staple.grams_per_unit)
  }

  <div class="ingredient-row">
    <div>
      <combobox.Combobox
        aria-label="Ingredient {number}"
        placeholder="Name"
        form-part={edit @ingredient.name}
        text={@typed}
        options={@staples}
        no_options=""
        on.input={editing.enter(edit @ingredient.name, value)}
        on.pick={pick(value)}
      >
        view row(staple) { {staple.label} }
      </combobox.Combobox>
    </div>
    <div>
      <label class="input">
        <input
          aria-label="Grams of ingredient {number}"
          inputmode="decimal"
          value={edit @ingredient.grams}
        />
        <span>"g"</span>
      </label>
    </div>
    // What a cup weighs says nothing about a piece.
    <select
      aria-label="Measure of ingredient {number}"
      value={edit @ingredient.unit}
      on.change={editing.enter(edit @ingredient.grams_per_unit, "")}
    >
      <option value="cup">"Cups"</option>
      <option value="piece">"Whole pieces"</option>
    </select>
    <div>
      <label class="input">
        <input
          aria-label="Grams per {@unit.name} of ingredient {number}"
          inputmode="decimal"
          value={edit @ingredient.grams_per_unit}
        />
        <span>{@suffix}</span>
      </label>
      if @ingredient.grams_per_unit.value() is some(grams)
          and usual_weight_if_far(@typed, @unit, grams) is some(usual) {
        <small class="warning" role="status">
          "That's far from the usual {tenths_text(usual.units)} {@suffix}."
        </small>
      }
    </div>
    <button
      type="button"
      class="ghost icon"
      aria-label="Remove ingredient {number}"
      on.click={on.remove()}
    >
      <Icon name={icons.trash_2}/>
    </button>
  </div>
}
