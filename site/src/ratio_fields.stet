// The editor's rows of ratios.
import editing { Draft }
import icons { Icon }
import text_search
import widgets/combobox { MultiSelect, Option }
import ../../share/recipe { Ratio, Recipe, max_ratios }
import ./ingredient_fields { Named, named_in, new_row_id }

pub view RatioList(edit draft: Draft<Recipe>) {
  live ingredients = named_in(@draft)

  for at, ratio in @draft.ratios {
    // allow(old-index): the number is only used in labels.
    <RatioFields
      ratio={edit @draft.ratios[at]}
      number={at + 1}
      ingredients={@ingredients}
      on.remove={@draft.ratios.retain(other => other.id.value() != ratio.id.value())}
    />
  }
  <button
    type="button"
    class="add-row"
    disabled={@draft.ratios.size >= max_ratios}
    on.click={@draft.ratios.add().id.set(new_row_id())}
  >
    <Icon name={icons.plus}/>
    "Add a ratio"
  </button>
}

view RatioFields(edit ratio: Draft<Ratio>, number: Int, ingredients: List<Named>, on.remove) {
  live first = @ratio.first.value() else []
  live second = @ratio.second.value() else []
  live unused = ingredients.filter(it => {
    not (it.name.is_empty() or @first.has(it.id) or @second.has(it.id))
  })

  <div class="ratio-row">
    <Side
      label="First side of ratio {number}"
      chosen={members(@first, ingredients)}
      unused={@unused}
      on.change={@ratio.first.set(value)}
    />
    <span class="muted">"to"</span>
    <Side
      label="Second side of ratio {number}"
      chosen={members(@second, ingredients)}
      unused={@unused}
      on.change={@ratio.second.set(value)}
    />
    <div>
      <label class="input">
        <span>"±"</span>
        <input
          aria-label="Tolerance of ratio {number}"
          inputmode="decimal"
          value={edit @ratio.tolerance}
        />
        <span>"%"</span>
      </label>
    </div>
    <button
      type="button"
      class="ghost icon"
      aria-label="Remove ratio {number}"
      on.click={on.remove()}
    >
      <Icon name={icons.trash_2}/>
    </button>
  </div>
}

// Edits from two devices can leave a ratio with an ingredient that one of them has removed.
fn members(ids: [Int], ingredients: [Named]) -> List<Named> {
  gone = ids.filter(id => not ingredients.any(it => it.id == id))
  ingredients.filter(it => ids.has(it.id))
    + gone.map(id => Named { id, name: "Missing ingredient" })
}

view Side(label: Str, chosen: List<Named>, unused: List<Named>, on.change: List<Int>) {
  var search = ""

  <MultiSelect
    aria-label={label}
    placeholder={if chosen.is_empty() { "Choose ingredients" } else { "" }}
    chosen={chosen.map(option_for)}
    options={unused.filter(it => text_search.contains(it.name, @search)).map(option_for)}
    on.search={@search = value}
    on.change={on.change(value.filter_map(option => option.value.to_int()))}
  />
}

fn option_for(ingredient: Named) -> Option {
  Option { value: "{ingredient.id}", label: ingredient.name }
}
