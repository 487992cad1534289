// Where an author writes a recipe, or changes one.
import drafts
import editing { Draft }
import router
import ../../share/recipe { Recipe }
import ../../src/recipes
import ./ingredient_fields { IngredientList, add_ingredient }
import ./layout { Field, Shell }
import ./preview_pane { PreviewPane }
import ./ratio_fields { RatioList }

view NewRecipeScreen() at "/desk/new" in Shell {
  live _allowed = await Server.recipes.check_may_write()
  var draft = Draft<Recipe>.blank().preset((edit blank) => {
    for id in 1..=2 { add_ingredient(edit blank, id) }
    blank.ratios.add().id.set(1)
  })

  <title>"A new recipe"</title>
  <h1>"A new recipe"</h1>
  <div class="editing">
    <form
      class="editor"
      edits={edit @draft}
      key={1}
      on.submit={
        id = await Server.recipes.add(form)
        form.reset()
        router.push("/desk/{id}")
      }
    >
      <RecipeFields draft={edit @draft}/>
      <drafts.Autosave name="new recipe"/>
      <footer>
        <button class="primary">"Save the recipe"</button>
        <button
          type="button"
          on.click={
            form.reset()
            router.push("/desk")
          }
        >
          "Cancel"
        </button>
      </footer>
    </form>
    <PreviewPane id={none} draft={@draft.value()}/>
  </div>
}

view EditRecipeScreen(id: Text) at "/desk/{id}/edit" in Shell {
  live saved = await Server.recipes.own(id)
  var draft = Draft.of(@saved)

  <title>"Edit {@saved.title}"</title>
  <h1>"Edit {@saved.title}"</h1>
  <div class="editing">
    <form
      class="editor"
      edits={edit @draft}
      key={id}
      on.submit={
        await Server.recipes.update(id, form)
        router.push("/desk/{id}")
      }
    >
      <RecipeFields draft={edit @draft}/>
      <drafts.Autosave name="recipe"/>
      <footer>
        <button class="primary">"Save the recipe"</button>
        <button
          type="button"
          on.click={
            form.reset()
            router.push("/desk/{id}")
          }
        >
          "Cancel"
        </button>
      </footer>
    </form>
    <PreviewPane id={Text(id)} draft={@draft.value()}/>
  </div>
}

view RecipeFields(edit draft: Draft<Recipe>) {
  <div class="stack">
    <Field label="Title" value={edit @draft.title}/>
    <label>"Headnote" <textarea rows="2" value={edit @draft.headnote}></textarea></label>
    <div class="yield-fields">
      <Field label="Makes" inputmode="numeric" placeholder="12" value={edit @draft.makes}/>
      <Field label="Several are called" placeholder="muffins" value={edit @draft.plural}/>
      <Field label="One is called" placeholder="muffin" value={edit @draft.singular}/>
    </div>
  </div>
  <div class="stack">
    <hgroup>
      <h2>"Ingredients"</h2>
      <p>"Give each one in grams. Choose whole pieces for what can't be divided, such as eggs."</p>
    </hgroup>
    <IngredientList draft={edit @draft}/>
  </div>
  <div class="stack">
    <hgroup>
      <h2>"Ratios that matter"</h2>
      <p>
        "Say how far each may be from a successful test before a version needs a test of its own."
      </p>
    </hgroup>
    <RatioList draft={edit @draft}/>
  </div>
  <div class="stack">
    <hgroup>
      <h2>"Method"</h2>
      <p>
        "Put each step on its own line. Leave amounts out, since every version shares these words."
      </p>
    </hgroup>
    <div><textarea aria-label="Method" rows="6" value={edit @draft.method}></textarea></div>
  </div>
}
