import test_tabs { BrowserTab, css }
import server/scenarios
import ../share/recipe { Ingredient, Yield, pancakes }
import ../share/version { Measure }
import ./cast { Cast }
import ./main { play }
import ./people { invited }

with scenarios

// The status that the editor's preview shows for a version.
pub fn previewed(tab: BrowserTab, makes: Yield, measure: Measure) -> Text {
  row = tab.texts(css(".preview .versions b")).find_where(it => it.starts_with("{makes} "))
    else panic("it's offered")
  tab.texts(css(".preview .verdict"))[2 * row + (if measure is :grams { 0 } else { 1 })]
}

test "the editor warns of the versions that an edit would take from readers" with test_tabs {
  play(() => {
    cast = Cast()
    cast.cook(10, :grams, :worked)
    tab = cast.ann.open_tab("/desk/{cast.id}/edit")
    tab.type("Grams of ingredient 2", "310")
    expect tab.texts(css(".preview .verdict"))
      == ["Needs a test", "Needs a test", "Covered", "Covered", "Covered", "Covered"]
    expect tab.count(css(".preview .alert")) == 0

    // That's 5.1% from the test in grams. In cups, 10 pancakes round to 200 g and 315 g.
    tab.type("Grams of ingredient 1", "198")
    tab.type("Grams of ingredient 2", "313")
    expect previewed(tab, 10, :grams) == "Needs a test" and previewed(tab, 10, :cups) == "Covered"

    tab.type("Grams of ingredient 1", "200")
    tab.type("Grams of ingredient 2", "400")
    expect tab.is_visible("Readers will lose 4 versions that they have now.")
    expect cast.saved() == pancakes()

    // Gaining the two half batches doesn't make up for losing the others.
    tab.type("Grams of ingredient 2", "285")
    tab.type("Tolerance of ratio 2", "30")
    expect previewed(tab, 5, :grams) == "Covered" and previewed(tab, 5, :cups) == "Covered"
    expect tab.is_visible("Readers will lose 4 versions that they have now.")

    tab.type("Ingredient 2", "Flour")
    expect tab.is_visible("It isn't ready yet. Flour is listed twice. Give each its own name.")
  })
}

test "only its author can preview a change to a recipe" {
  play(() => {
    (cast, (cy, _)) = (Cast(), invited("Cy", :author))
    expect cy.send(Server.preview.get(cast.id, pancakes())) fails e and e.kind is :forbidden
    expect cast.bo.send(Server.preview.get(none, pancakes())) fails e and e.kind is :forbidden
    expect cy.send(Server.preview.get(none, Recipe { ..pancakes(), ratios: [] })) is none
    expect cy.send(Server.preview.get(none, pancakes()))?.rows.map(it => it.makes) == [5, 10, 20]
  })
}

test "the longest recipe can be previewed, and all of its amounts are shown" with test_tabs {
  play(() => {
    cast = Cast()
    cast.revise(recipe => {
      for id in 5..=40 {
        name = "{"é".repeat(77)} {id}"
        recipe.ingredients.push(Ingredient { id, name, grams: 9, unit: :cup, grams_per_unit: 99 })
      }
    })

    tab = cast.ann.open_tab("/desk/{cast.id}")
    expect tab.count(css(".amounts tbody tr")) == 40
    tab.click("Edit")
    expect tab.count(css(".preview .verdict")) == 6
  })
}
