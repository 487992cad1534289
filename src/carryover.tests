import ../share/recipe { Ingredient, Recipe, pancakes }
import ../share/version { Measure }
import ./card { card_of }

fn after(tested_in: Measure, change: fn(edit Recipe)) -> Change? {
  var recipe = pancakes()
  change(edit recipe)
  change_since(card_of(10, tested_in), card_of(20, :cups, recipe), recipe.ratios)
}

test "a test carries over an edit that the ratios can judge, or that changes no food" {
  measure = each(Measure.grams, Measure.cups)
  expect after(measure, it => it.ingredients[1].grams = 900) is none
  expect after(measure, it => it.ingredients.reverse()) is none
  expect after(measure, it => it.ingredients[0].name = "flour") is none
  expect after(measure, it => {
    it.makes = 30
    for edit ingredient in it.ingredients { ingredient.grams = ingredient.grams * 3 }
  }) is none
}

test "a test doesn't carry over to other ingredients" {
  sugar = Ingredient { id: 5, name: "Sugar", grams: 20, unit: :cup, grams_per_unit: 200 }
  expect after(:grams, it => it.ingredients.push(sugar)) == some(:added("Sugar"))
  expect after(:grams, it => it.ingredients.truncate(3)) == some(:removed("Salt"))
  expect after(:grams, it => it.ingredients[1].name = "Beer") == some(:added("Beer"))
  expect after(:grams, it => it.ingredients[3].id = 9) == some(:reentered("Salt"))
}

test "an ingredient that's in no ratio has to stay as it was" {
  expect after(:grams, it => it.ingredients[3].grams = 30) == some(:altered("Salt"))
  expect after(:grams, it => it.makes = 12) == some(:altered("Salt"))

  // Removing its ratio doesn't hide a change.
  expect after(:grams, it => {
    it.ingredients[2].grams = 50
    it.ratios.truncate(1)
  }) == some(:altered("Eggs"))
}

test "a new weight per cup only unsettles a test that used cups" {
  expect after(:grams, it => it.ingredients[0].grams_per_unit = 140) is none
  expect after(:cups, it => it.ingredients[0].grams_per_unit = 140) == some(:reweighed("Flour"))
  expect after(:grams, it => it.ingredients[2].grams_per_unit = 60) == some(:reweighed("Eggs"))
  expect after(:grams, it => it.ingredients[2].unit = :cup) == some(:reweighed("Eggs"))
}
