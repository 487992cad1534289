import ../share/recipe { Ingredient, Recipe, pancakes }
import ../share/version { Measure }
import ./card { card_of }

fn after(tested_in: Measure, change: fn(edit Recipe)) -> Change? {
  var recipe = pancakes()
  change(edit recipe)
  change_since(card_of(10, tested_in), card_of(20, :cups, recipe))
}

fn move_after(change: fn(edit Recipe)) -> Move? {
  var recipe = pancakes()
  change(edit recipe)
  move_since(card_of(10, :cups), card_of(20, :cups, recipe), recipe.ratios)
}

fn triple(edit recipe: Recipe) {
  recipe.makes *= 3
  for edit ingredient in recipe.ingredients { ingredient.grams = ingredient.grams * 3 }
}

test "an edit to amounts, to their order or to capitals leaves the same ingredients" {
  measure = each(Measure.grams, Measure.cups)
  expect after(measure, it => it.ingredients[1].grams = 900) is none
  expect after(measure, it => it.ingredients.reverse()) is none
  expect after(measure, it => it.ingredients[0].name = "flour") is none
  expect after(measure, it => triple(edit it)) is none
}

test "a test doesn't carry over to other ingredients" {
  sugar = Ingredient { id: 5, name: "Sugar", grams: 20, unit: :cup, grams_per_unit: 200 }
  expect after(:grams, it => it.ingredients.push(sugar)) == some(:added("Sugar"))
  expect after(:grams, it => it.ingredients.truncate(3)) == some(:removed("Salt"))
  expect after(:grams, it => it.ingredients[1].name = "Beer") == some(:added("Beer"))
  expect after(:grams, it => it.ingredients[3].id = 9) == some(:reentered("Salt"))
}

test "an ingredient that's in no ratio has to stay as it was" {
  expect move_after(it => it.ingredients[3].grams = each(3.1, 30))?.name == "Salt"
  expect move_after(it => {
    triple(edit it)
    it.makes += 1
  }) == Move { name: "Salt", distance: -33, margin: none }

  // Removing its ratio doesn't hide a change.
  expect move_after(it => {
    it.ingredients[2].grams = 149
    it.ratios.truncate(1)
  })?.name == "Eggs"
}

test "an ingredient may move either way by its smallest tolerance, as a share of what it was" {
  expect move_after(it => it.ingredients[0].grams = each(190, 210)) is none
  expect move_after(it => it.ingredients[2].grams = each(120, 180)) is none
  expect move_after(it => it.ingredients[0].grams = 189.9)
    == Move { name: "Flour", distance: -51, margin: 5 }

  // That's still three eggs for 10, but it's what the author wrote that counts.
  expect move_after(it => {
    it.ingredients[2].grams = 160
    it.ratios[1].tolerance = 6.5
  }) == Move { name: "Eggs", distance: 67, margin: 6.5 }
}

test "nothing moves if the recipe is only listed in another order, or for another yield" {
  expect move_after(it => it.ingredients.reverse()) is none
  expect move_after(it => triple(edit it)) is none
}

test "a new weight per cup only unsettles a test that used cups" {
  expect after(:grams, it => it.ingredients[0].grams_per_unit = 140) is none
  expect after(:cups, it => it.ingredients[0].grams_per_unit = 140) == some(:reweighed("Flour"))
  expect after(:grams, it => it.ingredients[2].grams_per_unit = 60) == some(:reweighed("Eggs"))
}

test "a switch between cups and whole pieces unsettles any test" {
  measure = each(Measure.grams, Measure.cups)
  expect after(measure, it => it.ingredients[2].unit = :cup) == some(:switched("Eggs"))
  expect after(measure, it => it.ingredients[3].unit = :piece) == some(:switched("Salt"))
}
