// Ten pancakes. Flour to milk may drift by 5%, and flour to eggs by 20%. Salt is in no ratio.
pub fn pancakes() -> Recipe {
  Recipe {
    title: "Pancakes",
    headnote: "For slow Sundays.",
    makes: 10,
    singular: "pancake",
    plural: "pancakes",
    ingredients: [
      Ingredient { id: 1, name: "Flour", grams: 200, unit: :cup, grams_per_unit: 120 },
      Ingredient { id: 2, name: "Milk", grams: 300, unit: :cup, grams_per_unit: 240 },
      Ingredient { id: 3, name: "Eggs", grams: 150, unit: :piece, grams_per_unit: 50 },
      Ingredient { id: 4, name: "Salt", grams: 3, unit: :cup, grams_per_unit: 288 },
    ],
    ratios: [
      Ratio { id: 1, first: [1], second: [2], tolerance: 5 },
      Ratio { id: 2, first: [1], second: [3], tolerance: 20 },
    ],
    method: "Whisk it all together.\nFry until golden.",
  }
}

fn problem_after(change: fn(edit Recipe)) -> Text? {
  var recipe = pancakes()
  change(edit recipe)
  recipe.problem()
}

expect pancakes().problem() is none
expect pancakes().yield_text(1) == "1 pancake" and pancakes().yield_text(5) == "5 pancakes"

test "a recipe needs ingredients that can be told apart" {
  expect problem_after(it => it.ingredients.truncate(1)) == "A recipe needs 2 to 40 ingredients."
  expect problem_after(it => it.ingredients[3].name = "FLOUR")
    == "FLOUR is listed twice. Give each its own name."
  expect problem_after(it => it.ingredients[3].id = 1) is not none
}

test "a recipe needs ratios between its own ingredients" {
  expect problem_after(it => it.ratios.clear())
    == "Mark 1 to 12 ratios, so that versions can be compared with a test."
  expect problem_after(it => it.ratios[1].second = [])
    == "Ratio 2 needs an ingredient on each side."
  expect problem_after(it => it.ratios[0].first = [9])
    == "Ratio 1 has an ingredient that isn't in the recipe."
  expect problem_after(it => it.ratios[0].first = [1, 2])
    == "Ratio 1 has the same ingredient twice."
  expect problem_after(it => it.ratios[1].id = 1) == "Ratio 2 is listed twice."
}
