import ../share/recipe { Ingredient, Recipe, pancakes }
import ./card { adjusted, card_of }

// For 5, the eggs round up by 25 g and the banana down by 10 g. Both share a side with the milk,
// and the eggs do so twice.
fn with_banana() -> Recipe {
  var recipe = pancakes()
  banana = Ingredient { id: 5, name: "Banana", grams: 220, unit: :piece, grams_per_unit: 100 }
  recipe.ingredients.push(banana)
  recipe.ratios[0].second = [2, 3, 5]
  recipe.ratios[1].second = [2, 3]
  recipe
}

fn has_large_after(at: Int, count: Int, recipe: Recipe = with_banana()) -> Bool {
  first_large(adjusted(card_of(5, :grams, recipe), at, count), recipe.ratios) is not none
}

test "an adjustment is small up to its margin, and eggs on the other side of a ratio add nothing" {
  expect not has_large_after(0, each(950, 1_050))
  expect has_large_after(0, each(940, 1_060))
}

test "any adjustment is large if its ingredient is in no ratio" { expect has_large_after(3, 20) }

test "the pieces beside it count whichever way they were rounded, and once each" {
  expect not has_large_after(1, each(1_150, 1_850))
  expect has_large_after(1, each(1_140, 1_860))
}

test "they only count up to a quarter of its own rounded weight" {
  var recipe = with_banana()
  recipe.ingredients[1].grams = 200
  expect not has_large_after(1, each(750, 1_250), recipe)
  expect has_large_after(1, each(740, 1_260), recipe)
}

test "a piece's own rounding doesn't count for it" {
  var recipe = with_banana()
  recipe.ingredients[2].grams = 450  // Four and a half eggs round to five.
  recipe.ingredients[4].grams = 280  // The banana rounds down by 40 g, which is less than an egg.
  expect has_large_after(2, 4, recipe)
}

test "adjusting the pieces makes no more room" {
  card = adjusted(adjusted(card_of(5, :grams, with_banana()), 2, 4), 1, 1_140)
  expect first_large(card, with_banana().ratios) == "Milk"
}
