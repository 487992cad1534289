import ../share/recipe { pancakes }

pub fn card_of(makes: Yield, measure: Measure, recipe: Recipe = pancakes()) -> Card {
  Card(recipe, Version { makes, measure })
}

fn printed(card: Card) -> List<Text> { card.lines.map(line => line.amount.text()) }

test "a recipe is scaled, and then rounded" {
  expect printed(card_of(10, :grams)) == ["200 g", "300 g", "3", "3 g"]
  expect printed(card_of(10, :cups)) == ["1⅔ cups", "1¼ cups", "3", "½ tsp"]
  expect printed(card_of(5, :grams)) == ["100 g", "150 g", "2", "1.5 g"]
  expect printed(card_of(5, :cups)) == ["¾ cup + 1 tbsp", "½ cup + 2 tbsp", "2", "¼ tsp"]
  expect printed(card_of(1, :cups)) == ["2 tbsp + 2 tsp", "2 tbsp", "1", "⅛ tsp"]
}

test "a card weighs what's printed on it, and not what the author wrote" {
  half = card_of(5, :cups)
  expect half.weight_of([1]) == 975 * weight_of_tenth       // 13 tablespoons at 7.5 g
  expect half.weight_of([2, 3]) == 2_500 * weight_of_tenth  // 150 g of milk and two whole eggs
}

test "the most extreme recipe can be scaled and weighed" {
  ingredient = Ingredient {
    id: 1,
    name: "Lead",
    grams: each(0.1, 20_000),
    unit: each(:cup, :piece),
    grams_per_unit: each(0.1, 20_000),
  }

  recipe = Recipe { ..pancakes(), makes: each(1, 500), ingredients: [ingredient] }
  expect card_of(each(1, 500), each(:grams, :cups), recipe).weight_of([1]) > 0
}

// `count` is in tenths of a gram, eighths of a teaspoon or pieces, as that line is.
pub fn adjusted(take card: Card, at: Int, count: Int) -> Card {
  line = card.lines[at]
  card.lines[at] = Line {
    ..line,
    amount: line.amount.with_count(count),
    adjusted_from: line.rounded(),
  }

  card
}
