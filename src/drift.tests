import ../share/recipe { pancakes }
import ./card { card_of }

fn to(first: Int, second: Int) -> Proportion { Proportion { first, second } }

test "drift is a share of the reference, rounded away from zero" {
  expect between(to(2, 3), to(200, 300)) == 0
  expect between(to(105, 100), to(1, 1)) == 50 and between(to(95, 100), to(1, 1)) == -50
  expect between(to(100, 105), to(1, 1)) == -48  // 4.76% under
  expect between(to(105_001, 100_000), to(1, 1)) == 51
  expect between(to(1 << 42, 1), to(1, 1 << 42)) == 10_000
  expect between(to(1, 1 << 42), to(1 << 42, 1)) == -1_000
  expect between(to(0, 0), to(0, 0)) == 10_000
}

test "a ratio drifts by the rounding on the card" {
  recipe = pancakes()
  (to_milk, to_eggs, half) = (recipe.ratios[0], recipe.ratios[1], card_of(5, :cups))

  // 97.5 g of flour, 150 g of milk and 100 g of egg stand for 100, 150 and 75.
  expect between(on_card(to_milk, half), as_written(to_milk, recipe)) == -25
  expect between(on_card(to_eggs, half), as_written(to_eggs, recipe)) == -269
}

expect to(500, 350).text() == "1.43 : 1" and to(10, 500).text() == "1 : 50.0"
