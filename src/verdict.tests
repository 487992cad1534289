import ../share/recipe { Ingredient, Tenths, pancakes }
import ./card { adjusted, card_of }
import ./finding { failed, worked }

fn with_milk(grams: Int, flour: Int = 200) -> Card {
  var recipe = pancakes()
  recipe.ingredients[0].grams = Tenths(flour)
  recipe.ingredients[1].grams = Tenths(grams)
  card_of(10, :grams, recipe)
}

fn verdict_of(card: Card, findings: [Finding]) -> Verdict {
  judge(card, pancakes().ratios, findings)
}

test "only a success releases anything" {
  expect verdict_of(card_of(10, :grams), []) == :untested
  expect verdict_of(card_of(20, :grams), [failed(card_of(10, :grams))]) == :untested
}

test "one test covers the versions that rounding has left alike, and no others" {
  findings = [worked(card_of(10, :grams))]
  expect verdict_of(card_of(10, :grams), findings) == :worked(0)
  expect verdict_of(card_of(each(10, 20), :cups), findings) == :covered(0)

  // An egg and a half becomes two.
  expect verdict_of(card_of(5, each(:grams, :cups)), findings) == :drifted(0)
}

test "a ratio that's exactly at its tolerance is within it" {
  findings = [worked(with_milk(300))]
  expect verdict_of(with_milk(290, flour: 203), findings) == :covered(0)
  expect verdict_of(with_milk(289, flour: 203), findings) == :drifted(0)
  expect verdict_of(with_milk(300, flour: 190), findings) == :covered(0)
  expect verdict_of(with_milk(301, flour: 190), findings) == :drifted(0)
}

test "a success that the recipe has moved away from doesn't hide one that covers it" {
  (card, same_ratios) = (with_milk(300), worked(with_milk(330, flour: 220)))
  expect verdict_of(card, [same_ratios]) is :moved(0, _)
  expect verdict_of(card, [same_ratios, worked(with_milk(310))]) == :covered(1)
  expect verdict_of(card, [worked(with_milk(310)), same_ratios]) == :covered(0)
}

test "two tests can't each cover one of the ratios" {
  findings = [worked(with_milk(400)), worked(card_of(5, :grams))]
  expect verdict_of(card_of(10, :grams), findings) == :drifted(1)
}

test "of tests of the same amounts that don't overlap, the latest has the last word" {
  (single, double) = (card_of(10, :grams), card_of(20, :grams))
  expect verdict_of(double, [failed(double), worked(single, 3, 4)]) == :failed(0)
  expect verdict_of(single, [failed(single), worked(single, 3, 4)]) == :worked(1)
  expect verdict_of(double, [failed(single), worked(single, 3, 4)]) == :covered(1)
  expect verdict_of(single, [worked(single), failed(single, 3, 4)]) == :failed(1)
  expect verdict_of(double, [worked(single), failed(single, 3, 4)]) == :untested
}

test "a success that began before a failure was reported neither releases nor withdraws anything" {
  (single, double) = (card_of(10, :grams), card_of(20, :grams))
  (failure, late) = (failed(single, 2, 4), worked(single, each(1, 3), 9))
  expect verdict_of(single, [failure, late]) == :failed(0)
  expect verdict_of(double, [failure, late]) == :untested
  expect verdict_of(single, [failure, worked(single, 5, 6), late]) == :worked(1)
}

test "a failure sticks to its amounts, however the recipe lists them" {
  var recipe = pancakes()
  recipe.ingredients[3].id = 9
  recipe.ingredients.reverse()
  expect verdict_of(card_of(10, :grams, recipe), [failed(card_of(10, :grams))]) == :failed(0)
}

test "after an edit that no ratio sees, a test only counts for its own amounts" {
  var recipe = pancakes()
  recipe.ingredients[3].grams = 3.2  // That's still half a teaspoon.
  findings = [worked(card_of(10, :cups))]
  expect verdict_of(card_of(10, :cups, recipe), findings) == :worked(0)
  expect verdict_of(card_of(20, :cups, recipe), findings) is :moved(0, Move { name: "Salt", .. })
}

test "only a success of its own, started after its latest failure, lets a version be covered" {
  (card, first, second) = (with_milk(300), with_milk(301), with_milk(302))
  double = worked(card_of(20, :grams), 8, 9)
  expect verdict_of(card, [failed(first, 2, 4), double]) == :held_back(0)
  expect verdict_of(card, [failed(first, 2, 4), worked(second, 3, 5), double]) == :held_back(0)
  expect verdict_of(card, [failed(first, 2, 4), worked(second, 5, 6), double]) == :covered(2)
  expect verdict_of(card, [failed(first), worked(second, 3, 4), failed(first, 5, 6), double])
    == :held_back(2)

  // Amounts that have worked are tested, even if that test began before the version failed.
  expect verdict_of(card, [failed(first, 2, 4), worked(card, 3, 5)]) == :worked(1)
}

test "a success that no longer stands doesn't let its version be covered" {
  (card, retested) = (with_milk(300), with_milk(302))

  // The author had relabeled those amounts as 11 pancakes when they failed.
  relabeled = Card { ..retested, version: Version { makes: 11, measure: :grams }, written_for: 11 }
  findings = [
    failed(with_milk(301)),
    worked(retested, 3, 4),
    failed(relabeled, 5, 6),
    worked(card_of(20, :grams), 7, 8),
  ]

  expect verdict_of(card, findings) == :held_back(0)
}

// The salt is in no ratio, so this is a large adjustment that no ratio sees.
fn saltier(card: Card) -> Card { adjusted(card, 3, 35) }

test "a large adjustment is never covered, and its success counts only for its very amounts" {
  (plain, salty) = (card_of(10, :grams), saltier(card_of(10, :grams)))
  expect verdict_of(salty, []) == :large(none)
  expect verdict_of(salty, [worked(plain)]) == :large(0)
  expect verdict_of(salty, [worked(salty)]) == :worked(0)
  expect verdict_of(plain, [worked(salty)]) == :untested
  expect verdict_of(plain, [worked(salty), worked(card_of(20, :cups))]) == :covered(1)
}

test "a small adjustment is covered and covers, until a tighter ratio makes it large" {
  plain = card_of(10, :grams)
  fuller = adjusted(adjusted(plain, 0, 2_100), 1, 3_150)
  expect verdict_of(fuller, [worked(plain)]) == :covered(0)
  expect verdict_of(plain, [worked(fuller)]) == :covered(0)

  var ratios = pancakes().ratios
  ratios[0].tolerance = 4.9
  expect judge(fuller, ratios, [worked(plain)]) == :large(0)
  expect judge(plain, ratios, [worked(fuller)]) == :untested
}

test "a success lifts a hold with a small adjustment, but not with a large one" {
  (card, double) = (card_of(10, :grams), worked(card_of(20, :grams), 8, 9))
  failure = failed(adjusted(card, 1, 3_010))
  expect verdict_of(card, [failure, double]) == :held_back(0)
  expect verdict_of(card, [failure, worked(saltier(card), 3, 4), double]) == :held_back(0)
  expect verdict_of(card, [failure, worked(adjusted(card, 1, 3_020), 3, 4), double]) == :covered(2)
}

test "a failure of other grams pins each success that began before it was reported" {
  (card, failure) = (with_milk(302), failed(doubled(with_milk(310)), 3, 5))
  expect verdict_of(card, [worked(with_milk(300)), failure]) == :pinned(0, 1)
  expect verdict_of(card, [failure, worked(with_milk(300), each(4, 5), 7)]) == :pinned(1, 0)
  expect verdict_of(card, [failure, worked(with_milk(300), 6, 7)]) == :covered(1)

  // A pinned success doesn't hide one that covers the card, or its own reason.
  expect verdict_of(card, [worked(with_milk(301)), failure, worked(with_milk(312), 6, 7)])
    == :covered(2)
  expect verdict_of(card, [worked(with_milk(301)), failure, worked(with_milk(330), 6, 7)])
    == :pinned(0, 1)
}

// The same recipe, rewritten for 20 pancakes.
fn doubled(card: Card) -> Card {
  var recipe = pancakes()
  recipe.makes = 20
  for at, line in card.lines { recipe.ingredients[at].grams = line.ingredient.grams * 2 }
  card_of(20, :grams, recipe)
}

test "a pinned success still covers its own grams per serving, with a small adjustment too" {
  (plain, failure) = (with_milk(300), failed(card_with_salt(4), 3, 4))
  findings = [worked(plain), failure]
  expect verdict_of(plain, findings) == :worked(0)
  expect verdict_of(doubled(plain), findings) == :covered(0)
  expect verdict_of(adjusted(plain, 1, 3_050), findings) == :covered(0)
  expect verdict_of(with_milk(305), findings) == :pinned(0, 1)
}

// It's 30 pancakes, and the salt has been removed and typed in again.
fn card_with_salt(grams: Int, name: Str = "SALT") -> Card {
  var recipe = pancakes()
  recipe.ingredients[3] = Ingredient { ..recipe.ingredients[3], id: 9, name, grams: Tenths(grams) }
  card_of(30, :grams, recipe)
}

test "a failure pins nothing if it was only adjusted, or only had other ingredients" {
  other =
    each(adjusted(card_of(30, :grams), 1, 9_100), card_with_salt(3), card_with_salt(4, "Sugar"))
  expect verdict_of(with_milk(305), [worked(with_milk(300)), failed(other, 3, 4)]) == :covered(0)
}
