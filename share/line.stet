// One ingredient of a version: the amount that a cook measures, and what that weighs.
import ./amount { Amount }
import ./recipe { Ingredient }

// `ingredient` is as the author had written it when the card was made. If they had adjusted the
// line, `adjusted_from` is the amount that rounding gave.
pub data Line { ingredient: Ingredient, amount: Amount, adjusted_from: Amount? = none }
  where (ingredient.unit is :piece) == (amount is :counted(_))

pub fn Line.rounded(self) -> Amount { @adjusted_from else @amount }

// Weights are in 384ths of a tenth of a gram, so that every spoonful's is a whole number.
pub const weight_of_tenth = 384

// What the printed amount weighs.
pub fn Line.weight(self) -> Int {
  claim result == weighs(@amount, @ingredient) and result > 0

  weigh(@amount, @ingredient)
}

pub fn weigh(amount: Amount, ingredient: Ingredient) -> Int {
  claim result == weighs(amount, ingredient) and result > 0

  per_unit = ingredient.grams_per_unit.units
  match amount {
    :weighed(tenths) => tenths * weight_of_tenth
    :spooned(eighths) => eighths * per_unit
    :counted(pieces) => pieces * per_unit * weight_of_tenth
  }
}

// What ends up in the bowl when a cook measures this amount. It never looks at the grams that the
// author wrote. A cup is 16 tablespoons of 3 teaspoons.
pub spec fn weighs(amount: Amount, ingredient: Ingredient) -> Int {
  per_unit = ingredient.grams_per_unit.units
  match amount {
    :weighed(tenths) => tenths * weight_of_tenth
    :spooned(eighths) => eighths * per_unit * (weight_of_tenth / (16 * 3 * 8))
    :counted(pieces) => pieces * per_unit * weight_of_tenth
  }
}
