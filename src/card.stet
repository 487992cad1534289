// A card has the rounded amounts of one version, which are what a cook would really use.
import ../share/amount { Amount, cup }
import ../share/recipe { Ingredient, Recipe, Yield }
import ../share/version { Measure, Version }
import ./rounding

// `ingredient` is as the author had written it when the card was made.
pub data Line { ingredient: Ingredient, amount: Amount }
  where (ingredient.unit is :piece) == (amount is :counted(_))

pub data Card { version: Version, written_for: Yield, lines: List<Line> }

pub fn Card.new(recipe: Recipe, version: Version) -> Card {
  claim result.lines.map(line => line.ingredient) == recipe.ingredients

  lines = recipe.ingredients.map(ingredient => Line {
    ingredient,
    amount: measure_out(ingredient, recipe.makes, version),
  })

  Card { version, written_for: recipe.makes, lines }
}

fn measure_out(ingredient: Ingredient, written_for: Yield, version: Version) -> Amount {
  // The amount is of the right kind, and is one that a kitchen can measure.
  claim match result {
    :counted(_) => ingredient.unit is :piece
    :weighed(tenths) =>
      ingredient.unit is :cup and version.measure is :grams and rounding.is_on_scale(tenths)
    :spooned(eighths) =>
      ingredient.unit is :cup and version.measure is :cups and rounding.is_in_spoons(eighths)
  }

  // Scaling never adds or loses more than half an egg, except that there's always one.
  claim if result is :counted(pieces) and pieces > 1 {
    wanted = ingredient.grams.units * version.makes
    piece = ingredient.grams_per_unit.units * written_for
    2 * (pieces * piece - wanted).abs() <= piece
  }

  scaled = ingredient.grams.units * version.makes
  per_unit = ingredient.grams_per_unit.units * written_for
  match (ingredient.unit, version.measure) {
    (:piece, _) => :counted(rounding.to_pieces(scaled, per_unit))
    (:cup, :grams) => :weighed(rounding.to_scale(scaled, written_for))
    (:cup, :cups) => :spooned(rounding.to_spoons(scaled * cup, per_unit))
  }
}

// Weights are in 384ths of a tenth of a gram, so that every spoonful's is a whole number.
pub const weight_of_tenth = 384

// What the rounded amount weighs.
pub fn Line.weight(self) -> Int {
  per_unit = @ingredient.grams_per_unit.units
  match @amount {
    :weighed(tenths) => tenths * weight_of_tenth
    :spooned(eighths) => eighths * per_unit
    :counted(pieces) => pieces * per_unit * weight_of_tenth
  }
}

pub fn Card.weight_of(self, ids: [Int]) -> Int {
  @lines.sum(line => if ids.has(line.ingredient.id) { line.weight() } else { 0 })
}

// All that a cook is shown of a line.
pub data Printed { name: Text, amount: Text }

pub fn Card.printed(self) -> List<Printed> {
  @lines.map(line => Printed { name: line.ingredient.name, amount: line.amount.text() })
}
