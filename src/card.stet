// A card has the amounts of one version, which are what a cook would really use. A new card has the
// rounded ones, and adjustment.stet puts an author's own in their place.
import ../share/amount { Amount, cup }
import ../share/line { Line, weighs, weight_of_tenth }
import ../share/printed { Printed }
import ../share/recipe { Ingredient, Recipe, Yield }
import ../share/version { Measure, Version }
import ./rounding

pub data Card { version: Version, written_for: Yield, lines: List<Line> }

pub fn Card.new(recipe: Recipe, version: Version) -> Card {
  claim never panics
  claim result.version == version and result.written_for == recipe.makes
  claim result.lines.map(line => line.ingredient) == recipe.ingredients
  claim every line in result.lines {
    is_rounded_from(line.amount, line.ingredient, recipe.makes, version)
  }

  lines = recipe.ingredients.map(ingredient => Line {
    ingredient,
    amount: measure_out(ingredient, recipe.makes, version),
  })

  Card { version, written_for: recipe.makes, lines }
}

pub fn Card.is_adjusted(self) -> Bool { @lines.any(line => line.adjusted_from is not none) }

// Of all the amounts that a kitchen can measure, this is the nearest to the scaled quantity.
pub spec fn is_rounded_from(
  amount: Amount,
  ingredient: Ingredient,
  written_for: Yield,
  version: Version,
) -> Bool {
  wanted = ingredient.grams.units * version.makes * weight_of_tenth
  can_measure(amount, ingredient, version.measure) and every other: Amount {
    if can_measure(other, ingredient, version.measure) {
      rounding.is_as_near(
        weighs(amount, ingredient),
        weighs(other, ingredient),
        wanted,
        written_for,
      )
    }
  }
}

// The amount is of the right kind, and is one that the scale or the spoons have.
pub spec fn can_measure(amount: Amount, ingredient: Ingredient, measure: Measure) -> Bool {
  match amount {
    :counted(_) => ingredient.unit is :piece
    :weighed(tenths) =>
      ingredient.unit is :cup and measure is :grams and rounding.is_on_scale(tenths)
    :spooned(eighths) =>
      ingredient.unit is :cup and measure is :cups and rounding.is_in_spoons(eighths)
  }
}

fn measure_out(ingredient: Ingredient, written_for: Yield, version: Version) -> Amount {
  claim is_rounded_from(result, ingredient, written_for, version)

  // Scaling never adds or loses more than half an egg, except that there's always one.
  claim if result is :counted(pieces) and pieces > 1 {
    wanted = ingredient.grams.units * version.makes
    piece = ingredient.grams_per_unit.units * written_for
    2 * (pieces * piece - wanted).abs() <= piece
  }

  scaled = ingredient.grams.units * version.makes
  per_unit = ingredient.grams_per_unit.units * written_for
  match (ingredient.unit, version.measure) {
    (:piece, _) => :counted(rounding.to_pieces(scaled, per_unit))
    (:cup, :grams) => :weighed(rounding.to_scale(scaled, written_for))
    (:cup, :cups) => :spooned(rounding.to_spoons(scaled * cup, per_unit))
  }
}

// What a cook who follows the card puts in of these ingredients, all together.
pub spec fn Card.in_bowl(self, ids: [Int]) -> Int {
  @lines
    .filter(line => ids.has(line.ingredient.id))
    .sum(line => weighs(line.amount, line.ingredient))
}

pub fn Card.weight_of(self, ids: [Int]) -> Int {
  claim result == @in_bowl(ids)

  @lines.sum(line => if ids.has(line.ingredient.id) { line.weight() } else { 0 })
}

pub fn Card.printed(self) -> List<Printed> {
  claim never panics
  claim result.size == @lines.size
  claim every at, line in @lines {
    result[at].name == line.ingredient.name and result[at].amount == line.amount.text()
  }

  @lines.map(line => Printed { name: line.ingredient.name, amount: line.amount.text() })
}
