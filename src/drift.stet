// How far one proportion is from another. It's all in whole numbers, so that nothing slips past a
// tolerance by a rounding error.
import ../share/recipe { Ratio, Recipe, Tolerance }
import ./card { Card }

// The weights of a ratio's two sides.
pub data Proportion { first: Int, second: Int }

// The brief's main rule: a ratio is that of the rounded amounts, which are the ones that are
// printed.
pub fn on_card(ratio: Ratio, card: Card) -> Proportion {
  claim result.first == card.in_bowl(ratio.first) and result.second == card.in_bowl(ratio.second)

  Proportion { first: card.weight_of(ratio.first), second: card.weight_of(ratio.second) }
}

// The ratio before any rounding.
pub fn as_written(ratio: Ratio, recipe: Recipe) -> Proportion {
  claim result.exact() == unrounded(ratio, recipe)

  Proportion { first: grams_of(recipe, ratio.first), second: grams_of(recipe, ratio.second) }
}

pub spec fn unrounded(ratio: Ratio, recipe: Recipe) -> Exact {
  Exact { first: written(recipe, ratio.first), second: written(recipe, ratio.second) }
}

spec fn written(recipe: Recipe, ids: [Int]) -> Int {
  recipe.ingredients.sum(it => if ids.has(it.id) { it.grams.units } else { 0 })
}

fn grams_of(recipe: Recipe, ids: [Int]) -> Int {
  recipe.ingredients.filter(it => ids.has(it.id)).sum(it => it.grams.units)
}

// In tenths of a percent. Anything larger is given as the largest.
pub type Drift = Int where -1_000 <= it <= 10_000

// A proportion, in a proof's numbers, which have no limit.
pub spec data Exact { first: Int, second: Int }

pub spec fn Proportion.exact(self) -> Exact { Exact { first: @first, second: @second } }

// The ratio that a cook who follows the card ends up with.
pub spec fn in_bowl(ratio: Ratio, card: Card) -> Exact {
  Exact { first: card.in_bowl(ratio.first), second: card.in_bowl(ratio.second) }
}

// The brief's rule: `actual` differs from `reference` by at most `tolerance` percent of it.
pub spec fn is_near(actual: Exact, reference: Exact, tolerance: Tolerance) -> Bool {
  ours = actual.first * reference.second
  theirs = actual.second * reference.first
  ours > 0 and theirs > 0 and (ours - theirs).abs() * 1_000 <= tolerance.units * theirs
}

// This rounds away from zero, so the figure that's shown is within a tolerance just when the exact
// one is. A proportion with an empty side is near nothing.
pub fn between(actual: Proportion, reference: Proportion) -> Drift {
  claim every tolerance: Tolerance {
    (result.abs() <= tolerance.units) == is_near(actual.exact(), reference.exact(), tolerance)
  }

  // It's negative just when there's less of the first side than there should be.
  claim if actual.first > 0 and actual.second > 0 and reference.first > 0 and reference.second > 0 {
    (result < 0) == (actual.first * reference.second < reference.first * actual.second)
  }

  ours = i128(actual.first) * reference.second
  theirs = i128(actual.second) * reference.first
  if ours <= 0 or theirs <= 0 { return 10_000 }
  if ours < theirs { return -per_thousand(theirs - ours, theirs) }
  per_thousand(ours - theirs, theirs)
}

pub fn from_written(ratio: Ratio, card: Card, recipe: Recipe) -> Drift {
  claim every tolerance: Tolerance {
    (result.abs() <= tolerance.units)
      == is_near(in_bowl(ratio, card), unrounded(ratio, recipe), tolerance)
  }

  between(on_card(ratio, card), as_written(ratio, recipe))
}

fn per_thousand(part: i128, whole: i128) -> Int {
  proved require part >= 0 and whole > 0
  claim 0 <= result <= 10_000
  claim every limit in 0..10_000 { (result <= limit) == (part * 1_000 <= limit * whole) }

  Int(min((part * 1_000 + whole - 1) / whole, 10_000))
}

// Such as "1.43 : 1" or "1 : 50.0".
pub fn Proportion.text(self) -> Text {
  if @first >= @second { "{times(@first, @second)} : 1" } else { "1 : {times(@second, @first)}" }
}

fn times(larger: Int, smaller: Int) -> Text {
  factor = F64(larger) / F64(smaller)
  factor.to_fixed(if factor < 10.0 { 2 } else { 1 })
}
