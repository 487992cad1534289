// An author's own amount for one line of one version, in place of the rounded one.
import ../share/amount { Amount }
import ../share/line { Line }
import ../share/recipe { Recipe, names_match }
import ../share/version { Version }
import ./card { Card, can_measure }
import ./matching
import ./rounding

// `rounded` is the amount that it was set against.
pub data Adjustment { version: Version, ingredient_id: Int, rounded: Amount, amount: Amount }
  where amount != rounded and is_allowed(amount, rounded)

pub fn is_allowed(amount: Amount, rounded: Amount) -> Bool {
  is_in_range(amount, rounded) and rounding.can_give(amount)
}

fn is_in_range(amount: Amount, rounded: Amount) -> Bool {
  count = amount.count()
  amount == rounded.with_count(count)
    and rounded.count() <= 2 * count
    and count <= 2 * rounded.count()
}

// Says why an amount isn't allowed.
pub fn refusal(amount: Amount, line: Line) -> Text {
  (name, rounded) = (line.ingredient.name, line.rounded())
  if not is_in_range(amount, rounded) {
    least = rounding.up(rounded.count().ceil_div(2), rounded).text()
    most = rounding.down(rounded.count() * 2, rounded).text()
    return "{name} has to be from half to double its rounded amount, so from {least} to {most}."
  }

  (below, above) = (rounding.down(amount.count(), amount), rounding.up(amount.count(), amount))
  "Rounding never gives {amount.text()} of {name}. The nearest that it gives are {below.text()} and {above.text()}."
}

// ## Putting them on a card

// A version's amounts. `adjustments` are all of its recipe's.
pub fn card_with(recipe: Recipe, version: Version, adjustments: [Adjustment]) -> Card {
  claim never panics
  claim result.version == version and result.written_for == recipe.makes
  claim result.lines.map(line => line.ingredient) == recipe.ingredients
  claim result.lines.map(line => line.rounded())
    == Card(recipe, version).lines.map(line => line.amount)

  // Whatever has been saved, a cook can measure every amount, and eggs are whole.
  claim every line in result.lines { can_measure(line.amount, line.ingredient, version.measure) }

  // A line only leaves its rounded amount by an adjustment of this version, set against that
  // amount.
  claim every line in result.lines {
    (line.adjusted_from is none) == (line.amount == line.rounded())
      and (line.adjusted_from is none or any it in adjustments { it.is_on(line, version) })
  }

  claim every line in result.lines {
    line.rounded().count() <= 2 * line.amount.count() <= 4 * line.rounded().count()
  }

  own = adjustments.filter(it => it.version == version)
  rounded = Card(recipe, version)
  Card { ..rounded, lines: rounded.lines.map(line => line_with(line, own)) }
}

pub spec fn Adjustment.is_on(self, line: Line, version: Version) -> Bool {
  @version == version
    and @ingredient_id == line.ingredient.id
    and @rounded == line.rounded()
    and @amount == line.amount
}

fn line_with(line: Line, adjustments: [Adjustment]) -> Line {
  found = adjustments.first_where(it => it.is_for(line)) else return line
  Line { ..line, amount: found.amount, adjusted_from: line.amount }
}

pub fn Adjustment.is_for(self, rounded: Line) -> Bool {
  @ingredient_id == rounded.ingredient.id and @rounded == rounded.amount
}

// ## Later edits

// The two recipes have the same ingredients, in any order, and this version rounds each alike.
pub spec fn has_same_rounding(before: Recipe, after: Recipe, version: Version) -> Bool {
  opaque
  (was, now) = (Card(before, version), Card(after, version))
  has_lines_of(was, now) and has_lines_of(now, was)
}

spec fn has_lines_of(card: Card, other: Card) -> Bool {
  every wanted in other.lines {
    any line in card.lines {
      line.ingredient.id == wanted.ingredient.id
        and names_match(line.ingredient.name, wanted.ingredient.name)
        and line.amount == wanted.amount
    }
  }
}

pub fn rounds_alike(before: Recipe, after: Recipe, version: Version) -> Bool {
  claim result == has_same_rounding(before, after, version)

  matching.has_same_amounts_by_row(Card(before, version), Card(after, version))
}
