// One version up close: what rounding did to each amount and each ratio, and why it stands as it
// does.
import fields
import server/backend { User }
import ../share/amount { Amount, grams_text }
import ../share/line { Line, weight_of_tenth }
import ../share/printed { Printed }
import ../share/recipe { Ratio, Recipe, Yield }
import ../share/version { Measure, Status, Version }
import ./access
import ./card { Card }
import ./drift { Drift, Proportion }
import ./explanation
import ./folder { Folder, Judged }
import ./leeway
import ./state { State }
import ./suggestion

// `exact` is the scaled weight before rounding, and `weighs` is that of the printed amount.
pub data AmountRow {
  key id: Int,
  name: Text,
  amount: Text,
  adjusted_from: Text?,
  is_large: Bool,
  exact: Text,
  weighs: Text,
  off: Drift,
}

pub AmountRow is fields.Fields

// A value that a version's ratio is compared with, and the version's drift from it.
pub data Reference { ratio: Text, drift: Drift }

pub data Gauge {
  key id: Int,
  name: Text,
  ratio: Text,
  tolerance: Drift,
  written: Reference,
  tested: Reference?,  // the success that the verdict rests on, if it's of other amounts
}

// One small adjustment that would release a version. `amounts` are those to save, for every line.
pub data Suggested {
  name: Text,
  amount: Text,
  rounded: Text,
  status: Status,
  amounts: List<Amount>,
}

pub data Inspection {
  card: Card,
  label: Text,
  status: Status,
  reason: Text,
  amounts: List<AmountRow>,
  gauges: List<Gauge>,
  suggested: Suggested?,  // only for its author
}

// A yield that isn't offered, as in an old link, gives the recipe's own.
export query get(user: User, db: State, id: Text, makes: Yield?, measure: Measure) -> Inspection {
  // The page shows `amounts`, and starts a test with `card`.
  claim if succeeds {
    result.amounts.map(it => Printed { name: it.name, amount: it.amount }) == result.card.printed()
  }

  folder = access.folder(db, user, id)
  recipe = folder.entry.recipe
  offered = if makes is some(it) and folder.entry.offers(it) { it } else { recipe.makes }
  found = folder.judged_version(Version { makes: offered, measure })
  card = found.card
  tested = found.verdict.compared_with().map(at => folder.reported()[at].trial.sheet.card)
  Inspection {
    card,
    label: card.version.text(recipe),
    status: found.verdict.status(),
    reason: explanation.reason(db, folder, found),
    amounts: card.lines.map(line => amount_row(line, card, recipe.ratios)),
    gauges: recipe.ratios.map(ratio => gauge(ratio, recipe, card, tested)),
    suggested: if access.may_edit(user, folder) { suggest(folder, found) } else { none },
  }
}

fn suggest(folder: Folder, waiting: Judged) -> Suggested? {
  found = try suggestion.best(waiting, folder.entry.recipe.ratios, folder.findings())
  line =
    found.card.lines.first_where(it => it.adjusted_from is not none) else panic("one is adjusted")
  Suggested {
    name: line.ingredient.name,
    amount: line.amount.text(),
    rounded: line.rounded().text(),
    status: found.verdict.status(),
    amounts: found.card.lines.map(it => it.amount),
  }
}

fn amount_row(line: Line, card: Card, ratios: [Ratio]) -> AmountRow {
  scaled = line.ingredient.grams.units * card.version.makes
  AmountRow {
    id: line.ingredient.id,
    name: line.ingredient.name,
    amount: line.amount.text(),
    adjusted_from: line.adjusted_from.map(it => it.text()),
    is_large: leeway.is_large(line, card, ratios),
    exact: weight_text(scaled, card.written_for),
    weighs: weight_text(line.weight(), weight_of_tenth),
    off: drift.between(
      Proportion { first: line.weight(), second: weight_of_tenth },
      Proportion { first: scaled, second: card.written_for },
    ),
  }
}

// Prints `top / bottom` tenths of a gram, to the nearest.
fn weight_text(top: Int, bottom: Int) -> Text {
  tenths = (2 * top + bottom) / (2 * bottom)
  if tenths == 0 { "under 0.1 g" } else { grams_text(tenths) }
}

fn gauge(ratio: Ratio, recipe: Recipe, card: Card, tested: Card?) -> Gauge {
  // A gauge shows a drift as within its tolerance just when the rounded amounts are.
  claim if tested is some(other) {
    result.tested is some(shown)
      and (shown.drift.abs() <= result.tolerance)
        == drift.is_near(drift.in_bowl(ratio, card), drift.in_bowl(ratio, other), ratio.tolerance)
  }

  claim (result.written.drift.abs() <= result.tolerance)
    == drift.is_near(drift.in_bowl(ratio, card), drift.unrounded(ratio, recipe), ratio.tolerance)

  actual = drift.on_card(ratio, card)
  Gauge {
    id: ratio.id,
    name: "{side_text(ratio.first, recipe)} to {side_text(ratio.second, recipe)}",
    ratio: actual.text(),
    tolerance: ratio.tolerance.units,
    written: compare(actual, drift.as_written(ratio, recipe)),
    tested: tested.map(it => compare(actual, drift.on_card(ratio, it))),
  }
}

fn compare(actual: Proportion, reference: Proportion) -> Reference {
  Reference { ratio: reference.text(), drift: drift.between(actual, reference) }
}

fn side_text(ids: [Int], recipe: Recipe) -> Text {
  recipe.ingredients.filter(it => ids.has(it.id)).map(it => it.name).join(" + ")
}
