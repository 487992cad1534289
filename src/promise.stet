// What readers are promised, in terms of a recipe's tests as they're saved. None of this runs. The
// tests may be listed in any order, since their ids say what happened when.
import ../share/line { Line }
import ../share/recipe { Ingredient, Ratio, Recipe, names_match }
import ../share/version { Outcome, Version }
import ./adjustment { Adjustment, card_with }
import ./card { Card }
import ./carryover { carries_over }
import ./cover { supports }
import ./finding { Finding }
import ./folder { Filed }
import ./leeway { has_large }
import ./matching { differs_per_serving, reads_the_same }

// Readers get a card just when this is true of it.
pub spec fn is_deserved(card: Card, ratios: [Ratio], tests: [Filed]) -> Bool {
  not stands_failed(card, tests)
    and is_supported(card, ratios, tests)
    and (was_cooked(card, tests) or not is_held_back(card.version, ratios, tests))
}

// It has failed, with whatever amounts, and no success of it that was started since still stands,
// apart from any with a large adjustment.
pub spec fn is_held_back(version: Version, ratios: [Ratio], tests: [Filed]) -> Bool {
  any failure in tests {
    is_test_of(version, :failed, failure) and not any success in tests {
      is_test_of(version, :worked, success)
        and began_after(success, failure)
        and still_stands(success, tests)
        and not has_large(success.trial.sheet.card, ratios)
    }
  }
}

// These amounts have failed, and have no success that outweighs that.
pub spec fn stands_failed(card: Card, tests: [Filed]) -> Bool {
  has_failed = any failure in tests { is_failure_of(card, failure) }
  has_failed and not any success in tests {
    is_success_of(card, success) and still_stands(success, tests)
  }
}

pub spec fn is_supported(card: Card, ratios: [Ratio], tests: [Filed]) -> Bool {
  any success in tests {
    tested = success.trial.sheet.card
    still_stands(success, tests)
      and supports(tested, card, ratios)
      and (reads_the_same(tested, card)
        or not (is_pinned(success, tests) and differs_per_serving(tested, card)))
  }
}

// Other grams per serving have failed since it began, so it only covers its own.
pub spec fn is_pinned(success: Filed, tests: [Filed]) -> Bool {
  any failure in tests {
    failure.trial.report?.outcome == :failed
      and not began_after(success, failure)
      and differs_per_serving(success.trial.sheet.card, failure.trial.sheet.card)
  }
}

// It worked, and it was started after every failure of the same amounts had been reported.
pub spec fn still_stands(success: Filed, tests: [Filed]) -> Bool {
  success.trial.report?.outcome == :worked and every other in tests {
    if is_failure_of(success.trial.sheet.card, other) { began_after(success, other) }
  }
}

pub spec fn was_cooked(card: Card, tests: [Filed]) -> Bool {
  any filed in tests { is_success_of(card, filed) }
}

pub spec fn is_success_of(card: Card, filed: Filed) -> Bool {
  filed.trial.report?.outcome == :worked and reads_the_same(filed.trial.sheet.card, card)
}

pub spec fn is_failure_of(card: Card, filed: Filed) -> Bool {
  filed.trial.report?.outcome == :failed and reads_the_same(filed.trial.sheet.card, card)
}

// A test's id is made as it's started, and a report's as it's sent. Later ids sort after earlier.
pub spec fn began_after(filed: Filed, reported: Filed) -> Bool {
  reported.trial.report is some(report) and report.id < filed.id
}

// Each failure of these amounts has been followed by a whole new test of them, which worked.
pub spec fn is_retested(card: Card, tests: [Filed]) -> Bool {
  every failure in tests {
    if is_failure_of(card, failure) {
      any success in tests {
        is_success_of(card, success) and began_after(success, failure)
      }
    }
  }
}

pub proof fn release_needs_a_retest(card: Card, tests: [Filed]) {
  about is_retested(card, tests)
  claim stands_failed(card, tests) or is_retested(card, tests)
}

// Each failure of this version, with whatever amounts, has been followed by a whole new test of it,
// which worked with no large adjustment.
pub spec fn is_version_retested(version: Version, ratios: [Ratio], tests: [Filed]) -> Bool {
  every failure in tests {
    if is_test_of(version, :failed, failure) {
      any success in tests {
        is_test_of(version, :worked, success)
          and began_after(success, failure)
          and not has_large(success.trial.sheet.card, ratios)
      }
    }
  }
}

spec fn is_test_of(version: Version, outcome: Outcome, filed: Filed) -> Bool {
  filed.trial.sheet.card.version == version and filed.trial.report?.outcome == outcome
}

pub spec fn has_same_foods(a: Card, b: Card) -> Bool { has_foods_of(a, b) and has_foods_of(b, a) }

spec fn has_foods_of(card: Card, other: Card) -> Bool {
  every wanted in other.lines {
    any line in card.lines { names_match(line.ingredient.name, wanted.ingredient.name) }
  }
}

pub proof fn support_needs_same_foods(tested: Card, card: Card, ratios: [Ratio]) {
  about has_same_foods(tested, card), supports(tested, card, ratios)
  claim if supports(tested, card, ratios) { has_same_foods(tested, card) }
}

// Whatever `card` has a cook count, that tester counted too, and whatever it doesn't, they didn't.
pub spec fn counts_the_same_foods(tested: Card, card: Card) -> Bool {
  every wanted in card.lines { is_counted_alike(wanted, tested) }
}

spec fn is_counted_alike(wanted: Line, tested: Card) -> Bool {
  opaque
  any line in tested.lines {
    names_match(line.ingredient.name, wanted.ingredient.name)
      and (line.amount is :counted(_)) == (wanted.amount is :counted(_))
  }
}

pub proof fn support_counts_the_same_foods(tested: Card, card: Card, ratios: [Ratio]) {
  about counts_the_same_foods(tested, card), supports(tested, card, ratios)
  claim if supports(tested, card, ratios) { counts_the_same_foods(tested, card) }

  if supports(tested, card, ratios) {
    unfold reads_the_same(tested, card)
    unfold carryover.has_same_ingredients(tested, card)
    prove every wanted in card.lines { is_counted_alike(wanted, tested) } by {
      line_is_counted_alike(wanted, tested)
    }
  }
}

proof fn line_is_counted_alike(wanted: Line, tested: Card) {
  claim if matching.calls_for(tested, wanted) { is_counted_alike(wanted, tested) }
  claim if carryover.is_accounted_for(wanted, tested) { is_counted_alike(wanted, tested) }
}

// Per serving, no ingredient has moved from what was written when `tested` was made by more than
// any of its ratios allows, and one that's in no ratio hasn't moved at all.
pub spec fn has_stayed_near(recipe: Recipe, tested: Card) -> Bool {
  every ingredient in recipe.ingredients {
    any line in tested.lines { is_near_line(ingredient, recipe, line, tested) }
  }
}

spec fn is_near_line(ingredient: Ingredient, recipe: Recipe, line: Line, tested: Card) -> Bool {
  was = line.ingredient.grams.units * recipe.makes
  moved = (ingredient.grams.units * tested.written_for - was).abs()
  its_ratios =
    recipe.ratios.filter(it => it.first.has(ingredient.id) or it.second.has(ingredient.id))
  line.ingredient.id == ingredient.id
    and (moved == 0 or not its_ratios.is_empty())
    and every ratio in its_ratios { moved * 1_000 <= ratio.tolerance.units * was }
}

pub proof fn cover_stays_near(
  tested: Card,
  recipe: Recipe,
  version: Version,
  adjustments: [Adjustment],
) {
  about has_stayed_near(recipe, tested),
    carries_over(tested, card_with(recipe, version, adjustments), recipe.ratios)
  claim if carries_over(tested, card_with(recipe, version, adjustments), recipe.ratios) {
    has_stayed_near(recipe, tested)
  }

  card = card_with(recipe, version, adjustments)
  if carries_over(tested, card, recipe.ratios) {
    unfold carryover.is_within_margins(tested, card, recipe.ratios)
    prove every now in card.lines {
      tested.lines.first_where(line => matching.is_same_row(line, now)) is some(line)
        and is_near_line(now.ingredient, recipe, line, tested)
    }
  }
}

// The card is near enough to a success that no failed edit speaks against.
pub spec fn outlasts_failed_edits(card: Card, recipe: Recipe, tests: [Filed]) -> Bool {
  opaque
  any success in tests {
    success.trial.report?.outcome == :worked
      and supports(success.trial.sheet.card, card, recipe.ratios)
      and heeds_failed_edits(recipe, success, tests)
  }
}

// If other grams per serving have failed since this success began, the recipe has just the
// success's own.
spec fn heeds_failed_edits(recipe: Recipe, success: Filed, tests: [Filed]) -> Bool {
  opaque
  tested = success.trial.sheet.card
  has_an_edit_failed = any failure in tests {
    failure.trial.report?.outcome == :failed
      and not began_after(success, failure)
      and any line in failure.trial.sheet.card.lines {
        had_other_grams(tested, line.ingredient, failure.trial.sheet.card.written_for)
      }
  }

  not has_an_edit_failed or every ingredient in recipe.ingredients {
    not had_other_grams(tested, ingredient, recipe.makes)
  }
}

spec fn had_other_grams(tested: Card, ingredient: Ingredient, makes: Int) -> Bool {
  any line in tested.lines {
    names_match(line.ingredient.name, ingredient.name)
      and line.ingredient.grams.units * makes != ingredient.grams.units * tested.written_for
  }
}

pub proof fn cover_outlasts_failed_edits(card: Card, recipe: Recipe, tests: [Filed]) {
  about outlasts_failed_edits(card, recipe, tests)
  claim if is_card_of(card, recipe) and is_supported(card, recipe.ratios, tests) {
    was_cooked(card, tests) or outlasts_failed_edits(card, recipe, tests)
  }
}

proof fn pins_heed_failed_edits(card: Card, recipe: Recipe, success: Filed, tests: [Filed]) {
  about heeds_failed_edits(recipe, success, tests),
    differs_per_serving(success.trial.sheet.card, card)
  claim if is_card_of(card, recipe) and not heeds_failed_edits(recipe, success, tests) {
    is_pinned(success, tests) and differs_per_serving(success.trial.sheet.card, card)
  }
}

spec fn is_card_of(card: Card, recipe: Recipe) -> Bool {
  card.written_for == recipe.makes and card.lines.map(line => line.ingredient) == recipe.ingredients
}

// ## From the list of findings, which is what `verdict.judge` is given

pub spec fn are_the_reported(reported: [Filed], tests: [Filed]) -> Bool {
  are_all_reported = every filed in reported { filed.trial.report is not none and tests.has(filed) }
  none_is_missed = every filed in tests { filed.trial.report is none or reported.has(filed) }
  are_all_reported and none_is_missed
}

pub spec fn are_findings_of(findings: [Finding], reported: [Filed]) -> Bool {
  findings.size == reported.size and every at, filed in reported {
    findings[at].card == filed.trial.sheet.card
      and findings[at].has_worked == (filed.trial.report?.outcome == :worked)
      and findings[at].started == filed.id
      and findings[at].reported == filed.trial.report?.id
  }
}

pub proof fn support_agrees(
  card: Card,
  ratios: [Ratio],
  findings: [Finding],
  reported: [Filed],
  tests: [Filed],
) {
  require are_the_reported(reported, tests) and are_findings_of(findings, reported)
  claim is_supported(card, ratios, tests)
    == any at in 0..findings.size { cover.releases(findings, at, card, ratios) }
}

pub proof fn own_tests_agree(card: Card, findings: [Finding], reported: [Filed], tests: [Filed]) {
  require are_the_reported(reported, tests) and are_findings_of(findings, reported)

  spec is_confirmed = any at in 0..findings.size { finding.confirms(findings, at, card) }
  spec is_refuted = any at in 0..findings.size { finding.refutes(findings, at, card) }
  claim stands_failed(card, tests) == (is_refuted and not is_confirmed)
  claim was_cooked(card, tests)
    == any it in findings { it.has_worked and reads_the_same(it.card, card) }
}

pub proof fn hold_agrees(
  version: Version,
  ratios: [Ratio],
  findings: [Finding],
  reported: [Filed],
  tests: [Filed],
) {
  require are_the_reported(reported, tests) and are_findings_of(findings, reported)
  claim is_held_back(version, ratios, tests)
    == any at in 0..findings.size { finding.holds_back(findings, at, version, ratios) }
}
