// What the rule in promise.stet saves readers from, in their own terms. None of this runs. Each
// section begins with something that `published.of` claims of every edition, and the rest of it
// shows that this follows from the rule.
import ../share/line { Line }
import ../share/recipe { Ingredient, Ratio, Recipe, names_match }
import ../share/version { Version }
import ./adjustment { Adjustment, card_with }
import ./card { Card }
import ./carryover { carries_over }
import ./cover { supports }
import ./folder { Filed, Folder }
import ./leeway { has_large }
import ./matching { differs_per_serving, reads_the_same }
import ./promise { began_after, is_failure_of, is_success_of, is_test_of }
import ./published { Edition }

// ## Amounts that failed

// Nobody is handed them, unless a test that was started after that report has made them work.
pub spec fn heeds_failed_amounts(edition: Edition, folder: Folder) -> Bool {
  is_retested(folder.card(edition.version), folder.trials)
}

// Each failure of these amounts has been followed by a whole new test of them, which worked.
spec fn is_retested(card: Card, tests: [Filed]) -> Bool {
  every failure in tests {
    if is_failure_of(card, failure) {
      any success in tests {
        is_success_of(card, success) and began_after(success, failure)
      }
    }
  }
}

pub proof fn release_needs_a_retest(card: Card, tests: [Filed]) {
  about is_retested(card, tests)
  claim promise.stands_failed(card, tests) or is_retested(card, tests)
}

// ## A version that failed

// Nobody is handed uncooked amounts of it, until a new test of it has worked.
pub spec fn heeds_failed_version(edition: Edition, folder: Folder) -> Bool {
  edition.was_cooked
    or is_version_retested(edition.version, folder.entry.recipe.ratios, folder.trials)
}

// Each failure of this version, with whatever amounts, has been followed by a whole new test of it,
// which worked with no large adjustment.
spec fn is_version_retested(version: Version, ratios: [Ratio], tests: [Filed]) -> Bool {
  every failure in tests {
    if is_test_of(version, :failed, failure) {
      any success in tests {
        is_test_of(version, :worked, success)
          and began_after(success, failure)
          and not has_large(success.trial.sheet.card, ratios)
      }
    }
  }
}

// ## Other ingredients

// Nobody is handed a list of ingredients that no tester has made work.
pub spec fn has_tested_foods(edition: Edition, folder: Folder) -> Bool {
  card = folder.card(edition.version)
  any filed in folder.trials {
    filed.trial.report?.outcome == :worked and has_same_foods(filed.trial.sheet.card, card)
  }
}

spec fn has_same_foods(a: Card, b: Card) -> Bool { has_foods_of(a, b) and has_foods_of(b, a) }

spec fn has_foods_of(card: Card, other: Card) -> Bool {
  every wanted in other.lines {
    any line in card.lines { names_match(line.ingredient.name, wanted.ingredient.name) }
  }
}

pub proof fn support_needs_same_foods(tested: Card, card: Card, ratios: [Ratio]) {
  about has_same_foods(tested, card), supports(tested, card, ratios)
  claim if supports(tested, card, ratios) { has_same_foods(tested, card) }
}

// ## Cups and whole pieces

// Nobody is told to count what was weighed or spooned in the test behind it, or the reverse.
pub spec fn is_counted_as_tested(edition: Edition, folder: Folder) -> Bool {
  card = folder.card(edition.version)
  any filed in folder.trials {
    filed.trial.report?.outcome == :worked
      and supports(filed.trial.sheet.card, card, folder.entry.recipe.ratios)
      and counts_the_same_foods(filed.trial.sheet.card, card)
  }
}

// Whatever `card` has a cook count, that tester counted too, and whatever it doesn't, they didn't.
spec fn counts_the_same_foods(tested: Card, card: Card) -> Bool {
  every wanted in card.lines { is_counted_alike(wanted, tested) }
}

spec fn is_counted_alike(wanted: Line, tested: Card) -> Bool {
  opaque
  any line in tested.lines {
    names_match(line.ingredient.name, wanted.ingredient.name)
      and (line.amount is :counted(_)) == (wanted.amount is :counted(_))
  }
}

pub proof fn support_counts_the_same_foods(tested: Card, card: Card, ratios: [Ratio]) {
  about counts_the_same_foods(tested, card), supports(tested, card, ratios)
  claim if supports(tested, card, ratios) { counts_the_same_foods(tested, card) }

  if supports(tested, card, ratios) {
    unfold reads_the_same(tested, card)
    unfold carryover.has_same_ingredients(tested, card)
    prove every wanted in card.lines { is_counted_alike(wanted, tested) } by {
      line_is_counted_alike(wanted, tested)
    }
  }
}

proof fn line_is_counted_alike(wanted: Line, tested: Card) {
  claim if matching.calls_for(tested, wanted) { is_counted_alike(wanted, tested) }
  claim if carryover.is_accounted_for(wanted, tested) { is_counted_alike(wanted, tested) }
}

// ## Margins

// Nobody is handed uncooked amounts of a recipe that has moved away from all of its successes.
pub spec fn is_near_a_success(edition: Edition, folder: Folder) -> Bool {
  edition.was_cooked or any filed in folder.trials {
    filed.trial.report?.outcome == :worked
      and has_stayed_near(folder.entry.recipe, filed.trial.sheet.card)
  }
}

// Per serving, no ingredient has moved from what was written when `tested` was made by more than
// any of its ratios allows, and one that's in no ratio hasn't moved at all.
spec fn has_stayed_near(recipe: Recipe, tested: Card) -> Bool {
  every ingredient in recipe.ingredients {
    any line in tested.lines { is_near_line(ingredient, recipe, line, tested) }
  }
}

spec fn is_near_line(ingredient: Ingredient, recipe: Recipe, line: Line, tested: Card) -> Bool {
  was = line.ingredient.grams.units * recipe.makes
  moved = (ingredient.grams.units * tested.written_for - was).abs()
  its_ratios =
    recipe.ratios.filter(it => it.first.has(ingredient.id) or it.second.has(ingredient.id))
  line.ingredient.id == ingredient.id
    and (moved == 0 or not its_ratios.is_empty())
    and every ratio in its_ratios { moved * 1_000 <= ratio.tolerance.units * was }
}

pub proof fn cover_stays_near(
  tested: Card,
  recipe: Recipe,
  version: Version,
  adjustments: [Adjustment],
) {
  about has_stayed_near(recipe, tested),
    carries_over(tested, card_with(recipe, version, adjustments), recipe.ratios)
  claim if carries_over(tested, card_with(recipe, version, adjustments), recipe.ratios) {
    has_stayed_near(recipe, tested)
  }

  card = card_with(recipe, version, adjustments)
  if carries_over(tested, card, recipe.ratios) {
    unfold carryover.is_within_margins(tested, card, recipe.ratios)
    prove every now in card.lines {
      tested.lines.first_where(line => matching.is_same_row(line, now)) is some(line)
        and is_near_line(now.ingredient, recipe, line, tested)
    }
  }
}

// ## Edits that failed

// Nobody is handed uncooked amounts of an edit, on the strength of a success that began before
// edited amounts failed.
pub spec fn survives_failed_edits(edition: Edition, folder: Folder) -> Bool {
  edition.was_cooked
    or outlasts_failed_edits(folder.card(edition.version), folder.entry.recipe, folder.trials)
}

// The card is near enough to a success that no failed edit speaks against.
spec fn outlasts_failed_edits(card: Card, recipe: Recipe, tests: [Filed]) -> Bool {
  opaque
  any success in tests {
    success.trial.report?.outcome == :worked
      and supports(success.trial.sheet.card, card, recipe.ratios)
      and heeds_failed_edits(recipe, success, tests)
  }
}

// If other grams per serving have failed since this success began, the recipe has just the
// success's own.
spec fn heeds_failed_edits(recipe: Recipe, success: Filed, tests: [Filed]) -> Bool {
  opaque
  tested = success.trial.sheet.card
  has_an_edit_failed = any failure in tests {
    failure.trial.report?.outcome == :failed
      and not began_after(success, failure)
      and any line in failure.trial.sheet.card.lines {
        had_other_grams(tested, line.ingredient, failure.trial.sheet.card.written_for)
      }
  }

  not has_an_edit_failed or every ingredient in recipe.ingredients {
    not had_other_grams(tested, ingredient, recipe.makes)
  }
}

spec fn had_other_grams(tested: Card, ingredient: Ingredient, makes: Int) -> Bool {
  any line in tested.lines {
    names_match(line.ingredient.name, ingredient.name)
      and line.ingredient.grams.units * makes != ingredient.grams.units * tested.written_for
  }
}

pub proof fn cover_outlasts_failed_edits(card: Card, recipe: Recipe, tests: [Filed]) {
  about outlasts_failed_edits(card, recipe, tests)
  claim if is_card_of(card, recipe) and promise.is_supported(card, recipe.ratios, tests) {
    promise.was_cooked(card, tests) or outlasts_failed_edits(card, recipe, tests)
  }
}

proof fn pins_heed_failed_edits(card: Card, recipe: Recipe, success: Filed, tests: [Filed]) {
  about heeds_failed_edits(recipe, success, tests),
    differs_per_serving(success.trial.sheet.card, card)
  claim if is_card_of(card, recipe) and not heeds_failed_edits(recipe, success, tests) {
    promise.is_pinned(success, tests) and differs_per_serving(success.trial.sheet.card, card)
  }
}

spec fn is_card_of(card: Card, recipe: Recipe) -> Bool {
  card.written_for == recipe.makes and card.lines.map(line => line.ingredient) == recipe.ingredients
}

// ## Large adjustments

// Nobody is handed one, unless a tester has made exactly those amounts work.
pub spec fn is_small_or_cooked(edition: Edition, folder: Folder) -> Bool {
  card = folder.card(edition.version)
  promise.was_cooked(card, folder.trials) or not has_large(card, folder.entry.recipe.ratios)
}

// Nobody is handed uncooked amounts on the strength of a test that had one.
pub spec fn rests_on_no_large_adjustment(edition: Edition, folder: Folder) -> Bool {
  edition.was_cooked or any filed in folder.trials {
    (tested, ratios) = (filed.trial.sheet.card, folder.entry.recipe.ratios)
    filed.trial.report?.outcome == :worked
      and not has_large(tested, ratios)
      and supports(tested, folder.card(edition.version), ratios)
  }
}
