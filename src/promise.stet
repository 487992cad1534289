// What readers are promised, in terms of a recipe's tests as they're saved. None of this runs. The
// tests may be listed in any order, since it's a report's id that says when it was made.
import ../share/recipe { Ingredient, Ratio, Recipe, names_match }
import ../share/version { Version }
import ./card { Card, Line }
import ./carryover { carries_over }
import ./folder { Filed }
import ./verdict { Finding, reads_the_same, supports }

// Readers get a card just when this is true of it.
pub spec fn is_deserved(card: Card, ratios: [Ratio], tests: [Filed]) -> Bool {
  not has_failed_last(card, tests) and is_supported(card, ratios, tests)
}

// These amounts have failed, and haven't worked since.
pub spec fn has_failed_last(card: Card, tests: [Filed]) -> Bool {
  any failure in tests {
    is_failure_of(card, failure) and every other in tests {
      not (is_success_of(card, other) and is_before(failure, other))
    }
  }
}

pub spec fn is_supported(card: Card, ratios: [Ratio], tests: [Filed]) -> Bool {
  any success in tests {
    still_stands(success, tests) and supports(success.trial.sheet.card, card, ratios)
  }
}

// It worked, and any failure of the same amounts came before it.
pub spec fn still_stands(success: Filed, tests: [Filed]) -> Bool {
  success.trial.report?.outcome == :worked and every other in tests {
    if is_failure_of(success.trial.sheet.card, other) { is_before(other, success) }
  }
}

pub spec fn was_cooked(card: Card, tests: [Filed]) -> Bool {
  any filed in tests { is_success_of(card, filed) }
}

pub spec fn is_success_of(card: Card, filed: Filed) -> Bool {
  filed.trial.report?.outcome == :worked and reads_the_same(filed.trial.sheet.card, card)
}

pub spec fn is_failure_of(card: Card, filed: Filed) -> Bool {
  filed.trial.report?.outcome == :failed and reads_the_same(filed.trial.sheet.card, card)
}

pub spec fn is_before(a: Filed, b: Filed) -> Bool {
  a.trial.report is some(earlier) and b.trial.report is some(later) and earlier.id < later.id
}

// A test's id is made as it's started, and a report's as it's sent. Later ids sort after earlier.
pub spec fn began_after(filed: Filed, reported: Filed) -> Bool {
  reported.trial.report is some(report) and report.id < filed.id
}

pub spec fn has_same_foods(a: Card, b: Card) -> Bool { has_foods_of(a, b) and has_foods_of(b, a) }

spec fn has_foods_of(card: Card, other: Card) -> Bool {
  every wanted in other.lines {
    any line in card.lines { names_match(line.ingredient.name, wanted.ingredient.name) }
  }
}

pub proof fn support_needs_same_foods(tested: Card, card: Card, ratios: [Ratio]) {
  about has_same_foods(tested, card), supports(tested, card, ratios)
  claim if supports(tested, card, ratios) { has_same_foods(tested, card) }
}

// Per serving, no ingredient has moved from what was written when `tested` was made by more than
// any of its ratios allows, and one that's in no ratio hasn't moved at all.
pub spec fn has_stayed_near(recipe: Recipe, tested: Card) -> Bool {
  every ingredient in recipe.ingredients {
    any line in tested.lines { is_near_line(ingredient, recipe, line, tested) }
  }
}

spec fn is_near_line(ingredient: Ingredient, recipe: Recipe, line: Line, tested: Card) -> Bool {
  was = line.ingredient.grams.units * recipe.makes
  moved = (ingredient.grams.units * tested.written_for - was).abs()
  its_ratios =
    recipe.ratios.filter(it => it.first.has(ingredient.id) or it.second.has(ingredient.id))
  line.ingredient.id == ingredient.id
    and (moved == 0 or not its_ratios.is_empty())
    and every ratio in its_ratios { moved * 1_000 <= ratio.tolerance.units * was }
}

pub proof fn cover_stays_near(tested: Card, recipe: Recipe, version: Version) {
  about has_stayed_near(recipe, tested), carries_over(tested, Card(recipe, version), recipe.ratios)
  claim if carries_over(tested, Card(recipe, version), recipe.ratios) {
    has_stayed_near(recipe, tested)
  }

  card = Card(recipe, version)
  if carries_over(tested, card, recipe.ratios) {
    unfold carryover.has_same_ingredients(tested, card)
    unfold carryover.is_within_margins(tested, card, recipe.ratios)
    prove every now in card.lines {
      tested.lines.first_where(line => carryover.is_one_ingredient(line, now)) is some(line)
        and is_near_line(now.ingredient, recipe, line, tested)
    }
  }
}

// ## From a list that's in order, which is what `verdict.judge` is given

pub spec fn are_in_order(reported: [Filed], tests: [Filed]) -> Bool {
  are_all_reported = every filed in reported { filed.trial.report is not none and tests.has(filed) }
  none_is_missed = every filed in tests { filed.trial.report is none or reported.has(filed) }
  are_all_reported and none_is_missed and every a, failure in reported {
    every b, success in reported {
      if failure.trial.report?.outcome == :failed and success.trial.report?.outcome == :worked {
        (a < b) == is_before(failure, success)
      }
    }
  }
}

pub spec fn are_findings_of(findings: [Finding], reported: [Filed]) -> Bool {
  findings.size == reported.size and every at, filed in reported {
    findings[at].card == filed.trial.sheet.card
      and findings[at].has_worked == (filed.trial.report?.outcome == :worked)
  }
}

pub proof fn support_agrees(
  card: Card,
  ratios: [Ratio],
  findings: [Finding],
  reported: [Filed],
  tests: [Filed],
) {
  require are_in_order(reported, tests) and are_findings_of(findings, reported)
  claim is_supported(card, ratios, tests) == any at in 0..findings.size {
    verdict.still_stands(findings, at) and supports(findings[at].card, card, ratios)
  }
}

pub proof fn last_word_agrees(card: Card, findings: [Finding], reported: [Filed], tests: [Filed]) {
  require are_in_order(reported, tests) and are_findings_of(findings, reported)
  claim every at in 0..findings.size {
    if verdict.is_last_word(findings, at, card) {
      has_failed_last(card, tests) != findings[at].has_worked
    }
  }

  claim every at in 0..findings.size {
    if verdict.is_last_word(findings, at, card) and findings[at].has_worked {
      was_cooked(card, tests)
    }
  }

  claim if every finding in findings { not reads_the_same(finding.card, card) } {
    not has_failed_last(card, tests) and not was_cooked(card, tests)
  }
}
