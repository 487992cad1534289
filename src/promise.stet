// What readers are promised, in terms of a recipe's tests as they're saved. None of this runs. The
// tests may be listed in any order, since their ids say what happened when. This is the rule
// itself, and consequences.stet has what follows from it.
import ../share/recipe { Ratio }
import ../share/version { Outcome, Version }
import ./card { Card }
import ./cover { supports }
import ./finding { Finding }
import ./folder { Filed }
import ./leeway { has_large }
import ./matching { differs_per_serving, reads_the_same }

// ## The rule

// Readers get a card just when this is true of it.
pub spec fn is_deserved(card: Card, ratios: [Ratio], tests: [Filed]) -> Bool {
  not stands_failed(card, tests)
    and is_supported(card, ratios, tests)
    and (was_cooked(card, tests) or not is_held_back(card.version, ratios, tests))
}

// It has failed, with whatever amounts, and no success of it that was started since still stands,
// apart from any with a large adjustment.
pub spec fn is_held_back(version: Version, ratios: [Ratio], tests: [Filed]) -> Bool {
  any failure in tests {
    is_test_of(version, :failed, failure) and not any success in tests {
      is_test_of(version, :worked, success)
        and began_after(success, failure)
        and still_stands(success, tests)
        and not has_large(success.trial.sheet.card, ratios)
    }
  }
}

// These amounts have failed, and have no success that outweighs that.
pub spec fn stands_failed(card: Card, tests: [Filed]) -> Bool {
  has_failed = any failure in tests { is_failure_of(card, failure) }
  has_failed and not any success in tests {
    is_success_of(card, success) and still_stands(success, tests)
  }
}

pub spec fn is_supported(card: Card, ratios: [Ratio], tests: [Filed]) -> Bool {
  any success in tests {
    tested = success.trial.sheet.card
    still_stands(success, tests)
      and supports(tested, card, ratios)
      and (reads_the_same(tested, card)
        or not (is_pinned(success, tests) and differs_per_serving(tested, card)))
  }
}

// Other grams per serving have failed since it began, so it only covers its own.
pub spec fn is_pinned(success: Filed, tests: [Filed]) -> Bool {
  any failure in tests {
    failure.trial.report?.outcome == :failed
      and not began_after(success, failure)
      and differs_per_serving(success.trial.sheet.card, failure.trial.sheet.card)
  }
}

// It worked, and it was started after every failure of the same amounts had been reported.
pub spec fn still_stands(success: Filed, tests: [Filed]) -> Bool {
  success.trial.report?.outcome == :worked and every other in tests {
    if is_failure_of(success.trial.sheet.card, other) { began_after(success, other) }
  }
}

pub spec fn was_cooked(card: Card, tests: [Filed]) -> Bool {
  any filed in tests { is_success_of(card, filed) }
}

pub spec fn is_success_of(card: Card, filed: Filed) -> Bool {
  filed.trial.report?.outcome == :worked and reads_the_same(filed.trial.sheet.card, card)
}

pub spec fn is_failure_of(card: Card, filed: Filed) -> Bool {
  filed.trial.report?.outcome == :failed and reads_the_same(filed.trial.sheet.card, card)
}

// A test's id is made as it's started, and a report's as it's sent. Later ids sort after earlier.
pub spec fn began_after(filed: Filed, reported: Filed) -> Bool {
  reported.trial.report is some(report) and report.id < filed.id
}

pub spec fn is_test_of(version: Version, outcome: Outcome, filed: Filed) -> Bool {
  filed.trial.sheet.card.version == version and filed.trial.report?.outcome == outcome
}

// ## It comes to the same on the list of findings, which is what `verdict.judge` is given

pub spec fn are_the_reported(reported: [Filed], tests: [Filed]) -> Bool {
  are_all_reported = every filed in reported { filed.trial.report is not none and tests.has(filed) }
  none_is_missed = every filed in tests { filed.trial.report is none or reported.has(filed) }
  are_all_reported and none_is_missed
}

pub spec fn are_findings_of(findings: [Finding], reported: [Filed]) -> Bool {
  findings.size == reported.size and every at, filed in reported {
    findings[at].card == filed.trial.sheet.card
      and findings[at].has_worked == (filed.trial.report?.outcome == :worked)
      and findings[at].started == filed.id
      and findings[at].reported == filed.trial.report?.id
  }
}

pub proof fn support_agrees(
  card: Card,
  ratios: [Ratio],
  findings: [Finding],
  reported: [Filed],
  tests: [Filed],
) {
  require are_the_reported(reported, tests) and are_findings_of(findings, reported)
  claim is_supported(card, ratios, tests)
    == any at in 0..findings.size { cover.releases(findings, at, card, ratios) }
}

pub proof fn own_tests_agree(card: Card, findings: [Finding], reported: [Filed], tests: [Filed]) {
  require are_the_reported(reported, tests) and are_findings_of(findings, reported)

  spec is_confirmed = any at in 0..findings.size { finding.confirms(findings, at, card) }
  spec is_refuted = any at in 0..findings.size { finding.refutes(findings, at, card) }
  claim stands_failed(card, tests) == (is_refuted and not is_confirmed)
  claim was_cooked(card, tests)
    == any it in findings { it.has_worked and reads_the_same(it.card, card) }
}

pub proof fn hold_agrees(
  version: Version,
  ratios: [Ratio],
  findings: [Finding],
  reported: [Filed],
  tests: [Filed],
) {
  require are_the_reported(reported, tests) and are_findings_of(findings, reported)
  claim is_held_back(version, ratios, tests)
    == any at in 0..findings.size { finding.holds_back(findings, at, version, ratios) }
}
