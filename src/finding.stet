// A recipe's reported tests, and what their failures do to its other tests and to its versions. A
// search returns a position in the list of findings.
import ../share/recipe { Ratio }
import ../share/version { Version }
import ./card { Card }
import ./leeway { has_large }
import ./matching { differs_per_serving, has_same_amounts_by_name, reads_the_same }

// A reported test. `started` is its id and `reported` is its report's, and ids sort in the order
// that they were made. A list of these is always in the order that they were reported.
pub data Finding { card: Card, has_worked: Bool, started: Text, reported: Text }

// ## What has failed since a test began

// In each of these, that test has the id `started` and the amounts on `tested`. It may not have
// been reported yet.

fn Finding.has_failed_since(self, started: Str) -> Bool { not @has_worked and @reported >= started }

// Its own amounts have failed since. It then releases nothing, whenever it's reported.
pub fn is_overturned(tested: Card, started: Str, findings: [Finding]) -> Bool {
  claim every at, it in findings {
    if it.has_worked and it.card == tested and it.started == started {
      result != still_stands(findings, at)
    }
  }

  findings.any(it => it.has_failed_since(started) and has_same_amounts_by_name(it.card, tested))
}

// Its amounts or its version have failed since, so it began too early to make up for that.
pub fn is_too_early(tested: Card, started: Str, findings: [Finding]) -> Bool {
  is_overturned(tested, started, findings)
    or findings.any(it => it.has_failed_since(started) and it.card.version == tested.version)
}

// The latest failure since that had other grams per serving, which pins the test to its own.
pub fn last_pin(tested: Card, started: Str, findings: [Finding]) -> Size? {
  claim if result is some(at) { at < findings.size and pins(findings[at], tested, started) }
  claim (result is not none) == is_pinned(tested, started, findings)

  findings.find_last_where(it => {
    it.has_failed_since(started) and matching.has_other_grams_per_serving(tested, it.card)
  })
}

// ## A card's own tests, and its version's

// The latest success of these amounts that still stands.
pub fn last_confirmation(card: Card, findings: [Finding]) -> Size? {
  claim if result is some(at) { confirms(findings, at, card) }
  claim every other in 0..findings.size {
    if confirms(findings, other, card) { result is some(at) and other <= at }
  }

  findings.find_last_where(it => {
    it.has_worked
      and has_same_amounts_by_name(it.card, card)
      and not is_overturned(it.card, it.started, findings)
  })
}

// The latest failure of these amounts.
pub fn last_refutation(card: Card, findings: [Finding]) -> Size? {
  claim if result is some(at) { refutes(findings, at, card) }
  claim every other in 0..findings.size {
    if refutes(findings, other, card) { result is some(at) and other <= at }
  }

  findings.find_last_where(it => not it.has_worked and has_same_amounts_by_name(it.card, card))
}

// The latest failure of this version that no retest has made up for.
pub fn last_hold(version: Version, ratios: [Ratio], findings: [Finding]) -> Size? {
  claim if result is some(at) { holds_back(findings, at, version, ratios) }
  claim if result is none {
    every at in 0..findings.size { not holds_back(findings, at, version, ratios) }
  }

  successes = findings.filter(it => {
    it.has_worked
      and it.card.version == version
      and leeway.first_large(it.card, ratios) is none
      and not is_overturned(it.card, it.started, findings)
  })

  findings.find_last_where(it => {
    not it.has_worked
      and it.card.version == version
      and successes.all(success => it.has_failed_since(success.started))
  })
}

// ## What the claims say

// It worked, and it was started after every failure of its amounts had been reported.
pub spec fn still_stands(findings: [Finding], at: Int) -> Bool {
  0 <= at < findings.size and findings[at].has_worked and every other in findings {
    if not other.has_worked and reads_the_same(other.card, findings[at].card) {
      other.reported < findings[at].started
    }
  }
}

// It failed with other grams per serving than `tested`, and was reported after that test began.
pub spec fn pins(other: Finding, tested: Card, started: Str) -> Bool {
  not other.has_worked and other.reported >= started and differs_per_serving(tested, other.card)
}

// Other grams per serving have failed since it began, so it only covers its own.
pub spec fn is_pinned(tested: Card, started: Str, findings: [Finding]) -> Bool {
  any other in findings { pins(other, tested, started) }
}

// It's a success with the amounts on `card`, and it still stands.
pub spec fn confirms(findings: [Finding], at: Int, card: Card) -> Bool {
  still_stands(findings, at) and reads_the_same(findings[at].card, card)
}

// It's a failure with the amounts on `card`.
pub spec fn refutes(findings: [Finding], at: Int, card: Card) -> Bool {
  0 <= at < findings.size
    and not findings[at].has_worked
    and reads_the_same(findings[at].card, card)
}

// It's a failure of this version, and no success of it that was started since then still stands,
// apart from any with a large adjustment.
pub spec fn holds_back(findings: [Finding], at: Int, version: Version, ratios: [Ratio]) -> Bool {
  is_its_failure =
    0 <= at < findings.size and not findings[at].has_worked and findings[at].card.version == version
  is_its_failure and not any other, retest in findings {
    retest.card.version == version
      and findings[at].reported < retest.started
      and still_stands(findings, other)
      and not has_large(retest.card, ratios)
  }
}

// ## Lemmas

pub proof fn groups_share_failures(findings: [Finding], at: Int, card: Card) {
  require 0 <= at < findings.size
  claim if reads_the_same(findings[at].card, card) {
    every other in findings {
      reads_the_same(other.card, findings[at].card) == reads_the_same(other.card, card)
    }
  }
}

// A success can only have fallen to a failure of the same amounts.
pub proof fn unsettled_is_uncooked(findings: [Finding], card: Card) {
  require every at in 0..findings.size {
    not confirms(findings, at, card) and not refutes(findings, at, card)
  }

  claim every finding in findings { not reads_the_same(finding.card, card) }
}
