// Decides whether readers may have a card, from the tests that have been reported.
import ../share/recipe { Ratio }
import ../share/version { Status, Version }
import ./card { Card }
import ./carryover { Move }
import ./drift
import ./finding { Finding, confirms, holds_back, is_pinned, pins, refutes, still_stands }
import ./leeway { has_large }
import ./matching { differs_per_serving, has_same_amounts_by_name, reads_the_same }

// Each case but the last has the position of the finding that it rests on.
pub type Verdict =
  | worked(Size)  // These very amounts were cooked.
  | failed(Size)
  | held_back(Size)     // This version failed with other amounts, and waits for a test of its own.
  | covered(Size)       // Every ratio is within tolerance of this success.
  | drifted(Size)       // This is the nearest success, and it isn't near enough.
  | moved(Size, Move)   // This is the nearest success, and the recipe has moved away from it.
  | pinned(Size, Size)  // This success is near enough, but that failure has pinned it.
  | large(Size?)        // It has a large adjustment. This is the nearest success, if any.
  | untested

pub fn Verdict.is_released(self) -> Bool { self is :worked(_) | :covered(_) }

pub table Verdict.status(self) -> Status {
  :worked(_)             => :tested
  :failed(_)             => :failed
  :covered(_)            => :covered
  :held_back(_) or :drifted(_) or :moved(_, _) or :pinned(_, _) => :needs_test
  :large(_) or :untested => :needs_test
}

pub fn judge(card: Card, ratios: [Ratio], findings: [Finding]) -> Verdict {
  // What's released rests on a success that still stands.
  claim if result is :worked(at) | :covered(at) { releases(findings, at, card, ratios) }

  // If these very amounts have been cooked, their own tests decide, and nothing else does. The one
  // that's named is the latest success that still stands, or else the latest failure.
  claim match result {
    :worked(at) => confirms(findings, at, card)
      and every later in at + 1..findings.size { not confirms(findings, later, card) }
    :failed(at) => refutes(findings, at, card) and every other in 0..findings.size {
      not confirms(findings, other, card) and not (other > at and refutes(findings, other, card))
    }
    else => every it in findings { not reads_the_same(it.card, card) }
  }

  // Nobody is handed amounts that failed, unless a test that was started after that has worked.
  claim every at in 0..findings.size {
    if result.is_released() and refutes(findings, at, card) {
      any retest in findings {
        retest.has_worked
          and reads_the_same(retest.card, card)
          and findings[at].reported < retest.started
      }
    }
  }

  // Other amounts are held back just when their version has a failure that's still in force.
  claim if result is :held_back(at) { holds_back(findings, at, card.version, ratios) }
  claim if result is not :worked(_) | :failed(_) | :held_back(_) {
    every at in 0..findings.size { not holds_back(findings, at, card.version, ratios) }
  }

  // A large adjustment is never covered, and covers nothing.
  claim if result is :covered(at) {
    not has_large(card, ratios) and not has_large(findings[at].card, ratios)
  }

  claim if result is :large(_) { has_large(card, ratios) }

  // A failure is blamed just when a success would be enough, if it weren't pinned.
  claim if result is :pinned(at, failure) {
    still_stands(findings, at)
      and supports(findings[at].card, card, ratios)
      and 0 <= failure < findings.size
      and pins(findings[failure], findings[at].card, findings[at].started)
      and every other in 0..findings.size { not releases(findings, other, card, ratios) }
  }

  // Otherwise a new test is only asked for if no success that still stands is enough.
  claim if result is :drifted(_) | :moved(_, _) | :large(_) | :untested {
    every at in 0..findings.size {
      not (still_stands(findings, at) and supports(findings[at].card, card, ratios))
    }
  }

  if finding.last_confirmation(card, findings) is some(at) {
    proof finding.groups_share_failures(findings, at, card)
    return :worked(at)
  }

  if finding.last_refutation(card, findings) is some(at) { return :failed(at) }
  proof finding.unsettled_is_uncooked(findings, card)
  if finding.last_hold(card.version, ratios, findings) is some(at) { return :held_back(at) }

  nearest = nearest_success(card, ratios, findings)
  if leeway.first_large(card, ratios) is not none { return :large(nearest) }
  at = nearest else return :untested
  tested = findings[at].card
  if carryover.move_since(tested, card, ratios) is some(move) { return :moved(at, move) }
  if excess(card, tested, ratios) > 0 { return :drifted(at) }
  failure = pin_in_the_way(tested, findings[at].started, card, findings) else return :covered(at)
  :pinned(at, failure)
}

// Returns its position. One that covers the card comes first, then one that would if it weren't
// pinned, and then it goes by their ratios. Of two that are as near, it's the earlier.
fn nearest_success(card: Card, ratios: [Ratio], findings: [Finding]) -> Size? {
  claim if result is some(at) { can_compare(findings, at, card, ratios) }
  claim every at in 0..findings.size {
    if can_compare(findings, at, card, ratios) and is_near_enough(card, findings[at].card, ratios) {
      result is some(nearest)
        and is_near_enough(card, findings[nearest].card, ratios)
        and (is_stopped_by_pin(findings, at, card)
          or not is_stopped_by_pin(findings, nearest, card))
    }
  }

  var nearest: (Size, (Bool, Bool, Int))? = none
  for at, it in findings {
    invariant if nearest is some((best, rank)) {
      can_compare(findings, best, card, ratios)
        and rank.0 != is_near_enough(card, findings[best].card, ratios)
        and rank.1 == (not rank.0 and is_stopped_by_pin(findings, best, card))
    }

    if not can_vouch(findings, at, card, ratios) { continue }
    over = excess(card, it.card, ratios)
    falls_short = over > 0 or carryover.move_since(it.card, card, ratios) is not none

    // Looking for a pin is slow, so that's left until it could matter.
    if nearest is some((_, least)) and least <= (falls_short, false, over) { continue }
    has_pin = not falls_short and pin_in_the_way(it.card, it.started, card, findings) is not none
    if nearest is some((_, least)) and least <= (falls_short, has_pin, over) { continue }
    nearest = (at, (falls_short, has_pin, over))
  }

  nearest?.0
}

spec fn is_near_enough(card: Card, tested: Card, ratios: [Ratio]) -> Bool {
  is_near(card, tested, ratios) and carryover.is_within_margins(tested, card, ratios)
}

// It's a success that's enough for readers to have `card`, unless that has a failure of its own.
pub spec fn releases(findings: [Finding], at: Int, card: Card, ratios: [Ratio]) -> Bool {
  still_stands(findings, at)
    and supports(findings[at].card, card, ratios)
    and (reads_the_same(findings[at].card, card) or not is_stopped_by_pin(findings, at, card))
}

// Whether a success with the amounts on `tested` would be enough for `card`, if nothing had failed.
pub spec fn supports(tested: Card, card: Card, ratios: [Ratio]) -> Bool {
  are_small = not has_large(tested, ratios) and not has_large(card, ratios)
  reads_the_same(tested, card)
    or (are_small
      and carryover.carries_over(tested, card, ratios)
      and is_near(card, tested, ratios))
}

spec fn is_near(card: Card, tested: Card, ratios: [Ratio]) -> Bool {
  every ratio in ratios {
    drift.is_near(drift.in_bowl(ratio, card), drift.in_bowl(ratio, tested), ratio.tolerance)
  }
}

// How far the worst ratio is past its tolerance, in tenths of a percent.
pub fn excess(card: Card, tested: Card, ratios: [Ratio]) -> Int {
  claim (result <= 0) == is_near(card, tested, ratios)

  var worst = -1_000
  for ratio in ratios {
    moved = drift.between(drift.on_card(ratio, card), drift.on_card(ratio, tested))
    worst = max(worst, moved.abs() - ratio.tolerance.units)
  }

  worst
}

spec fn can_compare(findings: [Finding], at: Int, card: Card, ratios: [Ratio]) -> Bool {
  still_stands(findings, at)
    and not has_large(findings[at].card, ratios)
    and carryover.has_same_ingredients(findings[at].card, card)
}

pub fn can_vouch(findings: [Finding], at: Size, card: Card, ratios: [Ratio]) -> Bool {
  claim result == can_compare(findings, at, card, ratios)

  findings[at].has_worked
    and carryover.change_since(findings[at].card, card) is none
    and leeway.first_large(findings[at].card, ratios) is none
    and not finding.is_overturned(findings[at].card, findings[at].started, findings)
}

spec fn is_stopped_by_pin(findings: [Finding], at: Int, card: Card) -> Bool {
  0 <= at < findings.size
    and differs_per_serving(findings[at].card, card)
    and is_pinned(findings[at].card, findings[at].started, findings)
}

// Returns the position of the failure that has pinned a test, if `card` has other grams per
// serving.
pub fn pin_in_the_way(tested: Card, started: Str, card: Card, findings: [Finding]) -> Size? {
  if not matching.has_other_grams_per_serving(tested, card) { return none }
  finding.last_pin(tested, started, findings)
}
