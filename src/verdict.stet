// Decides whether readers may have a card, from the tests that have been reported.
import ../share/recipe { Ratio }
import ../share/version { Status, Version }
import ./card { Card }
import ./carryover { Move }
import ./cover { Comparison, can_compare, is_near_enough, is_stopped_by_pin, releases, supports }
import ./finding { Finding, confirms, holds_back, pins, refutes, still_stands }
import ./leeway { has_large }
import ./matching { reads_the_same }

// Each `success` and `failure` is a position in the list of findings.
pub type Verdict =
  | worked(success: Size)                 // These very amounts have worked.
  | failed(failure: Size)                 // These very amounts have failed.
  | held_back(failure: Size)              // This version has failed with other amounts.
  | large(nearest_success: Size?)         // It has a large adjustment, so nothing can cover it.
  | covered(success: Size)                // Nothing keeps this success from covering it.
  | pinned(success: Size, failure: Size)  // Only that failure does.
  | moved(success: Size, move: Move)      // The recipe has moved away from the nearest success.
  | drifted(success: Size)                // A ratio is too far from the nearest success's.
  | untested                              // No success can be compared with it.

pub fn Verdict.is_released(self) -> Bool { self is :worked(_) | :covered(_) }

pub table Verdict.status(self) -> Status {
  :worked(_)             => :tested
  :failed(_)             => :failed
  :covered(_)            => :covered
  :held_back(_) or :drifted(_) or :moved(_, _) or :pinned(_, _) => :needs_test
  :large(_) or :untested => :needs_test
}

// The position of the success that the card's ratios were measured from, if it had other amounts.
pub fn Verdict.compared_with(self) -> Size? {
  match self {
    :covered(at) | :pinned(at, _) | :moved(at, _) | :drifted(at) => at
    :large(nearest) => nearest
    :worked(_) | :failed(_) | :held_back(_) | :untested => none
  }
}

pub fn judge(card: Card, ratios: [Ratio], findings: [Finding]) -> Verdict {
  // What's released rests on a success that still stands.
  claim if result is :worked(at) | :covered(at) { releases(findings, at, card, ratios) }

  // If these very amounts have been cooked, their own tests decide, and nothing else does. The one
  // that's named is the latest success that still stands, or else the latest failure.
  claim match result {
    :worked(at) => confirms(findings, at, card)
      and every later in at + 1..findings.size { not confirms(findings, later, card) }
    :failed(at) => refutes(findings, at, card) and every other in 0..findings.size {
      not confirms(findings, other, card) and not (other > at and refutes(findings, other, card))
    }
    else => every it in findings { not reads_the_same(it.card, card) }
  }

  // Nobody is handed amounts that failed, unless a test that was started after that has worked.
  claim every at in 0..findings.size {
    if result.is_released() and refutes(findings, at, card) {
      any retest in findings {
        retest.has_worked
          and reads_the_same(retest.card, card)
          and findings[at].reported < retest.started
      }
    }
  }

  // Other amounts are held back just when their version has a failure that's still in force.
  claim if result is :held_back(at) { holds_back(findings, at, card.version, ratios) }
  claim if result is not :worked(_) | :failed(_) | :held_back(_) {
    every at in 0..findings.size { not holds_back(findings, at, card.version, ratios) }
  }

  // A large adjustment is never covered, and covers nothing.
  claim if result is :covered(at) {
    not has_large(card, ratios) and not has_large(findings[at].card, ratios)
  }

  claim if result is :large(_) { has_large(card, ratios) }

  // A failure is blamed just when a success would be enough, if it weren't pinned.
  claim if result is :pinned(at, failure) {
    still_stands(findings, at)
      and supports(findings[at].card, card, ratios)
      and 0 <= failure < findings.size
      and pins(findings[failure], findings[at].card, findings[at].started)
      and every other in 0..findings.size { not releases(findings, other, card, ratios) }
  }

  // Otherwise a new test is only asked for if no success that still stands is enough.
  claim if result is :drifted(_) | :moved(_, _) | :large(_) | :untested {
    every at in 0..findings.size {
      not (still_stands(findings, at) and supports(findings[at].card, card, ratios))
    }
  }

  if finding.last_confirmation(card, findings) is some(at) {
    proof finding.groups_share_failures(findings, at, card)
    return :worked(at)
  }

  if finding.last_refutation(card, findings) is some(at) { return :failed(at) }
  proof finding.unsettled_is_uncooked(findings, card)
  if finding.last_hold(card.version, ratios, findings) is some(at) { return :held_back(at) }

  nearest = nearest_success(card, ratios, findings)
  if leeway.first_large(card, ratios) is not none { return :large(nearest?.at) }
  nearest?.verdict else :untested
}

// ## The nearest success

// `verdict` is the one that the success at this position would give by itself.
data Nearest { at: Size, verdict: Verdict, rank: Rank }

// Less is nearer. So one that covers the card comes first, then one that would if it weren't
// pinned, and then the rest. Those that are alike in that go by their worst ratios.
data Rank { is_too_far: Bool, is_stopped_by_pin: Bool, excess: Int }

Rank is Ordered

// Of two that are as near, it's the earlier.
fn nearest_success(card: Card, ratios: [Ratio], findings: [Finding]) -> Nearest? {
  claim if result is some(found) { is_given_by(found.verdict, findings, found.at, card, ratios) }
  claim every at in 0..findings.size {
    if can_compare(findings, at, card, ratios) and is_near_enough(card, findings[at].card, ratios) {
      result is some(found)
        and is_near_enough(card, findings[found.at].card, ratios)
        and (is_stopped_by_pin(findings, at, card)
          or not is_stopped_by_pin(findings, found.at, card))
    }
  }

  var nearest: Nearest? = none
  for at, it in findings {
    invariant if nearest is some(best) {
      is_given_by(best.verdict, findings, best.at, card, ratios)
        and best.rank.is_too_far == (best.verdict is :moved(_, _) | :drifted(_))
        and best.rank.is_stopped_by_pin == (best.verdict is :pinned(_, _))
    }

    if not cover.can_vouch(findings, at, card, ratios) { continue }
    excess = cover.excess(card, it.card, ratios)

    // The other checks are slow, so they're left out for one that couldn't come first anyway.
    at_best = Rank { is_too_far: excess > 0, is_stopped_by_pin: false, excess }
    if nearest is some(best) and best.rank <= at_best { continue }
    verdict = judge_by(findings, at, card, ratios)
    rank = Rank {
      is_too_far: verdict is :moved(_, _) | :drifted(_),
      is_stopped_by_pin: verdict is :pinned(_, _),
      excess,
    }

    if nearest is some(best) and best.rank <= rank { continue }
    nearest = Nearest { at, verdict, rank }
  }

  nearest
}

// Judges the card by just this success.
fn judge_by(findings: [Finding], at: Size, card: Card, ratios: [Ratio]) -> Verdict {
  proved require can_compare(findings, at, card, ratios)
  claim is_given_by(result, findings, at, card, ratios)

  match Comparison(findings, at, card, ratios).first_obstacle(cover.to_cover) {
    none => :covered(at)
    some(:pinned(failure)) => :pinned(at, failure)
    some(:moved(move)) => :moved(at, move)
    some(:drifted) => :drifted(at)
    else => {
      prove false  // So the claims about a verdict don't hold just because this gives up.
      panic("the other checks weren't asked for")
    }
  }
}

// The verdict rests on the success at this position, and is true of it.
spec fn is_given_by(
  verdict: Verdict,
  findings: [Finding],
  at: Int,
  card: Card,
  ratios: [Ratio],
) -> Bool {
  if not can_compare(findings, at, card, ratios) { return false }
  is_near = is_near_enough(card, findings[at].card, ratios)
  is_stopped = is_stopped_by_pin(findings, at, card)
  match verdict {
    :covered(success) => success == at and is_near and not is_stopped
    :pinned(success, failure) => success == at
      and is_near
      and is_stopped
      and failure < findings.size
      and pins(findings[failure], findings[at].card, findings[at].started)
    :moved(success, _) | :drifted(success) => success == at and not is_near
    else => false
  }
}
