// Decides whether readers may have a card, from the tests that have been reported.
import ../share/recipe { Ratio, is_same_name }
import ../share/version { Status }
import ./card { Card }
import ./carryover
import ./drift

// A reported test. A list of these is always in the order that they were reported.
pub data Finding { card: Card, has_worked: Bool }

// Each case but the last has the position of the finding that it rests on.
pub type Verdict =
  | worked(Size)  // These very amounts were cooked.
  | failed(Size)
  | covered(Size)  // Every ratio is within tolerance of this success.
  | drifted(Size)  // This is the nearest success, and it isn't near enough.
  | untested

pub fn Verdict.is_released(self) -> Bool { self is :worked(_) | :covered(_) }

pub table Verdict.status(self) -> Status {
  :worked(_)               => :tested
  :failed(_)               => :failed
  :covered(_)              => :covered
  :drifted(_) or :untested => :needs_test
}

pub fn judge(card: Card, ratios: [Ratio], findings: [Finding]) -> Verdict {
  // What's released was cooked with success, or has every ratio near that of one success.
  claim if result.is_released() {
    any finding in findings { finding.has_worked and supports(finding.card, card, ratios) }
  }

  // Nobody is handed amounts that failed, unless they have worked since.
  claim every at in 0..findings.size {
    if result.is_released() and has_same_amounts(findings[at].card, card) {
      any later in at..findings.size {
        findings[later].has_worked and has_same_amounts(findings[later].card, card)
      }
    }
  }

  // A new test is only asked for if no success that still counts is near.
  claim if result is :drifted(_) | :untested {
    every at in 0..findings.size {
      not (can_vouch(findings, at, card, ratios) and is_near(card, findings[at].card, ratios))
    }
  }

  if findings.find_last_where(finding => has_same_amounts(finding.card, card)) is some(at) {
    return if findings[at].has_worked { :worked(at) } else { :failed(at) }
  }

  (at, over) = nearest_success(card, ratios, findings) else return :untested
  if over <= 0 { :covered(at) } else { :drifted(at) }
}

// Returns its position and its excess. Of two that are as near, it's the earlier.
fn nearest_success(card: Card, ratios: [Ratio], findings: [Finding]) -> (Size, Int)? {
  var nearest: (Size, Int)? = none
  for at, finding in findings {
    invariant if nearest is some((best, least)) {
      best < at and findings[best].has_worked and least == excess(card, findings[best].card, ratios)
    }

    invariant every earlier in 0..at {
      if can_vouch(findings, earlier, card, ratios) {
        nearest is some((_, least)) and least <= excess(card, findings[earlier].card, ratios)
      }
    }

    if not can_vouch(findings, at, card, ratios) { continue }
    over = excess(card, finding.card, ratios)
    if nearest is some((_, least)) and least <= over { continue }
    nearest = (at, over)
  }

  nearest
}

// Whether a success with the amounts on `tested` is enough for readers to have `card`.
pub spec fn supports(tested: Card, card: Card, ratios: [Ratio]) -> Bool {
  has_same_amounts(tested, card) or is_near(card, tested, ratios)
}

spec fn is_near(card: Card, tested: Card, ratios: [Ratio]) -> Bool {
  every ratio in ratios {
    drift.is_near(drift.in_bowl(ratio, card), drift.in_bowl(ratio, tested), ratio.tolerance)
  }
}

// How far the worst ratio is past its tolerance, in tenths of a percent.
pub fn excess(card: Card, tested: Card, ratios: [Ratio]) -> Int {
  claim (result <= 0) == is_near(card, tested, ratios)

  var worst = -1_000
  for ratio in ratios {
    moved = drift.between(drift.on_card(ratio, card), drift.on_card(ratio, tested))
    worst = max(worst, moved.abs() - ratio.tolerance.units)
  }

  worst
}

fn can_vouch(findings: [Finding], at: Size, card: Card, ratios: [Ratio]) -> Bool {
  findings[at].has_worked
    and carryover.change_since(findings[at].card, card, ratios) is none
    and not is_overturned(findings, at)
}

// Whether the same amounts have failed in a later test.
pub fn is_overturned(findings: [Finding], at: Size) -> Bool {
  findings[at + 1..].any(later => {
    not later.has_worked and has_same_amounts(later.card, findings[at].card)
  })
}

// Whether a cook would read the same thing on both cards, in whatever order.
pub fn has_same_amounts(a: Card, b: Card) -> Bool { is_all_on(a, b) and is_all_on(b, a) }

fn is_all_on(card: Card, other: Card) -> Bool {
  card.lines.all(line => {
    other.lines.any(it => {
      it.amount == line.amount and is_same_name(it.ingredient.name, line.ingredient.name)
    })
  })
}
