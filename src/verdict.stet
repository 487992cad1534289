// Decides whether readers may have a card, from the tests that have been reported.
import ../share/recipe { Ratio, is_same_name, names_match }
import ../share/version { Status }
import ./card { Card, Line }
import ./carryover { Move }
import ./drift

// A reported test. A list of these is always in the order that they were reported.
pub data Finding { card: Card, has_worked: Bool }

// Each case but the last has the position of the finding that it rests on.
pub type Verdict =
  | worked(Size)  // These very amounts were cooked.
  | failed(Size)
  | covered(Size)      // Every ratio is within tolerance of this success.
  | drifted(Size)      // This is the nearest success, and it isn't near enough.
  | moved(Size, Move)  // This is the nearest success, and the recipe has moved away from it.
  | untested

pub fn Verdict.is_released(self) -> Bool { self is :worked(_) | :covered(_) }

pub table Verdict.status(self) -> Status {
  :worked(_)                               => :tested
  :failed(_)                               => :failed
  :covered(_)                              => :covered
  :drifted(_) or :moved(_, _) or :untested => :needs_test
}

pub fn judge(card: Card, ratios: [Ratio], findings: [Finding]) -> Verdict {
  // What's released rests on a success that still stands.
  claim if result is :worked(at) | :covered(at) {
    at < findings.size and still_stands(findings, at) and supports(findings[at].card, card, ratios)
  }

  // If these very amounts have been cooked, their latest test decides, and nothing else does.
  claim match result {
    :worked(at) => is_last_word(findings, at, card) and findings[at].has_worked
    :failed(at) => is_last_word(findings, at, card) and not findings[at].has_worked
    else => every finding in findings { not reads_the_same(finding.card, card) }
  }

  // Nobody is handed amounts that failed, unless they have worked since.
  claim every at in 0..findings.size {
    if result.is_released() and reads_the_same(findings[at].card, card) {
      any later in at..findings.size {
        findings[later].has_worked and reads_the_same(findings[later].card, card)
      }
    }
  }

  // A new test is only asked for if no success that still stands is enough.
  claim if result is :drifted(_) | :moved(_, _) | :untested {
    every at in 0..findings.size {
      not (still_stands(findings, at) and supports(findings[at].card, card, ratios))
    }
  }

  if findings.find_last_where(finding => has_same_amounts(finding.card, card)) is some(at) {
    prove is_last_word(findings, at, card)
    return if findings[at].has_worked { :worked(at) } else { :failed(at) }
  }

  at = nearest_success(card, ratios, findings) else return :untested
  tested = findings[at].card
  if carryover.move_since(tested, card, ratios) is some(move) { return :moved(at, move) }
  if excess(card, tested, ratios) <= 0 { :covered(at) } else { :drifted(at) }
}

// Returns its position. One that covers the card comes before any that doesn't, and then it goes by
// their ratios. Of two that are as near, it's the earlier.
fn nearest_success(card: Card, ratios: [Ratio], findings: [Finding]) -> Size? {
  claim if result is some(at) { can_compare(findings, at, card) }
  claim every at in 0..findings.size {
    if can_compare(findings, at, card) and is_near_enough(card, findings[at].card, ratios) {
      result is some(nearest) and is_near_enough(card, findings[nearest].card, ratios)
    }
  }

  var nearest: (Size, (Bool, Int))? = none
  for at, finding in findings {
    invariant if nearest is some((best, rank)) {
      can_compare(findings, best, card)
        and rank.0 != is_near_enough(card, findings[best].card, ratios)
    }

    if not can_vouch(findings, at, card) { continue }
    over = excess(card, finding.card, ratios)
    falls_short = over > 0 or carryover.move_since(finding.card, card, ratios) is not none
    if nearest is some((_, least)) and least <= (falls_short, over) { continue }
    nearest = (at, (falls_short, over))
  }

  nearest?.0
}

spec fn is_near_enough(card: Card, tested: Card, ratios: [Ratio]) -> Bool {
  is_near(card, tested, ratios) and carryover.is_within_margins(tested, card, ratios)
}

// Whether a success with the amounts on `tested` is enough for readers to have `card`.
pub spec fn supports(tested: Card, card: Card, ratios: [Ratio]) -> Bool {
  reads_the_same(tested, card)
    or (carryover.carries_over(tested, card, ratios) and is_near(card, tested, ratios))
}

// It worked, and its amounts haven't failed since.
pub spec fn still_stands(findings: [Finding], at: Int) -> Bool {
  0 <= at < findings.size and findings[at].has_worked and every later in at + 1..findings.size {
    findings[later].has_worked or not reads_the_same(findings[later].card, findings[at].card)
  }
}

// It's the latest test of the amounts on `card`.
pub spec fn is_last_word(findings: [Finding], at: Int, card: Card) -> Bool {
  0 <= at < findings.size
    and reads_the_same(findings[at].card, card)
    and every later in at + 1..findings.size { not reads_the_same(findings[later].card, card) }
}

// Whatever one card calls for, the other calls for the same amount of it.
pub spec fn reads_the_same(a: Card, b: Card) -> Bool {
  opaque
  (every line in a.lines { calls_for(b, line) }) and (every line in b.lines { calls_for(a, line) })
}

spec fn calls_for(card: Card, wanted: Line) -> Bool {
  any line in card.lines {
    line.amount == wanted.amount and names_match(line.ingredient.name, wanted.ingredient.name)
  }
}

spec fn is_near(card: Card, tested: Card, ratios: [Ratio]) -> Bool {
  every ratio in ratios {
    drift.is_near(drift.in_bowl(ratio, card), drift.in_bowl(ratio, tested), ratio.tolerance)
  }
}

// How far the worst ratio is past its tolerance, in tenths of a percent.
pub fn excess(card: Card, tested: Card, ratios: [Ratio]) -> Int {
  claim (result <= 0) == is_near(card, tested, ratios)

  var worst = -1_000
  for ratio in ratios {
    moved = drift.between(drift.on_card(ratio, card), drift.on_card(ratio, tested))
    worst = max(worst, moved.abs() - ratio.tolerance.units)
  }

  worst
}

spec fn can_compare(findings: [Finding], at: Int, card: Card) -> Bool {
  still_stands(findings, at) and carryover.has_same_ingredients(findings[at].card, card)
}

fn can_vouch(findings: [Finding], at: Size, card: Card) -> Bool {
  claim result == can_compare(findings, at, card)

  findings[at].has_worked
    and carryover.change_since(findings[at].card, card) is none
    and not is_overturned(findings, at)
}

// Whether the same amounts have failed in a later test.
pub fn is_overturned(findings: [Finding], at: Size) -> Bool {
  claim if findings[at].has_worked { result != still_stands(findings, at) }

  findings[at + 1..].any(later => {
    not later.has_worked and has_same_amounts(later.card, findings[at].card)
  })
}

// So "the same amounts" sorts cards into groups, and one test can have the last word on a group.
pub proof fn reading_the_same_is_an_equivalence(a: Card, b: Card, c: Card) {
  about reads_the_same(a, b), reads_the_same(b, c)
  claim reads_the_same(a, a) and reads_the_same(a, b) == reads_the_same(b, a)
  claim if reads_the_same(a, b) and reads_the_same(b, c) { reads_the_same(a, c) }
}

// Whether a cook would read the same thing on both cards, in whatever order.
pub fn has_same_amounts(a: Card, b: Card) -> Bool {
  claim result == reads_the_same(a, b)

  is_all_on(a, b) and is_all_on(b, a)
}

fn is_all_on(card: Card, other: Card) -> Bool {
  card.lines.all(line => {
    other.lines.any(it => {
      it.amount == line.amount and is_same_name(it.ingredient.name, line.ingredient.name)
    })
  })
}
