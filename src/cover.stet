// All that can keep a success from covering a card with other amounts. The verdict, the search for
// an adjustment and the desk's explanations all go by this list.
import ../share/recipe { Ratio }
import ./card { Card }
import ./carryover { Change, Move }
import ./drift
import ./finding { Finding, is_pinned, still_stands }
import ./leeway { has_large }
import ./matching { differs_per_serving, reads_the_same }

pub type Obstacle =
  | changed(Change)        // The recipe no longer has the test's ingredients.
  | large(Text)            // The test had a large adjustment to this ingredient.
  | overturned             // Its own amounts have failed since it began.
  | moved(Move)            // An ingredient is past its margin.
  | drifted                // A ratio is outside its tolerance.
  | pinned(failure: Size)  // Other grams per serving have failed since it began.

// Each looks for the obstacle of the same name.
pub type Check = changed | large | overturned | moved | drifted | pinned

// A test that fails one of the first three can't be compared with the card at all. The rest ask
// whether it's near enough.
const to_compare: List<Check> = [:changed, :large, :overturned]
pub const to_cover = checks_apart_from(to_compare)

pub fn checks_apart_from(skipped: [Check]) -> List<Check> {
  Check.all.filter(check => not skipped.has(check))
}

// One test, which has the id `started`, set beside one card.
pub data Comparison {
  tested: read Card,
  started: Str,
  card: read Card,
  ratios: [Ratio],
  findings: [Finding],
}

// The test is the finding at this position.
pub fn Comparison.new(findings: [Finding], at: Size, card: Card, ratios: [Ratio]) -> Comparison {
  Comparison { tested: findings[at].card, started: findings[at].started, card, ratios, findings }
}

// Makes the checks in the order that they're given.
pub fn Comparison.first_obstacle(self, checks: [Check]) -> Obstacle? {
  for check in checks {
    if @make(check) is some(obstacle) { return obstacle }
  }

  none
}

fn Comparison.make(self, check: Check) -> Obstacle? {
  match check {
    :changed => :changed(try carryover.change_since(@tested, @card))
    :large => :large(try leeway.first_large(@tested, @ratios))
    :overturned if finding.is_overturned(@tested, @started, @findings) => :overturned
    :moved => :moved(try carryover.move_since(@tested, @card, @ratios))
    :drifted if excess(@card, @tested, @ratios) > 0 => :drifted
    :pinned if matching.has_other_grams_per_serving(@tested, @card) =>
      :pinned(try finding.last_pin(@tested, @started, @findings))
    else => none
  }
}

// Whether the finding at this position is a success that the card can be compared with.
pub fn can_vouch(findings: [Finding], at: Size, card: Card, ratios: [Ratio]) -> Bool {
  claim result == can_compare(findings, at, card, ratios)

  findings[at].has_worked
    and Comparison(findings, at, card, ratios).first_obstacle(to_compare) is none
}

// How far the worst ratio is past its tolerance, in tenths of a percent.
pub fn excess(card: Card, tested: Card, ratios: [Ratio]) -> Int {
  claim (result <= 0) == is_near(card, tested, ratios)

  var worst = -1_000
  for ratio in ratios {
    moved = drift.between(drift.on_card(ratio, card), drift.on_card(ratio, tested))
    worst = max(worst, moved.abs() - ratio.tolerance.units)
  }

  worst
}

// ## What the claims say

// It's a success that's enough for readers to have `card`, unless that has a failure of its own.
pub spec fn releases(findings: [Finding], at: Int, card: Card, ratios: [Ratio]) -> Bool {
  still_stands(findings, at)
    and supports(findings[at].card, card, ratios)
    and (reads_the_same(findings[at].card, card) or not is_stopped_by_pin(findings, at, card))
}

// Whether a success with the amounts on `tested` would be enough for `card`, if nothing had failed.
pub spec fn supports(tested: Card, card: Card, ratios: [Ratio]) -> Bool {
  are_small = not has_large(tested, ratios) and not has_large(card, ratios)
  reads_the_same(tested, card)
    or (are_small
      and carryover.carries_over(tested, card, ratios)
      and is_near(card, tested, ratios))
}

pub spec fn can_compare(findings: [Finding], at: Int, card: Card, ratios: [Ratio]) -> Bool {
  still_stands(findings, at)
    and not has_large(findings[at].card, ratios)
    and carryover.has_same_ingredients(findings[at].card, card)
}

pub spec fn is_near_enough(card: Card, tested: Card, ratios: [Ratio]) -> Bool {
  is_near(card, tested, ratios) and carryover.is_within_margins(tested, card, ratios)
}

spec fn is_near(card: Card, tested: Card, ratios: [Ratio]) -> Bool {
  every ratio in ratios {
    drift.is_near(drift.in_bowl(ratio, card), drift.in_bowl(ratio, tested), ratio.tolerance)
  }
}

// The test is pinned to its own grams per serving, and `card` has others.
pub spec fn is_stopped_by_pin(findings: [Finding], at: Int, card: Card) -> Bool {
  0 <= at < findings.size
    and differs_per_serving(findings[at].card, card)
    and is_pinned(findings[at].card, findings[at].started, findings)
}
