// Finds the one small adjustment that would best release a version. The search only proposes, and
// `verdict.judge` decides.
import ../share/amount { Amount }
import ../share/line { Line, weigh }
import ../share/recipe { Ratio }
import ./adjustment
import ./card { Card }
import ./cover { Comparison }
import ./drift { Drift, Proportion }
import ./finding { Finding }
import ./folder { Judged }
import ./leeway
import ./matching
import ./rounding
import ./verdict

// Another amount for the line at this position.
data Tweak { at: Size, amount: Amount }

// Returns the version as it would then be.
pub fn best(waiting: Judged, ratios: [Ratio], findings: [Finding]) -> Judged? {
  card = waiting.card
  if card.is_adjusted() or waiting.verdict.status() is not :needs_test { return none }

  // Amounts that have worked don't drift from their own test, so none leave more room.
  var tweaks =
    findings.filter_map(it => if it.has_worked { only_difference(card, it.card) } else { none })
  if roomiest_cover(card, ratios, findings) is some(tweak) { tweaks.push(tweak) }
  for tweak in tweaks {
    line = card.lines[tweak.at]
    if not adjustment.is_allowed(tweak.amount, line.amount) { continue }
    var adjusted = copy card
    adjusted.lines[tweak.at] = Line { ..line, amount: tweak.amount, adjusted_from: line.amount }
    if leeway.first_large(adjusted, ratios) is not none { continue }
    outcome = verdict.judge(adjusted, ratios, findings)
    if outcome.is_released() { return Judged { card: adjusted, verdict: outcome } }
  }

  none
}

// The one change that would make `card` read as `cooked` does, if one is enough.
fn only_difference(card: Card, cooked: Card) -> Tweak? {
  if card.lines.size != cooked.lines.size { return none }
  var found: Tweak? = none
  for at, line in card.lines {
    other = try matching.line_by_name(line, cooked)
    if other.amount == line.amount { continue }
    if found is not none { return none }
    found = Tweak { at, amount: other.amount }
  }

  found
}

// ## Getting near enough to a success

// `excess` is how far the tightest ratio would be past its tolerance, so less leaves more room.
data Candidate { tweak: Tweak, excess: Int }

fn roomiest_cover(card: Card, ratios: [Ratio], findings: [Finding]) -> Tweak? {
  failed =
    findings.filter_map(it => if it.has_worked { none } else { only_difference(card, it.card) })
  ours = ratios.map(ratio => drift.on_card(ratio, card))

  // Drift is the only obstacle that an adjustment can mend.
  checks = cover.checks_apart_from([:drifted])
  var candidates = List<Candidate>()
  for index, success in findings {
    if not success.has_worked { continue }
    if Comparison(findings, index, card, ratios).first_obstacle(checks) is not none { continue }
    theirs = ratios.map(ratio => drift.on_card(ratio, success.card))
    for at, line in card.lines {
      dials = List.filled_by(ratios.size, n => Dial(line, ratios[n], ours[n], theirs[n]))

      // A line can't mend a ratio that it isn't in.
      if dials.any(it => it.direction == 0 and it.excess_after(0) > 0) { continue }
      candidates.append(best_amounts(at, card, ratios, dials, failed))
    }
  }

  candidates.min_by(it => it.excess)?.tweak
}

// How one ratio's drift from a success follows one line. More of it moves the drift in `direction`,
// which is 0 if it isn't in the ratio.
data Dial { ours: Proportion, theirs: Proportion, tolerance: Int, direction: Int }

fn Dial.new(line: Line, ratio: Ratio, ours: Proportion, theirs: Proportion) -> Dial {
  id = line.ingredient.id
  direction = if ratio.first.has(id) { 1 } else if ratio.second.has(id) { -1 } else { 0 }
  Dial { ours, theirs, tolerance: ratio.tolerance.units, direction }
}

fn Dial.drift_after(self, added_weight: Int) -> Drift {
  first = @ours.first + (if @direction > 0 { added_weight } else { 0 })
  second = @ours.second + (if @direction < 0 { added_weight } else { 0 })
  drift.between(Proportion { first, second }, @theirs)
}

fn Dial.excess_after(self, added_weight: Int) -> Int {
  @drift_after(added_weight).abs() - @tolerance
}

// Whether the tightest of the line's ratios has too much of it, and not too little.
fn has_plenty(dials: [Dial], added_weight: Int) -> Bool {
  var too_much = Int.min_value(), too_little = Int.min_value()
  for dial in dials {
    if dial.direction == 0 { continue }
    surplus = dial.direction * dial.drift_after(added_weight)
    too_much = max(too_much, surplus - dial.tolerance)
    too_little = max(too_little, -surplus - dial.tolerance)
  }

  too_much >= too_little
}

// A line can have millions of small adjustments. But adding to it only makes room until there's
// plenty, and then only takes room away. So the best is the nearest on one side of that point or
// the other, of the amounts that can be measured and haven't failed.
fn best_amounts(
  at: Size,
  card: Card,
  ratios: [Ratio],
  dials: [Dial],
  failed: [Tweak],
) -> List<Candidate> {
  line = card.lines[at]
  (rounded, weight_of_one) =
    (line.amount.count(), weigh(line.amount.with_count(1), line.ingredient))
  reach = leeway.largest_small_change(line, card, ratios) / weight_of_one
  var low = -reach, high = reach + 1
  while low < high {
    middle = (low + high).floor_div(2)
    if has_plenty(dials, middle * weight_of_one) { high = middle } else { low = middle + 1 }
  }

  var found = List<Candidate>()
  for (first, step) in [(low, 1), (low - 1, -1)] {
    var added = first
    while added.abs() <= reach {
      tweak = Tweak { at, amount: line.amount.with_count(rounded + added) }
      if added != 0 and rounding.can_give(tweak.amount) and not failed.has(tweak) {
        excesses = dials.map(it => it.excess_after(added * weight_of_one))
        found.push(Candidate { tweak, excess: excesses.max() else panic("a recipe has a ratio") })
        break
      }

      added += step
    }
  }

  found
}
