// Whether a test still speaks for a recipe that has been edited since. The cards need the same
// ingredients, and each of those has to be within its margin of what the author had written then.
import ../share/line { Line }
import ../share/recipe { Ratio, Tolerance, names_match }
import ./card { Card }
import ./drift { Drift, Exact, Proportion }
import ./matching { is_same_row, line_by_name, line_by_row }

pub spec fn carries_over(tested: Card, current: Card, ratios: [Ratio]) -> Bool {
  has_same_ingredients(tested, current) and is_within_margins(tested, current, ratios)
}

// ## The same ingredients

// Each case has an ingredient's name.
pub type Change =
  | added(Text)
  | removed(Text)
  | reentered(Text)  // Both cards have that name, in rows that aren't the same one.
  | switched(Text)   // between cups and whole pieces
  | reweighed(Text)

pub spec fn has_same_ingredients(tested: Card, current: Card) -> Bool {
  opaque
  none_is_gone = every was in tested.lines {
    any now in current.lines { is_same_row(was, now) }
  }

  none_is_gone and every now in current.lines { is_accounted_for(now, tested) }
}

pub spec fn is_accounted_for(now: Line, tested: Card) -> Bool {
  was = tested.lines.first_where(line => is_same_row(line, now)) else return false
  (before, after) = (was.ingredient, now.ingredient)
  before.unit == after.unit
    and (was.amount is :weighed(_) or before.grams_per_unit == after.grams_per_unit)
}

spec fn lists(card: Card, name: Str) -> Bool {
  any line in card.lines { names_match(line.ingredient.name, name) }
}

// Returns the first change that rules out comparing `current` with `tested`.
pub fn change_since(tested: Card, current: Card) -> Change? {
  claim (result is none) == has_same_ingredients(tested, current)

  // The desk prints these, so they have to be true of the two lists as a cook reads them.
  claim if result is some(:added(name)) { lists(current, name) and not lists(tested, name) }
  claim if result is some(:removed(name)) { lists(tested, name) and not lists(current, name) }

  for line in current.lines {
    name = line.ingredient.name
    earlier = line_by_row(line, tested) else {
      return if line_by_name(line, tested) is not none { :reentered(name) } else { :added(name) }
    }

    if earlier.ingredient.unit != line.ingredient.unit { return :switched(name) }
    if is_reweighed(earlier, line) { return :reweighed(name) }
  }

  gone = try tested.lines.first_where(line => line_by_row(line, current) is none)
  name = gone.ingredient.name
  if line_by_name(gone, current) is not none { :reentered(name) } else { :removed(name) }
}

// What a tester weighed is known for good, but a cup or a piece rests on the author's figure.
fn is_reweighed(earlier: Line, line: Line) -> Bool {
  earlier.amount is not :weighed(_)
    and earlier.ingredient.grams_per_unit != line.ingredient.grams_per_unit
}

// Returns the name of the first ingredient that's in whole pieces on just one of the cards,
// whatever else has changed.
pub fn first_switched(tested: Card, current: Card) -> Text? {
  // The desk prints the name, as a reason why that test covers nothing.
  claim if result is some(name) {
    not has_same_ingredients(tested, current) and any now in current.lines {
      now.ingredient.name == name and any was in tested.lines {
        is_same_row(was, now) and was.ingredient.unit != now.ingredient.unit
      }
    }
  }

  switched = try current.lines.first_where(line => {
    line_by_row(line, tested) is some(earlier) and earlier.ingredient.unit != line.ingredient.unit
  })

  switched.ingredient.name
}

// ## Margins

// An ingredient that has moved past its margin, which is none if it's in no ratio.
pub data Move { name: Text, distance: Drift, margin: Tolerance? }

pub spec fn is_within_margins(tested: Card, current: Card, ratios: [Ratio]) -> Bool {
  opaque
  every now in current.lines { is_within_margin(now, tested, current, ratios) }
}

// This compares the grams per serving that the author wrote, and not the rounded amounts.
spec fn is_within_margin(now: Line, tested: Card, current: Card, ratios: [Ratio]) -> Bool {
  was = tested.lines.first_where(line => is_same_row(line, now)) else return true
  before = Exact { first: was.ingredient.grams.units, second: tested.written_for }
  after = Exact { first: now.ingredient.grams.units, second: current.written_for }
  id = now.ingredient.id
  if not any ratio in ratios { is_in(ratio, id) } { return drift.is_near(after, before, 0) }
  every ratio in ratios {
    if is_in(ratio, id) { drift.is_near(after, before, ratio.tolerance) }
  }
}

pub spec fn is_in(ratio: Ratio, id: Int) -> Bool { ratio.first.has(id) or ratio.second.has(id) }

// Returns the first ingredient that has moved too far, of those that are on both cards.
pub fn move_since(tested: Card, current: Card, ratios: [Ratio]) -> Move? {
  claim (result is none) == is_within_margins(tested, current, ratios)

  // The desk prints the name.
  claim if result is some(found) {
    any now in current.lines {
      now.ingredient.name == found.name and not is_within_margin(now, tested, current, ratios)
    }
  }

  for line in current.lines {
    if move_of(line, tested, current, ratios) is some(move) { return move }
  }

  none
}

fn move_of(line: Line, tested: Card, current: Card, ratios: [Ratio]) -> Move? {
  claim (result is none) == is_within_margin(line, tested, current, ratios)
  claim if result is some(found) { found.name == line.ingredient.name }

  earlier = try line_by_row(line, tested)
  distance = drift.between(per_serving(line, current), per_serving(earlier, tested))
  if distance == 0 { return none }  // Most haven't moved, and a margin is slow to find.
  margin = margin_of(line.ingredient.id, ratios)
  if distance.abs() <= (margin?.units else 0) { return none }
  Move { name: line.ingredient.name, distance, margin }
}

fn per_serving(line: Line, card: Card) -> Proportion {
  Proportion { first: line.ingredient.grams.units, second: card.written_for }
}

pub fn margin_of(id: Int, ratios: [Ratio]) -> Tolerance? {
  ratios.filter(it => it.first.has(id) or it.second.has(id)).map(it => it.tolerance).min()
}
