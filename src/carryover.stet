// Whether a test can be compared with a recipe that has been edited since. The cards need the same
// ingredients, and those that are in no ratio have to be as they were.
import ../share/recipe { Ratio, is_same_name, names_match }
import ./card { Card, Line }

// Each case has an ingredient's name.
pub type Change =
  | added(Text)
  | removed(Text)
  | reentered(Text)  // Both cards have that name, in rows that aren't the same one.
  | reweighed(Text)
  | altered(Text)

// This allows any change to an ingredient that's in a ratio, even one that leaves the ratio as it
// was, such as doubling both sides. See question 1 in NOTES.md.
pub spec fn carries_over(tested: Card, current: Card, ratios: [Ratio]) -> Bool {
  opaque
  none_is_gone = every was in tested.lines {
    any now in current.lines { is_one_ingredient(was, now) }
  }

  none_is_gone and every now in current.lines { is_accounted_for(now, tested, current, ratios) }
}

spec fn is_one_ingredient(was: Line, now: Line) -> Bool {
  was.ingredient.id == now.ingredient.id and names_match(was.ingredient.name, now.ingredient.name)
}

spec fn is_accounted_for(now: Line, tested: Card, current: Card, ratios: [Ratio]) -> Bool {
  was = tested.lines.first_where(line => is_one_ingredient(line, now)) else return false
  (before, after) = (was.ingredient, now.ingredient)
  weight_is_known = was.amount is :weighed(_)
    or (before.unit == after.unit and before.grams_per_unit == after.grams_per_unit)
  is_in_a_ratio = any ratio in ratios { ratio.first.has(after.id) or ratio.second.has(after.id) }
  serving_is_same =
    before.grams.units * current.written_for == after.grams.units * tested.written_for
  weight_is_known and (is_in_a_ratio or serving_is_same)
}

spec fn lists(card: Card, name: Str) -> Bool {
  any line in card.lines { names_match(line.ingredient.name, name) }
}

// Returns the first change that rules out comparing `current` with `tested`.
pub fn change_since(tested: Card, current: Card, ratios: [Ratio]) -> Change? {
  claim (result is none) == carries_over(tested, current, ratios)

  // The desk prints these, so they have to be true of the two lists as a cook reads them.
  claim if result is some(:added(name)) { lists(current, name) and not lists(tested, name) }
  claim if result is some(:removed(name)) { lists(tested, name) and not lists(current, name) }

  for line in current.lines {
    (id, name) = (line.ingredient.id, line.ingredient.name)
    earlier = line_for(line, tested) else {
      return if has_name(tested, name) { :reentered(name) } else { :added(name) }
    }

    is_marked = ratios.any(ratio => ratio.first.has(id) or ratio.second.has(id))
    if is_reweighed(earlier, line) { return :reweighed(name) }

    // The two amounts per serving are compared without dividing.
    was = earlier.ingredient.grams * current.written_for
    if not is_marked and was != line.ingredient.grams * tested.written_for { return :altered(name) }
  }

  gone = (try tested.lines.first_where(line => line_for(line, current) is none)).ingredient.name
  if has_name(current, gone) { :reentered(gone) } else { :removed(gone) }
}

fn has_name(card: Card, name: Str) -> Bool {
  card.lines.any(line => is_same_name(line.ingredient.name, name))
}

// A row that has been given another name is another ingredient.
fn line_for(wanted: Line, card: Card) -> Line? {
  card.lines.first_where(line => {
    line.ingredient.id == wanted.ingredient.id
      and is_same_name(line.ingredient.name, wanted.ingredient.name)
  })
}

// What a tester weighed is known for good, but a cup or a piece rests on the author's figure.
fn is_reweighed(earlier: Line, line: Line) -> Bool {
  (was, now) = (earlier.ingredient, line.ingredient)
  earlier.amount is not :weighed(_)
    and (was.unit != now.unit or was.grams_per_unit != now.grams_per_unit)
}

pub fn Change.text(self) -> Text {
  match self {
    :added(name) => "It was cooked without {name}."
    :removed(name) => "It had {name}, which the recipe no longer does."
    :reentered(name) => "{name} has since been entered as a new ingredient."
    :reweighed(name) => "The weight of a cup or a piece of {name} has changed since."
    :altered(name) => "The amount of {name} has changed since, and no ratio covers that."
  }
}
