// Whether a test can be compared with a recipe that has been edited since. Ratios only say that two
// cards are alike if the cards have the same ingredients, and nothing has moved outside the ratios.
import ../share/recipe { Ratio, is_same_name }
import ./card { Card, Line }

// Each case has an ingredient's name.
pub type Change = added(Text) | removed(Text) | reweighed(Text) | altered(Text)

// Returns the first change that rules out comparing `current` with `tested`.
pub fn change_since(tested: Card, current: Card, ratios: [Ratio]) -> Change? {
  for line in current.lines {
    (id, name) = (line.ingredient.id, line.ingredient.name)
    earlier = line_for(line, tested) else return :added(name)
    is_marked = ratios.any(ratio => ratio.first.has(id) or ratio.second.has(id))
    if is_reweighed(earlier, line) { return :reweighed(name) }

    // The two amounts per serving are compared without dividing.
    was = earlier.ingredient.grams * current.written_for
    if not is_marked and was != line.ingredient.grams * tested.written_for { return :altered(name) }
  }

  gone = try tested.lines.first_where(line => line_for(line, current) is none)
  :removed(gone.ingredient.name)
}

// A row that has been given another name is another ingredient.
fn line_for(wanted: Line, card: Card) -> Line? {
  card.lines.first_where(line => {
    line.ingredient.id == wanted.ingredient.id
      and is_same_name(line.ingredient.name, wanted.ingredient.name)
  })
}

// What a tester weighed is known for good, but a cup or a piece rests on the author's figure.
fn is_reweighed(earlier: Line, line: Line) -> Bool {
  (was, now) = (earlier.ingredient, line.ingredient)
  earlier.amount is not :weighed(_)
    and (was.unit != now.unit or was.grams_per_unit != now.grams_per_unit)
}

pub fn Change.text(self) -> Text {
  match self {
    :added(name) => "It was cooked without {name}."
    :removed(name) => "It had {name}, which the recipe no longer does."
    :reweighed(name) => "The weight of a cup or a piece of {name} has changed since."
    :altered(name) => "The amount of {name} has changed since, and no ratio covers that."
  }
}
