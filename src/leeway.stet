// Whether an adjustment is small or large. It all comes from the card's own figures and the ratios
// that are passed, so a version and a test's sheet are judged alike.
import ../share/line { Line, weigh, weighs, weight_of_tenth }
import ../share/recipe { Ratio }
import ./card { Card }
import ./carryover { is_in, margin_of }

pub spec fn has_large(card: Card, ratios: [Ratio]) -> Bool {
  opaque
  any line in card.lines { not is_small(line, card, ratios) }
}

// This is also true of a line that hasn't been adjusted.
pub spec fn is_small(line: Line, card: Card, ratios: [Ratio]) -> Bool {
  opaque
  change = (weighs(line.amount, line.ingredient) - weighs(line.rounded(), line.ingredient)).abs()
  is_small_change(change, line, card, ratios)
}

spec fn is_small_change(change: Int, line: Line, card: Card, ratios: [Ratio]) -> Bool {
  (id, rounded) = (line.ingredient.id, weighs(line.rounded(), line.ingredient))
  is_within_margin(change, rounded, id, ratios)
    or (change * card.written_for <= moved_beside(id, card, ratios) and change * 4 <= rounded)
}

spec fn is_within_margin(change: Int, rounded: Int, id: Int, ratios: [Ratio]) -> Bool {
  if not any ratio in ratios { is_in(ratio, id) } { return change == 0 }
  every ratio in ratios {
    if is_in(ratio, id) { change * 1_000 <= ratio.tolerance.units * rounded }
  }
}

spec fn moved_beside(id: Int, card: Card, ratios: [Ratio]) -> Int {
  card.lines.sum(it => if is_piece_beside(it, id, ratios) { was_moved_by(it, card) } else { 0 })
}

spec fn is_piece_beside(line: Line, id: Int, ratios: [Ratio]) -> Bool {
  other = line.ingredient.id
  line.ingredient.unit is :piece and other != id and any ratio in ratios {
    (ratio.first.has(id) and ratio.first.has(other))
      or (ratio.second.has(id) and ratio.second.has(other))
  }
}

// How far rounding moved the line's weight, times the yield that the recipe was written for.
spec fn was_moved_by(line: Line, card: Card) -> Int {
  wanted = line.ingredient.grams.units * card.version.makes * weight_of_tenth
  (weighs(line.rounded(), line.ingredient) * card.written_for - wanted).abs()
}

// Returns the name of the first ingredient that has a large adjustment.
pub fn first_large(card: Card, ratios: [Ratio]) -> Text? {
  claim (result is not none) == has_large(card, ratios)

  // The desk prints the name.
  claim if result is some(name) {
    any line in card.lines {
      line.ingredient.name == name and not is_small(line, card, ratios)
    }
  }

  // So nothing that was saved before there were adjustments has one.
  claim if not card.is_adjusted() { result is none }

  (try card.lines.first_where(line => is_large(line, card, ratios))).ingredient.name
}

pub fn is_large(line: Line, card: Card, ratios: [Ratio]) -> Bool {
  claim result != is_small(line, card, ratios)
  claim if line.adjusted_from is none { not result }

  rounded = line.adjusted_from else return false
  (line.weight() - weigh(rounded, line.ingredient)).abs() > largest_small_change(line, card, ratios)
}

// The most that a small adjustment changes this line's weight by.
pub fn largest_small_change(line: Line, card: Card, ratios: [Ratio]) -> Int {
  claim every change: Int {
    if change >= 0 {
      (change <= result) == is_small_change(change, line, card, ratios)
    }
  }

  (id, rounded) = (line.ingredient.id, weigh(line.rounded(), line.ingredient))
  by_pieces = min(pieces_moved(id, card, ratios) / card.written_for, rounded / 4)
  max(by_margin(rounded, id, ratios), by_pieces)
}

fn by_margin(rounded: Int, id: Int, ratios: [Ratio]) -> Int {
  proved require rounded > 0
  claim result >= 0 and every change: Int {
    if change >= 0 {
      (change <= result) == is_within_margin(change, rounded, id, ratios)
    }
  }

  (margin_of(id, ratios)?.units else 0) * rounded / 1_000
}

// It's multiplied by the yield that the recipe was written for, to keep it whole.
fn pieces_moved(id: Int, card: Card, ratios: [Ratio]) -> Int {
  claim result == moved_beside(id, card, ratios) and result >= 0

  card.lines.sum(line => {
    other = line.ingredient
    if other.unit is :piece and other.id != id and share_a_side(id, other.id, ratios) {
      scaled = other.grams.units * card.version.makes * weight_of_tenth
      (weigh(line.rounded(), other) * card.written_for - scaled).abs()
    } else {
      0
    }
  })
}

fn share_a_side(a: Int, b: Int, ratios: [Ratio]) -> Bool {
  ratios.any(it => (it.first.has(a) and it.first.has(b)) or (it.second.has(a) and it.second.has(b)))
}
