// The two ways to find one card's ingredient on another.
//
// *By name* is how a cook reads a card. It's used for what a report says about the amounts that
// were cooked, so removing an ingredient and typing it in again can't shake off a failure.
//
// *By row* needs the same row of the editor as well as the same name. It's used for whatever has to
// follow an ingredient through an edit, since ratios and adjustments refer to rows by their ids. A
// row that has been given another name is another ingredient.
import unicode
import ../share/line { Line }
import ../share/recipe { is_same_name, names_match }
import ./card { Card }

// ## By name

pub fn line_by_name(wanted: Line, card: Card) -> read Line? {
  from card

  card.lines.first_where(line => match_by_name(line, wanted))
}

// Whether a cook would read the same thing on both cards, in whatever order.
pub fn has_same_amounts_by_name(a: Card, b: Card) -> Bool {
  claim result == reads_the_same(a, b)

  is_all_on(a, b, match_by_name) and is_all_on(b, a, match_by_name)
}

// Whether anything that's on both cards was written with other grams per serving.
pub fn has_other_grams_per_serving(a: Card, b: Card) -> Bool {
  claim result == differs_per_serving(a, b)

  // A name's key is slow to find, and each success may be compared with each failure.
  keyed = b.lines.map(it => (unicode.name_key(it.ingredient.name), it.ingredient.grams))
  a.lines.any(ours => {
    key = unicode.name_key(ours.ingredient.name)
    keyed.any(it => {
      it.0 == key and ours.ingredient.grams.units * b.written_for != it.1.units * a.written_for
    })
  })
}

fn match_by_name(a: Line, b: Line) -> Bool { is_same_name(a.ingredient.name, b.ingredient.name) }

// ## By row

pub fn line_by_row(wanted: Line, card: Card) -> read Line? {
  from card

  claim result == card.lines.first_where(line => is_same_row(line, wanted))

  card.lines.first_where(line => match_by_row(line, wanted))
}

pub fn has_same_amounts_by_row(a: Card, b: Card) -> Bool {
  is_all_on(a, b, match_by_row) and is_all_on(b, a, match_by_row)
}

fn match_by_row(a: Line, b: Line) -> Bool {
  a.ingredient.id == b.ingredient.id and match_by_name(a, b)
}

// ## Either way

fn is_all_on(card: Card, other: Card, matches: fn(Line, Line) -> Bool) -> Bool {
  card.lines.all(line => other.lines.any(it => it.amount == line.amount and matches(it, line)))
}

// ## What the claims say

// Whatever one card calls for, the other calls for the same amount of it.
pub spec fn reads_the_same(a: Card, b: Card) -> Bool {
  opaque
  (every line in a.lines { calls_for(b, line) }) and (every line in b.lines { calls_for(a, line) })
}

pub spec fn calls_for(card: Card, wanted: Line) -> Bool {
  any line in card.lines {
    line.amount == wanted.amount and names_match(line.ingredient.name, wanted.ingredient.name)
  }
}

// So "the same amounts" sorts cards into groups, and a failure applies to its whole group.
pub proof fn reading_the_same_is_an_equivalence(a: Card, b: Card, c: Card) {
  about reads_the_same(a, b), reads_the_same(b, c)
  claim reads_the_same(a, a) and reads_the_same(a, b) == reads_the_same(b, a)
  claim if reads_the_same(a, b) and reads_the_same(b, c) { reads_the_same(a, c) }
}

// Something that has the same name on both cards was written with other grams per serving.
pub spec fn differs_per_serving(a: Card, b: Card) -> Bool {
  opaque
  any ours in a.lines {
    any theirs in b.lines {
      names_match(ours.ingredient.name, theirs.ingredient.name)
        and ours.ingredient.grams.units * b.written_for
          != theirs.ingredient.grams.units * a.written_for
    }
  }
}

pub spec fn is_same_row(was: Line, now: Line) -> Bool {
  was.ingredient.id == now.ingredient.id and names_match(was.ingredient.name, now.ingredient.name)
}
