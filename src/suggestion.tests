import ../share/recipe { Yield, pancakes }
import ../share/version { Measure }
import ./card { adjusted, card_of }
import ./finding { failed, worked }
import ./model { History, Model }
import ./published { folder_of }
import ./samples

fn suggest(card: Card, ratios: [Ratio], findings: [Finding]) -> Judged? {
  best(Judged { card, verdict: verdict.judge(card, ratios, findings) }, ratios, findings)
}

// In the tightest ratio, from the success that releases the card.
fn room(card: Card, ratios: [Ratio], findings: [Finding]) -> Int? {
  match verdict.judge(card, ratios, findings) {
    :worked(_) => -cover.excess(card, card, ratios)
    :covered(at) => -cover.excess(card, findings[at].card, ratios)
    else => none
  }
}

// Tries every small adjustment of every line.
fn most_room(card: Card, ratios: [Ratio], findings: [Finding]) -> Int? {
  var rooms = List<Int>()
  for at, line in card.lines {
    for step in [1, -1] {
      var count = line.amount.count() + step
      while count >= 1 {
        if rounding.can_give(line.amount.with_count(count)) {
          tried = adjusted(card, at, count)
          if leeway.first_large(tried, ratios) is not none { break }
          if room(tried, ratios, findings) is some(left) { rooms.push(left) }
        }

        count += step
      }
    }
  }

  rooms.max()
}

fn check_is_best(card: Card, ratios: [Ratio], findings: [Finding]) {
  is_waiting = verdict.judge(card, ratios, findings).status() is :needs_test
  wanted = if is_waiting and not card.is_adjusted() {
    most_room(card, ratios, findings)
  } else {
    none
  }

  offered = suggest(card, ratios, findings)
  expect (offered is none) == (wanted is none)
  if offered is some(it) {
    expect room(it.card, ratios, findings) == wanted and leeway.first_large(it.card, ratios) is none
    expect it.card.lines.count(line => not card.lines.has(line)) == 1
  }
}

test "after one test of the muffins, suggestions release 16 of the 26 versions that need a test" {
  recipe = samples.all()[0]
  findings = [worked(card_of(12, :grams, recipe))]
  var waiting = 0, released = 0
  for makes in 1..=36 {
    for measure in Measure.all {
      card = card_of(makes, measure, recipe)
      check_is_best(card, recipe.ratios, findings)
      if room(card, recipe.ratios, findings) is none { waiting += 1 }
      if suggest(card, recipe.ratios, findings) is not none { released += 1 }
    }
  }

  expect (waiting, released) == (26, 16)
}

type Batch = Yield where it <= 20

test "it's as good as trying every amount, whichever versions of a sample were tested" (
  first: (Batch, Measure),
  second: (Batch, Measure),
  wanted: (Batch, Measure),
) {
  for recipe in samples.all() {
    findings = [first, second].map(((makes, measure)) => worked(card_of(makes, measure, recipe)))
    check_is_best(card_of(wanted.0, wanted.1, recipe), recipe.ratios, findings)
  }
}

test "that's still so after any edits, adjustments and failures" (events: History) {
  set_time_limit(2m)
  var model = Model {}
  model.apply(:revise(:mark(0, 2, :second)))  // The eggs join the milk.
  model.apply(:revise(:tolerate(1, 4)))
  model.apply(:cook(1, :grams, :worked))
  for event in events { model.apply(event) }

  folder = folder_of(model)
  for it in folder.judged() {
    check_is_best(it.card, model.recipe.ratios, folder.findings())
  }
}

fn nine_with(buttermilk: Int) -> Card {
  adjusted(card_of(9, :grams, samples.all()[0]), 4, buttermilk * 10)
}

// These follow a success with 12 muffins.
fn buttermilk_after(later: List<Finding>) -> Text? {
  recipe = samples.all()[0]
  findings = [worked(card_of(12, :grams, recipe))] + later
  (try suggest(card_of(9, :grams, recipe), recipe.ratios, findings)).card.lines[4].amount.text()
}

test "a version that's held back is only offered small adjustments that have worked" {
  failure = failed(nine_with(160), 5, 6)
  expect buttermilk_after([failure]) is none
  expect buttermilk_after([worked(nine_with(155), 3, 4), failure]) == "155 g"
  expect buttermilk_after([worked(nine_with(140), 3, 4), failure]) is none
}

test "amounts that have failed are passed over for the next best" {
  failure = failed(nine_with(148), 3, 4)
  lifts_the_hold = worked(adjusted(nine_with(198), 1, 1_260), 5, 6)
  expect buttermilk_after([failure, lifts_the_hold]) == "149 g"
}

test "it finds the best of millions of amounts" {
  var recipe = pancakes()
  recipe.makes = 1
  for edit it in recipe.ingredients { it.grams = 20_000 }
  recipe.ratios = [Ratio { id: 1, first: [1], second: [2], tolerance: 50 }]
  tested = adjusted(adjusted(card_of(1, :grams, recipe), 0, 150_000), 1, 240_000)

  // The test had 1.6 times as much milk as flour, and 60% more milk would be a large adjustment.
  found = suggest(card_of(500, :grams, recipe), recipe.ratios, [worked(tested)])
  expect found?.card.lines[0].amount.text() == "6,250,000 g"
}

test "a pinned success is passed over for one that would cover the version" {
  var recipe = copy samples.all()[0]
  pinned = worked(card_of(12, :grams, recipe))
  recipe.ingredients[0].grams = 320
  findings = [pinned, failed(card_of(12, :grams, recipe), 3, 4)]
  card = card_of(9, :grams, recipe)
  expect suggest(card, recipe.ratios, findings[..1]) is not none
  expect suggest(card, recipe.ratios, findings) is none

  // Its sugar leaves less room than the pinned one's does.
  retest = worked(adjusted(card_of(24, :grams, recipe), 1, 3_300), 5, 6)
  expect suggest(card, recipe.ratios, findings + [retest])?.verdict == some(:covered(2))
  check_is_best(card, recipe.ratios, findings + [retest])
}
