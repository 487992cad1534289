import ../share/recipe { Yield, pancakes }
import ./folder { Filed }
import ./samples
import ./state { Report, Sheet, Trial }

fn untested(recipe: Recipe, other_yields: List<Yield>) -> Folder {
  Folder { id: "1", author_id: "ann", recipe, other_yields, trials: [] }
}

test "the most useful test comes first" {
  steps = for_recipe(untested(pancakes(), [5, 20]))
  expect steps.map(it => (it.card.version.text(pancakes()), it.releases))
    == [("10 pancakes in grams", 4), ("5 pancakes in grams", 2)]
}

test "following the plan releases just what it promises, and in the end everything" (
  a: Yield,
  b: u8,
) {
  small = Int(b) % 30 + 1
  var folder = untested(samples.all()[each(0..3)], if a == small { [a] } else { [a, small] })
  var promised = 0
  for at, step in for_recipe(copy folder) {
    report = Report { id: at.zero_pad(3), outcome: :worked, notes: "", at: Moment.epoch() }
    sheet = Sheet(folder.recipe, step.card.version)
    trial = Trial { recipe_id: "1", sheet, started: Moment.epoch(), report }
    folder.trials.push(Filed { id: "{at}", tester_id: "bo", trial })
    promised += step.releases
    expect folder.released().size == promised
  }

  expect promised == folder.versions().size
}
