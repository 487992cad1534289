import ../share/recipe { Yield, pancakes }
import ./folder { Filed }
import ./model { History, Model, Nudge, Pick }
import ./published { folder_of }
import ./samples
import ./state { Entry, Report, Sheet, Trial }

fn untested(recipe: Recipe, other_yields: List<Yield>) -> Folder {
  Folder { id: "1", author_id: "ann", entry: Entry { recipe, other_yields }, trials: [] }
}

test "the most useful test comes first" {
  steps = for_recipe(untested(pancakes(), [5, 20]))
  expect steps.map(it => (it.card.version.text(pancakes()), it.releases))
    == [("10 pancakes in grams", 4), ("5 pancakes in grams", 2)]
}

test "following the plan releases just what it promises, and in the end everything" (
  a: Yield,
  b: u8,
) {
  small = Int(b) % 30 + 1
  var folder = untested(samples.all()[each(0..3)], if a == small { [a] } else { [a, small] })
  var promised = 0
  for at, step in for_recipe(copy folder) {
    report = Report { id: at.zero_pad(3), outcome: :worked, notes: "", at: Moment.epoch() }
    sheet = Sheet(folder.entry.recipe, step.card.version, [])
    trial = Trial { recipe_id: "1", sheet, started: Moment.epoch(), report }
    folder.trials.push(Filed { id: "{at}", tester_id: "bo", trial })
    promised += step.releases
    expect folder.released().size == promised
  }

  expect promised == folder.versions().size
}

test "that's still so after any edits and failures" (events: History, failed: Pick, nudge: Nudge) {
  var model = Model {}
  model.apply(:cook(1, :grams, :worked))
  model.apply(:cook(failed, :grams, :failed))
  model.apply(:revise(:adjust(0, nudge)))
  for event in events { model.apply(event) }

  var promised = model.editions().size
  for step in for_recipe(folder_of(model)) {
    _ = model.cook(step.card.version, :worked)
    promised += step.releases
    expect model.editions().size == promised
  }

  expect folder_of(model).judged().all(it => it.verdict.status() is not :needs_test)
}

test "a version that's held back counts for a test of the other measure that has its amounts" {
  var model = Model {}
  for which in [0, 1, 3, 4] { model.apply(:revise(:switch_unit(which))) }
  model.apply(:cook(1, :cups, :failed))
  model.apply(:revise(:adjust(1, 20)))
  model.apply(:revise(:adjust(1, 20)))
  folder = folder_of(model)
  expect folder.judged()[3].verdict is :held_back(_)

  // It's all in pieces, so 10 in grams and 10 in cups read the same.
  expect for_recipe(folder).count(step => step.card.version.makes == 10) == 1
}
