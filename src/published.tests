// This judges what readers are given by the printed text alone, as a cook with a calculator would.
// It shares no code with the rounding, the weights or the drift.
import ../share/amount { measure_out }
import ../share/recipe { Ratio, Recipe, Tenths, pancakes }
import ../share/version { Measure, Outcome, Version }
import ./folder { Filed }
import ./state { Report, Sheet, Trial }

type Small = Int where 0 <= it <= 2
type Nudge = Int where -20 <= it <= 20

type Event =
  | cook(Small, Measure, Outcome)
  | adjust(Small, Nudge)  // the grams of flour, milk or eggs

const yields = [3, 10, 17]

fn after(events: [Event]) -> Folder {
  var folder = Folder {
    id: "1",
    author_id: "ann",
    recipe: pancakes(),
    other_yields: [3, 17],
    trials: [],
  }

  for at, event in events {
    match event {
      :adjust(which, nudge) => {
        edit ingredient = folder.recipe.ingredients[which]
        ingredient.grams = Tenths((ingredient.grams.units / 10 + nudge).clamp(1, 900))
      }
      :cook(which, measure, outcome) => {
        sheet = Sheet(folder.recipe, Version { makes: yields[which], measure })
        report = Report { id: at.zero_pad(6), outcome, notes: "", at: Moment.epoch() }
        trial = Trial { recipe_id: "1", sheet, started: Moment.epoch(), report }
        folder.trials.push(Filed { id: "{at}", tester_id: "bo", trial })
      }
    }
  }

  folder
}

// The pancakes' ingredients have the ids 1 to 4, in order.
fn grams_of(lines: [Printed], id: Int) -> F64 {
  (text, per_unit) = (lines[id - 1].amount, F64(pancakes().ingredients[id - 1].grams_per_unit))
  if text.strip_suffix(" g") is some(number) {
    return number.replace(",", "").to_float() else panic("not a weight")
  }

  if text.to_int() is some(eggs) {
    F64(eggs) * per_unit
  } else {
    F64(measure_out(text)) / 384.0 * per_unit
  }
}

fn is_close(lines: [Printed], tested: [Printed], ratio: Ratio) -> Bool {
  (first, second) = (ratio.first[0], ratio.second[0])
  ours = grams_of(lines, first) / grams_of(lines, second)
  theirs = grams_of(tested, first) / grams_of(tested, second)
  (ours / theirs - 1.0).abs() * 100.0 <= F64(ratio.tolerance) + 1e-9
}

fn deserves_release(lines: [Printed], folder: Folder) -> Bool {
  var last_word = Map<List<Text>, (List<Printed>, Bool)>()
  for filed in folder.trials {
    printed = filed.trial.sheet.card.printed()
    last_word[printed.map(it => it.amount)] = (printed, filed.trial.report?.outcome == :worked)
  }

  if last_word.get(lines.map(it => it.amount)) is some((_, has_worked)) { return has_worked }
  last_word.values().any(((tested, has_worked)) => {
    has_worked and folder.recipe.ratios.all(ratio => is_close(lines, tested, ratio))
  })
}

test "after any edits and tests, readers get just the versions that deserve it" (
  events: List<Event>,
) {
  folder = after(events)
  given = of(folder, "Ann")?.editions.map(it => it.version) else []
  expect given == folder.versions().filter(version => {
    deserves_release(Card(folder.recipe, version).printed(), folder)
  })
}
