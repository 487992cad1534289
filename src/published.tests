import ../share/version { Measure }
import ./folder { Filed }
import ./model { Event, History, Model, other_yields }
import ./state { Entry, Report, Sheet, Trial }

// The tests are in the order that they were started, as they are when they're loaded.
pub fn folder_of(model: Model) -> Folder {
  var trials = List<Filed>()
  for cooked in model.tests {
    sheet = Sheet(cooked.recipe, cooked.version, cooked.adjustments)
    trial = Trial { recipe_id: "1", sheet, started: Moment.epoch() }
    trials.push(Filed { id: cooked.started.zero_pad(6), tester_id: "bo", trial })
  }

  for told in model.reports {
    trials[told.test].trial.report = Report {
      id: told.sent.zero_pad(6),
      outcome: told.outcome,
      notes: "",
      at: Moment.epoch(),
    }
  }

  entry = Entry { recipe: model.recipe, other_yields, adjustments: model.adjustments }
  Folder { id: "1", author_id: "ann", entry, trials }
}

// Most histories begin with a success, so that there's something to lose.
test "after any edits and tests, readers get just the versions that deserve it" (
  first_success: Measure?,
  events: History,
) {
  var model = Model {}
  if first_success is some(measure) { model.apply(:cook(1, measure, :worked)) }
  for event in events {
    model.apply(event)
    expect (of(folder_of(model), "Ann")?.editions else []) == model.editions()
  }
}

test "that's still so at the end of a long history" (events: List<Event>) {
  var model = Model {}
  for event in events { model.apply(event) }
  expect (of(folder_of(model), "Ann")?.editions else []) == model.editions()
}
