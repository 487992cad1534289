import ../share/recipe { pancakes }
import ../share/version { Outcome }
import ./state { Report, Sheet }

// Each of these tests is of the same amounts, and has a report's id and its outcome.
fn is_released_after(reports: [(Str, Outcome)]) -> Bool {
  sheet = Sheet(pancakes(), Version { makes: 10, measure: :grams })
  trials = reports.map(((id, outcome)) => {
    report = Report { id, outcome, notes: "", at: Moment.epoch() }
    trial = Trial { recipe_id: "1", sheet, started: Moment.epoch(), report }
    Filed { id, tester_id: "bo", trial }
  })

  folder = Folder { id: "1", author_id: "ann", recipe: pancakes(), other_yields: [], trials }
  not folder.released().is_empty()
}

test "the last word goes to the latest report, and not to the latest start" {
  expect is_released_after([("2", :worked), ("1", :failed)])
  expect not is_released_after([("2", :failed), ("1", :worked)])
}

test "a failure has the last word in a tie" {
  expect not is_released_after([("1", :worked), ("1", :failed)])
  expect not is_released_after([("1", :failed), ("1", :worked)])
}
