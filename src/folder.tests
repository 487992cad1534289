import ../share/recipe { pancakes }
import ../share/version { Outcome }
import ./state { Report, Sheet }

// Each of these tests is of the same amounts, and has its own id, its report's and its outcome.
fn is_released_after(reports: [(Str, Str, Outcome)]) -> Bool {
  sheet = Sheet(pancakes(), Version { makes: 10, measure: :grams }, [])
  trials = reports.map(((id, report_id, outcome)) => {
    report = Report { id: report_id, outcome, notes: "", at: Moment.epoch() }
    trial = Trial { recipe_id: "1", sheet, started: Moment.epoch(), report }
    Filed { id, tester_id: "bo", trial }
  })

  entry = Entry { recipe: pancakes(), other_yields: [] }
  folder = Folder { id: "1", author_id: "ann", entry, trials }
  not folder.released().is_empty()
}

test "a success only outweighs a failure that was reported before it was started" {
  expect is_released_after([("1", "2", :failed), ("3", "4", :worked)])
  expect not is_released_after([("1", "3", :failed), ("2", "4", :worked)])
  expect not is_released_after([("1", "4", :worked), ("2", "3", :failed)])
  expect not is_released_after([("1", "4", :failed), ("2", "3", :worked)])
}

test "a failure has the last word in a tie" {
  expect not is_released_after([("2", "3", :worked), ("1", "2", :failed)])
  expect not is_released_after([("1", "2", :failed), ("2", "3", :worked)])
}
