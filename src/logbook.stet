// The record of tests, as testers and authors read it.
import fields
import server/backend { User }
import ../share/printed { Printed }
import ../share/version { Outcome }
import ./access
import ./account
import ./explanation
import ./folder { Filed, Folder }
import ./state { State, inside }

// `outcome` is none while it's being cooked, and `at` is then when that began. `caveat` says what
// limits what the test counts for.
pub data Logged {
  key id: Text,
  title: Text,
  label: Text,
  tester: Text,
  is_by_author: Bool,
  outcome: Outcome?,
  notes: Text,
  at: Moment,
  caveat: Text?,
}

pub Logged is fields.Fields

pub data TestSheet {
  logged: Logged,
  recipe_id: Text,
  lines: List<Printed>,
  method: Text,
  report_id: Text?,
  is_own: Bool,
}

export query of_recipe(user: User, db: State, id: Text) -> List<Logged> {
  folder = access.folder(db, user, id)
  describe(db, folder, folder.trials)
}

export query sheet(user: User, db: State, id: Text) -> TestSheet {
  // A tester cooks from the amounts that were saved with the test, and never from the recipe's.
  claim if succeeds {
    db.trials.row(id) is some(row) and result.lines == inside(row).sheet.card.printed()
  }

  filed = access.trial(db, user, id)
  trial = filed.trial
  TestSheet {
    logged: describe(db, access.folder(db, user, trial.recipe_id), [filed])[0],
    recipe_id: trial.recipe_id,
    lines: trial.sheet.card.printed(),
    method: trial.sheet.method,
    report_id: trial.report?.id,
    is_own: access.is_own_trial(user, filed),
  }
}

// Describes some of a recipe's tests.
pub fn describe(db: State, folder: Folder, tests: [Filed]) -> List<Logged> {
  findings = folder.findings()
  tests.map(filed => Logged {
    id: filed.id,
    title: filed.trial.sheet.title,
    label: filed.trial.sheet.label,
    tester: account.name_of(db, filed.tester_id),
    is_by_author: filed.tester_id == folder.author_id,
    outcome: filed.trial.report?.outcome,
    notes: filed.trial.report?.notes else "",
    at: filed.trial.report?.at else filed.trial.started,
    caveat: explanation.caveat(folder, filed, findings),
  })
}
