// The record of tests, as testers and authors read it.
import fields
import server/backend { User }
import ../share/printed { Printed }
import ../share/recipe { Ratio }
import ../share/version { Outcome }
import ./access
import ./account
import ./card { Card }
import ./carryover
import ./cover { Comparison }
import ./finding { Finding }
import ./folder { Filed, Folder }
import ./leeway
import ./matching
import ./state { State, inside }

// `outcome` is none while it's being cooked, and `at` is then when that began. `caveat` says what
// limits what the test counts for.
pub data Logged {
  key id: Text,
  title: Text,
  label: Text,
  tester: Text,
  is_by_author: Bool,
  outcome: Outcome?,
  notes: Text,
  at: Moment,
  caveat: Text?,
}

pub Logged is fields.Fields

pub data TestSheet {
  logged: Logged,
  recipe_id: Text,
  lines: List<Printed>,
  method: Text,
  report_id: Text?,
  is_own: Bool,
}

export query of_recipe(user: User, db: State, id: Text) -> List<Logged> {
  folder = access.folder(db, user, id)
  describe(db, folder, folder.trials)
}

export query sheet(user: User, db: State, id: Text) -> TestSheet {
  // A tester cooks from the amounts that were saved with the test, and never from the recipe's.
  claim if succeeds {
    db.trials.row(id) is some(row) and result.lines == inside(row).sheet.card.printed()
  }

  filed = access.trial(db, user, id)
  trial = filed.trial
  TestSheet {
    logged: describe(db, access.folder(db, user, trial.recipe_id), [filed])[0],
    recipe_id: trial.recipe_id,
    lines: trial.sheet.card.printed(),
    method: trial.sheet.method,
    report_id: trial.report?.id,
    is_own: access.is_own_trial(user, filed),
  }
}

// Describes some of a recipe's tests.
pub fn describe(db: State, folder: Folder, tests: [Filed]) -> List<Logged> {
  (overturned, findings) = (folder.overturned(), folder.findings())
  tests.map(filed => Logged {
    id: filed.id,
    title: filed.trial.sheet.title,
    label: filed.trial.sheet.label,
    tester: account.name_of(db, filed.tester_id),
    is_by_author: filed.tester_id == folder.author_id,
    outcome: filed.trial.report?.outcome,
    notes: filed.trial.report?.notes else "",
    at: filed.trial.report?.at else filed.trial.started,
    caveat: caveat(folder, filed, findings, is_overturned: overturned.has(filed.id)),
  })
}

fn caveat(folder: Folder, filed: Filed, findings: [Finding], is_overturned: Bool) -> Text? {
  if is_overturned {
    return "These amounts were reported to have failed after this test was started. So it releases nothing, and can't undo that failure. A new test can."
  }

  tested = filed.trial.sheet.card
  since = changes_since(filed, folder, findings)
  if filed.trial.report?.outcome == :failed { return since }
  name = leeway.first_large(tested, folder.entry.recipe.ratios) else return since
  large = "The adjustment to {name} is a large one, so a success counts only for these very amounts. It covers nothing else, and lifts no hold after a failure."
  if since is some(more) { "{large} {more}" } else { large }
}

fn changes_since(filed: Filed, folder: Folder, findings: [Finding]) -> Text? {
  tested = filed.trial.sheet.card
  current = folder.card(tested.version)
  if obstacle(tested, current, folder.entry.recipe.ratios) is some(why) {
    return "{why} So this test can't cover any other amounts."
  }

  ratios = folder.entry.recipe.ratios
  comparison = Comparison { tested, started: filed.id, card: current, ratios, findings }
  if filed.trial.report?.outcome != :failed and comparison.first_obstacle([:pinned]) is not none {
    return "Other grams per serving have failed since this test was started. So it covers no other amounts until the recipe has its grams per serving again."
  }

  if matching.has_same_amounts_by_name(tested, current) { return none }
  "The author has changed the amounts since. This test counts for the ones on its sheet."
}

fn obstacle(tested: Card, current: Card, ratios: [Ratio]) -> Text? {
  if carryover.change_since(tested, current) is some(change) { return change.text() }
  carryover.move_since(tested, current, ratios).map(move => move.text())
}
