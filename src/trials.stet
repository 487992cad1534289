// What a tester does. Starting a test puts the amounts on a sheet of its own, and the tester cooks
// from that. So the report is about those amounts, whatever happens to the recipe meanwhile.
import calls { Seen }
import server/backend { Tx, User }
import server/private_rows { Private }
import ../share/recipe { Prose }
import ../share/version { Outcome }
import ./access
import ./card { Card }
import ./state { Report, Sheet, State, Trial }

// Returns the test's id. If the tester is already cooking from the same sheet, it's that test's.
export mutation start(
  user: User,
  edit db: State,
  edit tx: Tx,
  recipe_id: Text,
  seen: Seen<Card>,
) -> Text {
  folder = access.folder(db, user, recipe_id)
  if folder.is_shelved { fail calls.invalid("This recipe has been shelved.") }
  version = seen.value.version
  if not folder.yields().has(version.makes) {
    fail calls.invalid("The author no longer offers that yield.")
  }

  sheet = Sheet(folder.recipe, version)
  seen.check_unchanged(
    sheet.card,
    message: "The author has just changed these amounts. Check them, and then start again.",
  )

  already = folder.trials.first_where(it => {
    it.tester_id == user.id and it.trial.report is none and it.trial.sheet == sheet
  })

  if already is some(cooking) { return cooking.id }
  id = tx.new_id()
  db.trials.insert(id, Private(user.id, Trial { recipe_id, sheet, started: tx.now }))
  id
}

export mutation report(
  user: User,
  edit db: State,
  edit tx: Tx,
  id: Text,
  outcome: Outcome,
  notes: Prose,
) {
  var trial = access.own_trial(db, user, id)
  if trial.report is not none {
    fail calls.invalid("You've already reported on this test. Take that back to change it.")
  }

  trial.report = Report { id: tx.new_id(), outcome, notes, at: tx.now }
  db.trials.put(id, Private(user.id, trial))
}

// For a report that was a mistake. The test goes back to being cooked.
export mutation take_back(user: User, edit db: State, id: Text, report_id: Seen<Text>) {
  var trial = access.own_trial(db, user, id)
  report_id.check_unchanged(trial.report?.id else return)
  trial.report = none
  db.trials.put(id, Private(user.id, trial))
}

export mutation give_up(user: User, edit db: State, id: Text) {
  if access.own_trial(db, user, id).report is not none {
    fail calls.invalid("You've reported on this test, so it stays on record.")
  }

  db.trials.remove(id)
}
