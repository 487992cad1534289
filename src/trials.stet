// What a tester does. Starting a test puts the amounts on a sheet of its own, and the tester cooks
// from that. So the report is about those amounts, whatever happens to the recipe meanwhile.
import calls { Seen }
import server/backend { Tx, User }
import server/private_rows { Private }
import ../share/recipe { Prose }
import ../share/version { Outcome }
import ./access
import ./adjustment { card_with }
import ./card { Card }
import ./finding
import ./roles { Role }
import ./state { Report, Sheet, State, Trial, inside }

// Returns the test's id. If the tester is already cooking from the same sheet, it's that test's,
// unless its amounts or its version have failed since it began.
export mutation start(
  user: User,
  edit db: State,
  edit tx: Tx,
  recipe_id: Text,
  seen: Seen<Card>,
) -> Text {
  claim succeeds == (user.role >= Role.tester.rank() and is_on_offer(old db, recipe_id, seen.value))

  // The test is the caller's own, and has the amounts that they saw.
  claim if succeeds {
    db.trials.row(result) is some(row)
      and row.owner == user.id
      and inside(row).recipe_id == recipe_id
      and inside(row).sheet.card == seen.value
      and inside(row).report is none
  }

  claim if succeeds { db.trials.differs_only_at(old db.trials, result) }

  folder = access.folder(db, user, recipe_id)
  if folder.is_shelved { fail calls.invalid("This recipe has been shelved.") }
  version = seen.value.version
  if not folder.entry.offers(version.makes) {
    fail calls.invalid("The author no longer offers that yield.")
  }

  sheet = Sheet(folder.entry.recipe, version, folder.entry.adjustments)
  seen.check_unchanged(
    sheet.card,
    message: "The author has just changed these amounts. Check them, and then start again.",
  )

  findings = folder.findings()
  already = folder.trials.first_where(it => {
    it.tester_id == user.id
      and it.trial.report is none
      and it.trial.sheet == sheet
      and not finding.is_too_early(sheet.card, it.id, findings)
  })

  if already is some(cooking) { return cooking.id }
  id = tx.new_id()
  db.trials.insert(id, Private(user.id, Trial { recipe_id, sheet, started: tx.now }))
  id
}

export mutation report(
  user: User,
  edit db: State,
  edit tx: Tx,
  id: Text,
  outcome: Outcome,
  notes: Prose,
) {
  claim succeeds == (is_own(old db, user, id) and report_on(old db, id) is none)
  claim if succeeds {
    report_on(db, id) is some(saved) and saved.outcome == outcome and saved.notes == notes
  }

  claim db.trials.differs_only_at(old db.trials, id)

  var trial = access.own_trial(db, user, id)
  if trial.report is not none {
    fail calls.invalid("You've already reported on this test. Take that back to change it.")
  }

  trial.report = Report { id: tx.new_id(), outcome, notes, at: tx.now }
  db.trials.put(id, Private(user.id, trial))
}

// For a report that was a mistake. The test goes back to being cooked.
export mutation take_back(user: User, edit db: State, id: Text, report_id: Seen<Text>) {
  // It's only the report that the tester was looking at that goes.
  spec is_the_one_seen =
    report_on(old db, id) is none or report_on(old db, id)?.id == report_id.value
  claim succeeds == (is_own(old db, user, id) and is_the_one_seen)
  claim if succeeds { is_own(db, user, id) and report_on(db, id) is none }
  claim db.trials.differs_only_at(old db.trials, id)

  var trial = access.own_trial(db, user, id)
  report_id.check_unchanged(trial.report?.id else return)
  trial.report = none
  db.trials.put(id, Private(user.id, trial))
}

export mutation give_up(user: User, edit db: State, id: Text) {
  claim succeeds == (is_own(old db, user, id) and report_on(old db, id) is none)
  claim if succeeds { db.trials.row(id) is none }
  claim db.trials.differs_only_at(old db.trials, id)

  if access.own_trial(db, user, id).report is not none {
    fail calls.invalid("You've reported on this test, so it stays on record.")
  }

  db.trials.remove(id)
}

spec fn is_on_offer(db: State, recipe_id: Text, card: Card) -> Bool {
  row = db.recipes.row(recipe_id) else return false
  entry = inside(row)
  has_yield = card.version.makes == entry.recipe.makes or entry.other_yields.has(card.version.makes)
  has_yield
    and db.shelved.row(recipe_id) is none
    and card == card_with(entry.recipe, card.version, entry.adjustments)
}

spec fn is_own(db: State, user: User, id: Text) -> Bool {
  user.role >= Role.tester.rank() and db.trials.row(id)?.owner == user.id
}

spec fn report_on(db: State, id: Text) -> Report? { inside(try db.trials.row(id)).report }
