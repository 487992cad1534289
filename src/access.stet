// Who may see and do what. Queries and mutations get their rows from these functions, and don't
// test the user themselves.
import calls
import server/backend { User }
import ../share/version { Version }
import ./account
import ./folder { Filed, Folder }
import ./published { Published }
import ./roles { Role }
import ./state { State, Trial, inside }

pub fn is_author(user: User) -> Bool { user.role >= Role.author.rank() }

pub fn check_is_author(user: User) {
  if not is_author(user) { fail calls.forbidden("Only authors can write recipes.") }
}

fn check_at_desk(user: User) {
  if user.role < Role.tester.rank() {
    fail calls.forbidden("The testing desk is for testers and authors.")
  }
}

// ## Recipes

// Testers and authors see each other's work, and readers see none of it.
pub fn folder(db: State, user: User, id: Str) -> Folder {
  claim succeeds == (user.role >= Role.tester.rank() and db.recipes.row(id) is not none)
  claim if succeeds { result.id == id and is_on_file(result, db) }

  check_at_desk(user)
  load(db, id) else fail calls.not_found("There's no such recipe.")
}

pub fn folders(db: State, user: User) -> List<Folder> {
  check_at_desk(user)
  db.recipes.all().keys().map(id => folder(db, user, id))
}

pub fn may_edit(user: User, found: Folder) -> Bool {
  is_author(user) and found.author_id == user.id
}

pub fn own_folder(db: State, user: User, id: Str) -> Folder {
  found = folder(db, user, id)
  if not may_edit(user, found) { fail calls.forbidden("Only its author can change a recipe.") }
  found
}

// An admin may too, so that a recipe can be withdrawn after its author has left.
pub fn may_shelve(user: User, found: Folder) -> Bool {
  may_edit(user, found) or user.role >= Role.admin.rank()
}

pub fn check_may_shelve(db: State, user: User, id: Str) {
  if not may_shelve(user, folder(db, user, id)) {
    fail calls.forbidden("Only its author or an admin can shelve a recipe.")
  }
}

// This is a reader's only way into a recipe.
pub fn for_readers(db: State, id: Str) -> Published? {
  claim if result is some(found) { found.id == id and is_for_readers(db, found) }
  claim if result is none { has_nothing_released(db, id) }

  found = try load(db, id)
  published.of(found, account.name_of(db, found.author_id))
}

pub spec fn is_for_readers(db: State, found: Published) -> Bool {
  opaque
  any saved: Folder {
    is_on_file(saved, db) and found.is_true_to(saved, db.names.row(saved.author_id) else "")
  }
}

pub spec fn has_nothing_released(db: State, id: Str) -> Bool {
  db.recipes.row(id) is none or any saved: Folder {
    saved.id == id
      and is_on_file(saved, db)
      and every version: Version { not saved.has_earned_release(version) }
  }
}

// The folder has the saved recipe, all of its tests and no other recipe's.
pub spec fn is_on_file(found: Folder, db: State) -> Bool {
  row = db.recipes.row(found.id) else return false
  has_its_entry = found.author_id == row.owner
    and found.entry == inside(row)
    and found.is_shelved == (db.shelved.row(found.id) is not none)

  are_its_own = every filed in found.trials { is_test_of(filed, found.id, db) }
  none_is_missed = every key: Text {
    if db.trials.row(key) is some(stored) and inside(stored).recipe_id == found.id {
      any filed in found.trials { filed.id == key }
    }
  }

  has_its_entry and are_its_own and none_is_missed
}

spec fn is_test_of(filed: Filed, recipe_id: Str, db: State) -> Bool {
  stored = db.trials.row(filed.id) else return false
  filed.tester_id == stored.owner
    and filed.trial == inside(stored)
    and filed.trial.recipe_id == recipe_id
}

fn load(db: State, id: Str) -> Folder? {
  claim (result is none) == (db.recipes.row(id) is none)
  claim if result is some(found) { found.id == id and is_on_file(found, db) }

  row = try db.recipes.get(id)
  var trials = List<Filed>()
  for found in db.trials.all_with_key(it => it.recipe, id) {
    invariant every filed in trials { is_test_of(filed, id, db) }
    invariant every key: Text {
      if _rest.rows_left().get(key) is some(stored) {
        db.trials.row(key) == stored and inside(stored).recipe_id == id
      } else if db.trials.row(key) is some(stored) and inside(stored).recipe_id == id {
        any filed in trials { filed.id == key }
      }
    }

    stored = found.value()
    trials.push(Filed { id: found.key(), tester_id: stored.owner, trial: inside(stored) })
  }

  Folder { id, author_id: row.owner, entry: inside(row), is_shelved: db.shelved.has(id), trials }
}

// ## Tests

pub fn trial(db: State, user: User, id: Str) -> Filed {
  claim if succeeds { user.role >= Role.tester.rank() }

  check_at_desk(user)
  row = db.trials.get(id) else fail calls.not_found("That test has been given up.")
  Filed { id, tester_id: row.owner, trial: inside(row) }
}

pub fn is_own_trial(user: User, filed: Filed) -> Bool { filed.tester_id == user.id }

pub fn own_trial(db: State, user: User, id: Str) -> Trial {
  filed = trial(db, user, id)
  if not is_own_trial(user, filed) { fail calls.forbidden("Only its tester can change a test.") }
  filed.trial
}
