// What the server saves, and the rules that it follows. Rows are held in memory, and each change is
// synced to a log on disk before the reply is sent.
import server/members
import server/private_rows { Private }
import server/saved_state
import server/store
import ../share/recipe { Prose, Recipe, Yield }
import ../share/version { Outcome, Version }
import ./adjustment { Adjustment, card_with }
import ./card { Card }
import ./roles { Role }

// A form shows the message that follows each `where`.
pub type UserName = Text
  where not it.is_blank() and it.char_count() <= 100, "Enter a name of up to 100 characters."

// A recipe, the yields that it's offered in besides its own, and its versions' adjustments.
pub data Entry { recipe: Recipe, other_yields: List<Yield>, adjustments: List<Adjustment> = [] }

pub fn Entry.offers(self, makes: Yield) -> Bool {
  claim result == @has_yield(makes)

  makes == @recipe.makes or @other_yields.has(makes)
}

// Claims use this, so that they don't rest on the code that they check.
pub spec fn Entry.has_yield(self, makes: Yield) -> Bool {
  makes == @recipe.makes or @other_yields.has(makes)
}

// A version only keeps its adjustments if it's still offered, with the same rounded amounts.
pub fn Entry.revised(self, recipe: Recipe, other_yields: List<Yield>) -> Entry {
  bare = Entry { recipe, other_yields, adjustments: [] }
  adjustments = @adjustments.filter(it => {
    bare.offers(it.version.makes) and adjustment.rounds_alike(@recipe, recipe, it.version)
  })

  Entry { ..bare, adjustments }
}

// What a tester cooks from. It's a copy, so no later edit of the recipe can reach it.
pub data Sheet { title: Text, label: Text, card: Card, method: Text }

pub fn Sheet.new(recipe: Recipe, version: Version, adjustments: [Adjustment]) -> Sheet {
  claim result.card == card_with(recipe, version, adjustments)

  Sheet {
    title: recipe.title,
    label: version.text(recipe),
    card: card_with(recipe, version, adjustments),
    method: recipe.method,
  }
}

// A later report's id sorts after an earlier one's, even if the clock has been put back.
pub data Report { id: Text, outcome: Outcome, notes: Prose, at: Moment }

// One test of one version. It has no report while it's being cooked.
pub data Trial { recipe_id: Text, sheet: Sheet, started: Moment, report: Report? = none }

pub fn Trial.has_worked(self) -> Bool { @report?.outcome == :worked }

pub data TrialIndexes { recipe: store.Index<Text> }

pub TrialIndexes is store.Indexes<Text, Private<Trial>> {
  fn add_keys(edit self, _id: Text, row: Private<Trial>) {
    recipe_id = copy row.read_for_index(@recipe).recipe_id
    @recipe.add(recipe_id)
  }
}

pub type State {
  // By user id. Show these to others, and not email addresses.
  pub names: store.Table<Text, UserName> = store.Table(),

  // By id. A row's owner is its author.
  pub recipes: store.Table<Text, Private<Entry>> = store.Table(),

  // When each recipe that's out of use was shelved, by its id.
  pub shelved: store.Table<Text, Moment> = store.Table(),

  // By id. A row's owner is its tester.
  pub trials: store.Table<Text, Private<Trial>, store.InMemory, TrialIndexes> = store.Table(),
}

pub State is store.Tables

pub const database = saved_state.Database<State>.new()

// Users sign in with an email address that they've shown is theirs. Their session is in a cookie.
pub const store_options: saved_state.Options = saved_state.Options {
  members: members.Options {
    token_transport: :cookie,
    names: :confirmed_emails,
    // So that an admin who leaves can be removed by another. Any admin can then demote or disable
    // the rest.
    top_role: Role.admin.rank(),
  },
}

pub State is saved_state.Stored {
  keeps_members = true
  keeps_jobs = true
  staff_role = Role.author.rank()  // The lowest rank for an export that takes `Staff`.

  // This runs after every change, and nothing is saved if a rule is broken. Each `proved require`
  // also shows that no mutation breaks that rule.
  fn rules(before: State, after: State, edit tx: saved_state.Tx) {
    State { names, recipes, shelved, trials } = after
    is_author = tx.role >= Role.author.rank()

    only_own_name = names.all_changes(before.names, (member_id, _, _) => member_id == tx.user_id)
    tx.guard_rule("only an author can set someone else's name", only_own_name or is_author)

    are_sound = recipes.all_new_values(
      before.recipes,
      row => inside(row).recipe,
      recipe => recipe.problem() is none,
    )

    kept_sound = tx.keeps_rule("a recipe's ratios and ingredients fit together", are_sound)
    proved require kept_sound

    own_recipes = recipes.all_changes(before.recipes, (_, old_row, new_row) => {
      is_author and new_row is not none and are_owned_by(tx.user_id, old_row, new_row)
    })

    kept_recipes = tx.keeps_rule("only its author can change a recipe, and it stays", own_recipes)
    proved require kept_recipes

    are_current_adjustments = recipes.all_changes(before.recipes, (_, old_row, new_row) => {
      now = inside(new_row else return true)
      was = inside(old_row else return now.adjustments.is_empty())
      now.adjustments.all(it => may_have(was, now, it))
    })

    kept_adjustments = tx.keeps_rule(
      "an adjustment was set against its version's rounded amounts as they are",
      are_current_adjustments,
    )
    proved require kept_adjustments

    may_shelve = shelved.all_changes(before.shelved, (id, _, _) => {
      tx.role >= Role.admin.rank() or (is_author and recipes.get(id)?.owner == tx.user_id)
    })

    kept_shelves = tx.keeps_rule("only its author or an admin can shelve a recipe", may_shelve)
    proved require kept_shelves

    own_trials = trials.all_changes(before.trials, (_, old_row, new_row) => {
      tx.role >= Role.tester.rank() and are_owned_by(tx.user_id, old_row, new_row)
    })

    kept_testers = tx.keeps_rule("only its tester can change a test", own_trials)
    proved require kept_testers

    are_current = trials.all_changes(before.trials, (_, old_row, new_row) => {
      old_row is not none or after.is_current(inside(new_row else return true))
    })

    kept_starts = tx.keeps_rule("a test starts with the recipe's amounts as they are", are_current)
    proved require kept_starts

    are_open = trials.all_changes(before.trials, (_, old_row, new_row) => {
      old_row is not none or after.may_start(inside(new_row else return true))
    })

    kept_open =
      tx.keeps_rule("a test starts with no report, on a version that's on offer", are_open)
    proved require kept_open

    are_fixed = trials.all_changes(before.trials, (_, old_row, new_row) => {
      was = inside(old_row else return true)
      now = inside(new_row else return was.report is none)
      now.recipe_id == was.recipe_id and now.sheet == was.sheet
    })

    kept_sheets =
      tx.keeps_rule("a test's amounts never change, and a reported one stays", are_fixed)
    proved require kept_sheets

    // A new outcome under an old id would be out of its place in the order of reports.
    are_final = trials.all_changes(before.trials, (_, old_row, new_row) => {
      was = inside(old_row else return true).report
      now = inside(new_row else return true).report
      was is none or now is none or now == was
    })

    kept_reports = tx.keeps_rule("a report can be taken back, but not rewritten", are_final)
    proved require kept_reports
  }
}

// Whether an entry may have this adjustment after a change.
fn may_have(was: Entry, now: Entry, it: Adjustment) -> Bool {
  makes = it.version.makes
  if was.adjustments.has(it) {
    is_withdrawn = was.offers(makes) and not now.offers(makes)
    not is_withdrawn
      and (was.recipe == now.recipe or adjustment.rounds_alike(was.recipe, now.recipe, it.version))
  } else {
    now.offers(makes)
      and was.recipe == now.recipe
      and Card(now.recipe, it.version).lines.any(line => it.is_for(line))
  }
}

fn State.is_current(self, trial: Trial) -> Bool {
  row = @recipes.get(trial.recipe_id) else return false
  trial.sheet == Sheet(inside(row).recipe, trial.sheet.card.version, inside(row).adjustments)
}

fn State.may_start(self, trial: Trial) -> Bool {
  row = @recipes.get(trial.recipe_id) else return false
  is_offered = inside(row).offers(trial.sheet.card.version.makes)
  trial.report is none and is_offered and not @shelved.has(trial.recipe_id)
}

// Whether a row is this person's both before and after a change, wherever it exists.
fn are_owned_by<T>(user_id: Str, old_row: Private<T>?, new_row: Private<T>?) -> Bool {
  (old_row is none or old_row?.owner == user_id) and (new_row is none or new_row?.owner == user_id)
}

// main.stet lists the few functions that may reach this.
pub fn inside<T>(row: Private<T>) -> read T {
  from row

  row.read(private_rows.read_as(row.owner)) else panic("that reader is its owner's")
}
