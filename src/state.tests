// These tests break each rule in `State.rules` on purpose. The mutations never do, so nothing else
// would notice if a rule were weakened or removed.
import ../share/recipe { pancakes }
import ./adjustment { less_milk }

fn entry_of(author: Str, recipe: Recipe = pancakes()) -> Private<Entry> {
  Private(author, Entry { recipe, other_yields: [5] })
}

fn trial_of(tester: Str, recipe: Recipe = pancakes(), report: Report? = none) -> Private<Trial> {
  sheet = Sheet(recipe, Version { makes: 5, measure: :cups }, [])
  Private(tester, Trial { recipe_id: "pancakes", sheet, started: Moment.epoch(), report })
}

fn success() -> Report {
  Report { id: "1", outcome: :worked, notes: "", at: Moment.epoch() }
}

fn with_more_milk() -> Recipe {
  var recipe = pancakes()
  recipe.ingredients[1].grams = 400
  recipe
}

// Returns whether the rules let this person make this edit. Ann has one recipe, and Bo is cooking
// one test of it and has reported another.
fn is_allowed(user_id: Str, role: Role, make_edit: fn(edit State)) -> Bool {
  is_allowed_from(entry_of("ann"), user_id, role, make_edit)
}

fn is_allowed_from(
  entry: Private<Entry>,
  user_id: Str,
  role: Role,
  make_edit: fn(edit State),
) -> Bool {
  var before = State {}
  before.recipes.insert("pancakes", entry)
  before.trials.insert("cooking", trial_of("bo"))
  before.trials.insert("reported", trial_of("bo", report: success()))
  var after = copy before, tx = saved_state.fake_tx(user_id, Moment.epoch(), role.rank())
  make_edit(edit after)
  saved_state.run_rules(before, after, edit tx)
  tx.broken_rule is none
}

test "only an author can set someone else's name" {
  expect is_allowed("ann", :reader, db => db.names.put("ann", "Ann"))
  expect not is_allowed("bo", :tester, db => db.names.put("ann", "Ann"))
  expect is_allowed("bo", :author, db => db.names.put("ann", "Ann"))
}

test "only its author can change a recipe, and it stays" {
  crepes = Recipe { ..pancakes(), title: "Crêpes" }
  expect is_allowed("ann", :author, db => db.recipes.put("pancakes", entry_of("ann", crepes)))
  expect is_allowed("cy", :author, db => db.recipes.put("new", entry_of("cy")))
  expect not is_allowed("bo", :tester, db => db.recipes.put("new", entry_of("bo")))
  expect not is_allowed("cy", :admin, db => db.recipes.put("new", entry_of("ann")))
  expect not is_allowed("ann", :author, db => db.recipes.remove("pancakes"))

  owner = each("ann", "cy")
  expect not is_allowed("cy", :admin, db => db.recipes.put("pancakes", entry_of(owner, crepes)))
}

test "a recipe's ratios and ingredients fit together" {
  unmarked = entry_of("ann", Recipe { ..pancakes(), ratios: [] })
  expect not is_allowed("ann", :author, db => db.recipes.put(each("pancakes", "new"), unmarked))
}

test "only its author or an admin can shelve a recipe" {
  expect is_allowed("ann", :author, db => db.shelved.put("pancakes", Moment.epoch()))
  expect is_allowed("di", :admin, db => db.shelved.put("pancakes", Moment.epoch()))
  expect not is_allowed("cy", :author, db => db.shelved.put("pancakes", Moment.epoch()))
}

test "only its tester can change a test" {
  reported = trial_of("bo", report: success())
  expect is_allowed("bo", :tester, db => db.trials.put("cooking", reported))
  expect not is_allowed("bo", :reader, db => db.trials.put("cooking", reported))
  expect not is_allowed("ann", :admin, db => db.trials.put(each("cooking", "new"), reported))
  expect not is_allowed("ann", :admin, db => db.trials.put("new", trial_of("bo")))
  expect not is_allowed("ann", :admin, db => db.trials.put("reported", trial_of("ann")))
  expect not is_allowed("ann", :admin, db => db.trials.remove("cooking"))
}

test "a test starts with the recipe's amounts as they are" {
  expect is_allowed("bo", :tester, db => db.trials.put("new", trial_of("bo")))
  expect not is_allowed("bo", :tester, db => db.trials.put("new", trial_of("bo", with_more_milk())))
}

test "a test starts with no report, on a version that's on offer" {
  expect not is_allowed(
    "bo",
    :tester,
    db => db.trials.put("new", trial_of("bo", report: success())),
  )
  expect not is_allowed("ann", :author, db => {
    db.recipes.put("pancakes", Private("ann", Entry { recipe: pancakes(), other_yields: [] }))
    db.trials.put("new", trial_of("ann"))
  })

  is_shelved = each(false, true)
  expect is_shelved != is_allowed("ann", :author, db => {
    if is_shelved { db.shelved.put("pancakes", Moment.epoch()) }
    db.trials.put("new", trial_of("ann"))
  })
}

test "a report can be taken back, but not rewritten" {
  failure = trial_of("bo", report: Report { ..success(), outcome: :failed })
  expect not is_allowed("bo", :tester, db => db.trials.put("reported", failure))
  expect is_allowed("bo", :tester, db => db.trials.put("reported", trial_of("bo")))
}

test "a test's amounts never change, and a reported one stays" {
  wetter = trial_of("bo", with_more_milk())
  expect not is_allowed("bo", :tester, db => db.trials.put(each("cooking", "reported"), wetter))
  expect not is_allowed("bo", :tester, db => db.trials.remove("reported"))
  expect is_allowed("bo", :tester, db => db.trials.remove("cooking"))
}

fn with_less_milk(recipe: Recipe = pancakes(), other_yields: List<Yield> = [5]) -> Private<Entry> {
  Private("ann", Entry { recipe, other_yields, adjustments: [less_milk()] })
}

test "an adjustment is set by the author, on an offered version's rounded amount" {
  expect is_allowed("ann", :author, db => db.recipes.put("pancakes", with_less_milk()))
  expect not is_allowed("di", :admin, db => db.recipes.put("pancakes", with_less_milk()))
  expect not is_allowed("ann", :author, db => db.recipes.put("new", with_less_milk()))
  expect not is_allowed(
    "ann",
    :author,
    db => db.recipes.put("pancakes", with_less_milk(other_yields: [])),
  )

  (wetter, stale) = (entry_of("ann", with_more_milk()), with_less_milk(with_more_milk()))
  expect not is_allowed_from(wetter, "ann", :author, db => db.recipes.put("pancakes", stale))
}

test "an adjustment can't outlast any of its version's rounded amounts, or its yield" {
  var saltier = pancakes()
  saltier.ingredients[3].grams = 4
  (after, is_kept) = each(
    (with_less_milk(Recipe { ..pancakes(), title: "Crêpes" }), true),
    (with_less_milk(saltier), false),
    (with_less_milk(other_yields: []), false),
  )

  expect is_kept
    == is_allowed_from(with_less_milk(), "ann", :author, db => db.recipes.put("pancakes", after))
}
