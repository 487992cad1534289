// These tests break each rule in `State.rules` on purpose. The mutations never do, so nothing else
// would notice if a rule were weakened or removed.
import ../share/recipe { pancakes }

fn entry_of(author: Str, recipe: Recipe = pancakes()) -> Private<Entry> {
  Private(author, Entry { recipe, other_yields: [5] })
}

// Returns whether the rules let this person make this edit, starting from a State in which Ann has
// one recipe.
fn is_allowed(user_id: Str, role: Role, make_edit: fn(edit State)) -> Bool {
  var before = State {}
  before.recipes.insert("pancakes", entry_of("ann"))
  var after = copy before, tx = saved_state.fake_tx(user_id, Moment.epoch(), role.rank())
  make_edit(edit after)
  saved_state.run_rules(before, after, edit tx)
  tx.broken_rule is none
}

test "only an author can set someone else's name" {
  expect is_allowed("ann", :reader, db => db.names.put("ann", "Ann"))
  expect not is_allowed("bo", :tester, db => db.names.put("ann", "Ann"))
  expect is_allowed("bo", :author, db => db.names.put("ann", "Ann"))
}

test "only its author can change a recipe, and nobody removes one" {
  crepes = Recipe { ..pancakes(), title: "Crêpes" }
  expect is_allowed("ann", :author, db => db.recipes.put("pancakes", entry_of("ann", crepes)))
  expect is_allowed("cy", :author, db => db.recipes.put("new", entry_of("cy")))
  expect not is_allowed("bo", :tester, db => db.recipes.put("new", entry_of("bo")))
  expect not is_allowed("cy", :admin, db => db.recipes.put("new", entry_of("ann")))
  expect not is_allowed("ann", :author, db => db.recipes.remove("pancakes"))

  owner = each("ann", "cy")
  expect not is_allowed("cy", :admin, db => db.recipes.put("pancakes", entry_of(owner, crepes)))
}

test "a recipe's ratios and ingredients fit together" {
  unmarked = entry_of("ann", Recipe { ..pancakes(), ratios: [] })
  expect not is_allowed("ann", :author, db => db.recipes.put(each("pancakes", "new"), unmarked))
}
