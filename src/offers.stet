// Which yields a recipe is offered in, and whether it's offered at all.
import calls
import server/backend { Tx, User }
import server/private_rows { Private }
import ../share/recipe { Yield }
import ./access
import ./state { State }

const max_other_yields = 11

export mutation add_yield(user: User, edit db: State, id: Text, makes: Yield) {
  folder = access.own_folder(db, user, id)
  var other_yields = folder.yields()
  if other_yields.has(makes) {
    fail calls.invalid("That's already offered.", field: "makes")
  }

  other_yields.retain(other => other != folder.recipe.makes)
  if other_yields.size >= max_other_yields {
    fail calls.invalid("A recipe can have {max_other_yields + 1} yields.", field: "makes")
  }

  other_yields.push(makes)
  db.recipes.put(id, Private(user.id, folder.entry().revised(folder.recipe, other_yields)))
}

// Tests of that yield go on counting. Its adjustments are lost, so the author has to have agreed to
// that.
export mutation remove_yield(
  user: User,
  edit db: State,
  id: Text,
  makes: Yield,
  may_lose_adjustments: Bool = false,
) {
  folder = access.own_folder(db, user, id)
  if makes == folder.recipe.makes {
    fail calls.invalid("The recipe is written for that yield, so it's always offered.")
  }

  if not may_lose_adjustments and folder.adjustments.any(it => it.version.makes == makes) {
    fail calls.invalid("That yield has just been adjusted. Check it, and then try again.")
  }

  other_yields = folder.other_yields.filter(other => other != makes)
  db.recipes.put(id, Private(user.id, folder.entry().revised(folder.recipe, other_yields)))
}

export mutation set_shelved(user: User, edit db: State, edit tx: Tx, id: Text, is_shelved: Bool) {
  access.check_may_shelve(db, user, id)
  if is_shelved { db.shelved.put(id, tx.now) } else { db.shelved.remove(id) }
}
