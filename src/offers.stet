// Which yields a recipe is offered in, and whether it's offered at all.
import calls
import server/backend { Tx, User }
import server/private_rows { Private }
import ../share/recipe { Yield }
import ./access
import ./state { State }

const max_other_yields = 11

export mutation add_yield(user: User, edit db: State, id: Text, makes: Yield) {
  folder = access.own_folder(db, user, id)
  if folder.entry.offers(makes) {
    fail calls.invalid("That's already offered.", field: "makes")
  }

  var other_yields = folder.yields().filter(other => other != folder.entry.recipe.makes)
  if other_yields.size >= max_other_yields {
    fail calls.invalid("A recipe can have {max_other_yields + 1} yields.", field: "makes")
  }

  other_yields.push(makes)
  db.recipes.put(id, Private(user.id, folder.entry.revised(folder.entry.recipe, other_yields)))
}

// Tests of that yield go on counting. Its adjustments are lost, so the author has to have agreed to
// that.
export mutation remove_yield(
  user: User,
  edit db: State,
  id: Text,
  makes: Yield,
  may_lose_adjustments: Bool = false,
) {
  entry = access.own_folder(db, user, id).entry
  if makes == entry.recipe.makes {
    fail calls.invalid("The recipe is written for that yield, so it's always offered.")
  }

  if not may_lose_adjustments and entry.adjustments.any(it => it.version.makes == makes) {
    fail calls.invalid("That yield has just been adjusted. Check it, and then try again.")
  }

  other_yields = entry.other_yields.filter(other => other != makes)
  db.recipes.put(id, Private(user.id, entry.revised(entry.recipe, other_yields)))
}

export mutation set_shelved(user: User, edit db: State, edit tx: Tx, id: Text, is_shelved: Bool) {
  access.check_may_shelve(db, user, id)
  if is_shelved { db.shelved.put(id, tx.now) } else { db.shelved.remove(id) }
}
