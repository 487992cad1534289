// What an author does to a recipe.
import calls { Edit }
import server/backend { Tx, User }
import server/private_rows { Private }
import ../share/recipe { Recipe, Yield }
import ./access
import ./adjustment
import ./samples
import ./state { Entry, State, inside }

// Lets the editor turn someone away before they've typed a whole recipe.
export query check_may_write(user: User) { access.check_is_author(user) }

export query own(user: User, db: State, id: Text) -> Recipe {
  access.own_folder(db, user, id).entry.recipe
}

// Returns the new recipe's id.
export mutation add(user: User, edit db: State, edit tx: Tx, recipe: Recipe) -> Text {
  access.check_is_author(user)
  insert(user, edit db, edit tx, recipe)
}

// This is only for an empty desk, so that two authors can't both add them.
export mutation add_samples(user: User, edit db: State, edit tx: Tx) {
  access.check_is_author(user)
  if db.recipes.size() > 0 { fail calls.invalid("The desk already has recipes.") }
  for recipe in samples.all() {
    invariant every id: Text {
      if db.recipes.row(id) is some(row) {
        inside(row).recipe.is_sound() and inside(row).adjustments.is_empty()
      }
    }

    _ = insert(user, edit db, edit tx, recipe)
  }
}

fn insert(user: User, edit db: State, edit tx: Tx, recipe: Recipe) -> Text {
  claim if succeeds {
    recipe.is_sound()
      and db.recipes.differs_only_at(old db.recipes, result)
      and db.recipes.row(result) is some(row)
      and inside(row).recipe == recipe
      and inside(row).adjustments.is_empty()
  }

  check_sound(recipe)
  id = tx.new_id()
  entry = Entry { recipe, other_yields: half_and_double(recipe.makes) }
  db.recipes.insert(id, Private(user.id, entry))
  id
}

// Tests are left alone, and every version is judged against them afresh.
export mutation update(user: User, edit db: State, id: Text, change: Edit<Recipe>) -> Recipe {
  claim identical(db.trials, old db.trials) and db.recipes.differs_only_at(old db.recipes, id)
  claim if succeeds {
    db.recipes.row(id) is some(row) and inside(row).recipe == result
  }

  // An adjustment stays just when its version is still offered, with the same rounded amounts.
  claim if succeeds
      and (old db).recipes.row(id) is some(before)
      and db.recipes.row(id) is some(after) {
    every it in inside(before).adjustments {
      is_same = adjustment.has_same_rounding(inside(before).recipe, result, it.version)
      inside(after).adjustments.has(it) == (is_same and inside(after).has_yield(it.version.makes))
    }
  }

  entry = access.own_folder(db, user, id).entry
  recipe = change.over(entry.recipe)
  check_sound(recipe)
  db.recipes.put(id, Private(user.id, entry.revised(recipe, entry.other_yields)))
  recipe
}

fn check_sound(recipe: Recipe) {
  claim succeeds == recipe.is_sound()

  if recipe.problem() is some(problem) { fail calls.invalid(problem) }
}

pub fn half_and_double(makes: Yield) -> List<Yield> {
  [makes / 2, makes * 2].filter_map(other => Yield.of(other))
}

expect half_and_double(9) == [4, 18] and half_and_double(1) == [2]
expect half_and_double(300) == [150]
