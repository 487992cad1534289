// What the server saves, and the rules that it follows. Rows are held in memory, and each change is
// synced to a log on disk before the reply is sent.
import server/members
import server/private_rows { Private }
import server/saved_state
import server/store
import ../share/recipe { Recipe, Yield }
import ./roles { Role }

// A form shows the message that follows each `where`.
pub type UserName = Text
  where not it.is_blank() and it.char_count() <= 100, "Enter a name of up to 100 characters."

// A recipe, and the yields that it's offered in besides its own.
pub data Entry { recipe: Recipe, other_yields: List<Yield> }

pub type State {
  // By user id. Show these to others, and not email addresses.
  pub names: store.Table<Text, UserName> = store.Table(),

  // By id. A row's owner is its author.
  pub recipes: store.Table<Text, Private<Entry>> = store.Table(),
}

pub State is store.Tables

pub const database = saved_state.Database<State>.new()

// Users sign in with an email address that they've shown is theirs. Their session is in a cookie.
pub const store_options: saved_state.Options = saved_state.Options {
  members: members.Options {
    token_transport: :cookie,
    names: :confirmed_emails,
    // So that an admin who leaves can be removed by another. Any admin can then demote or disable
    // the rest.
    top_role: Role.admin.rank(),
  },
}

pub State is saved_state.Stored {
  keeps_members = true
  keeps_jobs = true
  staff_role = Role.author.rank()  // The lowest rank for an export that takes `Staff`.

  // This runs after every change, and nothing is saved if a rule is broken.
  fn rules(before: State, after: State, edit tx: saved_state.Tx) {
    State { names, recipes } = after
    is_author = tx.role >= Role.author.rank()

    only_own_name = names.all_changes(before.names, (member_id, _, _) => member_id == tx.user_id)
    tx.guard_rule("only an author can set someone else's name", only_own_name or is_author)

    only_own_recipes = recipes.all_changes(before.recipes, (_, old_row, new_row) => {
      is_author
        and new_row?.owner == tx.user_id
        and (old_row is none or old_row?.owner == tx.user_id)
    })

    tx.guard_rule("only its author can change a recipe, and nobody removes one", only_own_recipes)

    are_sound = recipes.all_changes(before.recipes, (_, _, new_row) => {
      row = new_row else return true
      row.read(private_rows.read_as(row.owner)) is some(entry) and entry.recipe.problem() is none
    })

    tx.guard_rule("a recipe's ratios and ingredients fit together", are_sound)
  }
}
