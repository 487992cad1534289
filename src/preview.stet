// What a recipe's versions would be if the author saved what's in the editor.
import server/backend { User }
import ../share/recipe { Recipe }
import ./access
import ./desk { YieldRow }
import ./folder { Folder, find }
import ./recipes
import ./state { Entry, State }

// `withdrawn` counts the versions that readers have now, and would lose. `unadjusted` names those
// that would lose their adjustments.
pub data Preview { rows: List<YieldRow>, withdrawn: Int, unadjusted: List<Text> }

// `id` is none for a new recipe. The answer is none if the draft doesn't fit together yet.
export query get(user: User, db: State, id: Text?, draft: Recipe) -> Preview? {
  access.check_is_author(user)
  saved = id.map(it => access.own_folder(db, user, it))
  if draft.problem() is not none { return none }
  if saved is some(before) {
    after = Folder { ..before, entry: before.entry.revised(draft, before.entry.other_yields) }
    return Preview {
      rows: desk.yield_rows(after),
      withdrawn: count_withdrawn(before, after),
      unadjusted: name_unadjusted(before, after),
    }
  }

  entry = Entry { recipe: draft, other_yields: recipes.half_and_double(draft.makes) }
  unsaved = Folder { id: "", author_id: user.id, entry, trials: [] }
  Preview { rows: desk.yield_rows(unsaved), withdrawn: 0, unadjusted: [] }
}

fn count_withdrawn(before: Folder, after: Folder) -> Int {
  kept = after.released()
  before.released().count(was => find(kept, was.card.version) is none)
}

fn name_unadjusted(before: Folder, after: Folder) -> List<Text> {
  lost = before.versions().filter(version => {
    before.entry.adjustments.any(it => it.version == version)
      and not after.entry.adjustments.any(it => it.version == version)
  })

  lost.map(version => version.text(after.entry.recipe))
}
