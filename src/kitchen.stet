// A tester's own tests, and what's most worth cooking next.
import fields
import server/backend { User }
import ../share/version { Version }
import ./access
import ./account
import ./folder { Folder }
import ./logbook { Logged }
import ./matching
import ./plan { Step }
import ./state { State }

// `cooks` has the names of those who have started these amounts, and haven't reported.
pub data Wanted {
  recipe_id: Text,
  title: Text,
  version: Version,
  label: Text,
  releases: Int,
  cooks: List<Text>,
}

pub Wanted is fields.Fields

pub data Kitchen { own: List<Logged> = [], wanted: List<Wanted> = [] }

export query get(user: User, db: State) -> Kitchen {
  var kitchen = Kitchen {}
  for folder in access.folders(db, user) {
    own = folder.trials.filter(filed => access.is_own_trial(user, filed))
    kitchen.own.append(logbook.describe(db, folder, own))
    if folder.is_shelved { continue }
    for step in plan.for_recipe(folder) { kitchen.wanted.push(wanted(db, folder, step)) }
  }

  kitchen
}

fn wanted(db: State, folder: Folder, step: Step) -> Wanted {
  cooking = folder.trials.filter(it => {
    it.trial.report is none and matching.has_same_amounts_by_name(it.trial.sheet.card, step.card)
  })

  Wanted {
    recipe_id: folder.id,
    title: folder.entry.recipe.title,
    version: step.card.version,
    label: step.card.version.text(folder.entry.recipe),
    releases: step.releases,
    cooks: cooking.map(it => account.name_of(db, it.tester_id)),
  }
}
