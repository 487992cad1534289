// What testers and authors see of the recipes: the list, and each one's board of versions.
import fields
import server/backend { User }
import ../share/recipe { Recipe, Yield }
import ../share/version { Status, Version }
import ./access
import ./account
import ./card { Card }
import ./drift { Drift }
import ./folder { Folder, Judged, find }
import ./state { State }

pub data Listed {
  key id: Text,
  title: Text,
  author: Text,
  statuses: List<Status>,  // one for each version
  is_shelved: Bool,
  released: Int,
  tests: Int,  // that have been reported
}

pub Listed is fields.Fields

pub data RecipeList { recipes: List<Listed>, may_write: Bool }

export query list(user: User, db: State) -> RecipeList {
  recipes = access.folders(db, user).map(folder => {
    statuses = folder.judged().map(it => it.verdict.status())
    Listed {
      id: folder.id,
      title: folder.entry.recipe.title,
      author: account.name_of(db, folder.author_id),
      is_shelved: folder.is_shelved,
      released: if folder.is_shelved { 0 } else { statuses.count(status => status.is_released()) },
      statuses,
      tests: folder.reported().size,
    }
  })

  RecipeList { recipes, may_write: access.is_author(user) }
}

// `drift` is that of the ratio which is furthest from the recipe as it's written.
pub data Cell { version: Version, status: Status, drift: Drift, is_adjusted: Bool }

pub data YieldRow { key makes: Yield, label: Text, is_own: Bool, grams: Cell, cups: Cell }

pub YieldRow is fields.Fields

pub data Board {
  title: Text,
  author: Text,
  is_shelved: Bool,
  may_edit: Bool,
  may_shelve: Bool,
  rows: List<YieldRow>,
}

export query board(user: User, db: State, id: Text) -> Board {
  folder = access.folder(db, user, id)
  Board {
    title: folder.entry.recipe.title,
    author: account.name_of(db, folder.author_id),
    is_shelved: folder.is_shelved,
    may_edit: access.may_edit(user, folder),
    may_shelve: access.may_shelve(user, folder),
    rows: yield_rows(folder),
  }
}

pub fn yield_rows(folder: Folder) -> List<YieldRow> {
  (recipe, judged) = (folder.entry.recipe, folder.judged())
  folder.yields().map(makes => YieldRow {
    makes,
    label: recipe.yield_text(makes),
    is_own: makes == recipe.makes,
    grams: cell(recipe, judged, Version { makes, measure: :grams }),
    cups: cell(recipe, judged, Version { makes, measure: :cups }),
  })
}

fn cell(recipe: Recipe, judged: [Judged], version: Version) -> Cell {
  found = find(judged, version) else panic("every yield is judged in both measures")
  Cell {
    version,
    status: found.verdict.status(),
    drift: worst_drift(found.card, recipe),
    is_adjusted: found.card.is_adjusted(),
  }
}

fn worst_drift(card: Card, recipe: Recipe) -> Drift {
  drifts = recipe.ratios.map(ratio => drift.from_written(ratio, card, recipe))
  drifts.max_by(it => it.abs()) else panic("a recipe has a ratio")
}
