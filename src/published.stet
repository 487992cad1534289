// All of a recipe that a reader may see. It has no tests, and no amounts but the released ones.
import ../share/recipe { Yield }
import ../share/version { Version }
import ./card { Card, Printed }
import ./folder { Folder }

// `was_cooked` is false for a version that's covered by a test of other amounts.
pub data Edition { version: Version, yield_text: Text, lines: List<Printed>, was_cooked: Bool }

pub data Published {
  key id: Text,
  title: Text,
  author: Text,
  headnote: Text,
  method: Text,
  usual_yield: Yield,
  editions: List<Edition>,  // from the smallest yield, and never empty
}

// Returns none unless there's a version for readers.
pub fn of(folder: Folder, author: Text) -> Published? {
  claim if result is some(found) {
    every edition in found.editions {
      card = Card(folder.recipe, edition.version)
      folder.has_earned_release(card) and edition.lines == card.printed()
    }
  }

  recipe = folder.recipe
  editions = folder.released().map(it => Edition {
    version: it.card.version,
    yield_text: recipe.yield_text(it.card.version.makes),
    lines: it.card.printed(),
    was_cooked: it.verdict is :worked(_),
  })

  usual = try editions.min_by(it => (it.version.makes - recipe.makes).abs())
  Published {
    id: folder.id,
    title: recipe.title,
    author,
    headnote: recipe.headnote,
    method: recipe.method,
    usual_yield: usual.version.makes,
    editions,
  }
}
