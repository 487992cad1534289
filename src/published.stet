// All of a recipe that a reader may see. It has no tests, and no amounts but the released ones.
import ../share/printed { Printed, amount_named }
import ../share/recipe { Yield }
import ../share/version { Version }
import ./consequences
import ./folder { Folder }
import ./promise

// `was_cooked` is false for a version that's covered by a test of other amounts.
pub data Edition { version: Version, yield_text: Text, lines: List<Printed>, was_cooked: Bool }

pub data Published {
  key id: Text,
  title: Text,
  author: Text,
  headnote: Text,
  method: Text,
  usual_yield: Yield,
  editions: List<Edition>,  // from the smallest yield, and never empty
}

// This is all that a reader gets of the folder: the recipe's words, and just the versions that have
// earned their release. A new field won't compile until it's listed here.
pub spec fn Published.is_true_to(self, folder: Folder, author: Text) -> Bool {
  recipe = folder.entry.recipe
  has_its_words = self == Published {
    id: folder.id,
    title: recipe.title,
    author,
    headnote: recipe.headnote,
    method: recipe.method,
    usual_yield: @usual_yield,
    editions: @editions,
  }

  are_earned = every edition in @editions {
    folder.has_earned_release(edition.version) and edition.is_true_to(folder)
  }

  none_is_missed = every version: Version {
    if folder.has_earned_release(version) {
      any edition in @editions { edition.version == version }
    }
  }

  are_in_order = @editions.map(it => it.version) == folder.earned_versions()
  nearest = @editions.min_by(it => (it.version.makes - recipe.makes).abs())
  has_its_words
    and are_earned
    and none_is_missed
    and are_in_order
    and nearest?.version.makes == @usual_yield
}

spec fn Edition.is_true_to(self, folder: Folder) -> Bool {
  card = folder.card(@version)
  self == Edition {
    version: @version,
    yield_text: folder.entry.recipe.yield_text(@version.makes),
    lines: card.printed(),
    was_cooked: promise.was_cooked(card, folder.trials),
  }
}

// Returns none unless there's a version for readers.
pub fn of(folder: Folder, author: Text) -> Published? {
  // Readers get just what the rule in promise.stet says.
  claim if result is some(found) { found.is_true_to(folder, author) }
  claim if result is none {
    every version: Version { not folder.has_earned_release(version) }
  }

  // These add nothing to the rule, but would catch a mistake in it.
  spec given = result?.editions else []
  claim every it in given { consequences.heeds_failed_amounts(it, folder) }
  claim every it in given { consequences.heeds_failed_version(it, folder) }
  claim every it in given { consequences.has_tested_foods(it, folder) }
  claim every it in given { consequences.is_counted_as_tested(it, folder) }
  claim every it in given { consequences.is_near_a_success(it, folder) }
  claim every it in given { consequences.survives_failed_edits(it, folder) }
  claim every it in given { consequences.is_small_or_cooked(it, folder) }
  claim every it in given { consequences.rests_on_no_large_adjustment(it, folder) }

  recipe = folder.entry.recipe
  editions = folder.released().map(it => Edition {
    version: it.card.version,
    yield_text: recipe.yield_text(it.card.version.makes),
    lines: it.card.printed(),
    was_cooked: it.verdict is :worked(_),
  })

  usual = try editions.min_by(it => (it.version.makes - recipe.makes).abs())
  Published {
    id: folder.id,
    title: recipe.title,
    author,
    headnote: recipe.headnote,
    method: recipe.method,
    usual_yield: usual.version.makes,
    editions,
  }
}

// A recipe's tests only show in which versions are released, and in which of those were cooked. So
// a reader can't tell who tested what or when, what they wrote, or what became of other versions.
// Its adjustments only show in the amounts of the released versions.
pub proof fn tests_are_hidden(
  one: Folder,
  other: Folder,
  author: Text,
  a: Published,
  b: Published,
) {
  require a.is_true_to(one, author) and b.is_true_to(other, author)
  require one.id == other.id and one.entry.recipe == other.entry.recipe
  require one.earned_versions() == other.earned_versions()
  require every version in one.earned_versions() {
    (ours, theirs) = (one.card(version), other.card(version))
    ours.printed() == theirs.printed()
      and promise.was_cooked(ours, one.trials) == promise.was_cooked(theirs, other.trials)
  }

  claim a == b
}

// Given any two editions, a line's brackets have just the amount that the second's version has for
// that ingredient, with any adjustment, unless it reads the same. And that version is released.
pub proof fn brackets_are_exact(
  folder: Folder,
  author: Text,
  found: Published,
  chosen: Edition,
  other: Edition,
  at: Int,
) {
  require found.is_true_to(folder, author) and folder.entry.recipe.is_sound()
  require found.editions.has(chosen) and found.editions.has(other) and 0 <= at < chosen.lines.size
  require folder.card(chosen.version).printed() returns _
  require folder.card(other.version).printed() returns _

  spec line = chosen.lines[at]
  spec theirs = folder.card(other.version).lines[at]
  claim folder.has_earned_release(other.version) and theirs.ingredient.name == line.name
  claim line.in_brackets(other.lines)
    == if theirs.amount.text() == line.amount { none } else { some(theirs.amount.text()) }

  lines_follow_the_recipe(folder, chosen)
  lines_follow_the_recipe(folder, other)

  // Looking the name up finds this line, since no earlier one has it.
  unfold folder.entry.recipe.is_sound()
  prove every earlier in 0..at { other.lines[earlier].name != line.name }
  prove amount_named(other.lines, line.name) == some(theirs.amount.text())
}

proof fn lines_follow_the_recipe(folder: Folder, edition: Edition) {
  require edition.is_true_to(folder) and folder.card(edition.version).printed() returns _

  spec card = folder.card(edition.version)
  claim edition.lines.size == folder.entry.recipe.ingredients.size
    and card.lines.size == edition.lines.size
  claim every at, line in edition.lines {
    line.name == folder.entry.recipe.ingredients[at].name
      and line.name == card.lines[at].ingredient.name
      and line.amount == card.lines[at].amount.text()
  }
}
