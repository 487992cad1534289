// Suggests a few tests that would release every version that's waiting for one, if they all worked.
import ../share/recipe { Recipe }
import ./card { Card }
import ./cover
import ./folder { Folder, Judged }
import ./leeway
import ./matching

// `releases` counts the version itself, and none that an earlier step covers.
pub data Step { card: Card, releases: Int }

// Each step is the test that covers the most of what's left. A version whose amounts have failed
// is left out, since it probably needs its author first.
pub fn for_recipe(folder: Folder) -> List<Step> {
  recipe = folder.entry.recipe
  var waiting = folder.judged().filter(it => it.verdict.status() is :needs_test)
  var steps = List<Step>()
  while best_step(waiting, recipe) is some(step) {
    waiting.retain(it => not would_release(step.card, it, recipe))
    steps.push(step)
  }

  steps
}

// Of tests that are as useful, the one nearest to the recipe's own yield is best.
fn best_step(waiting: [Judged], recipe: Recipe) -> Step? {
  steps = waiting.map(it => Step {
    card: it.card,
    releases: waiting.count(other => would_release(it.card, other, recipe)),
  })

  steps.min_by(step => (-step.releases, (step.card.version.makes - recipe.makes).abs()))
}

fn would_release(tested: Card, waiting: Judged, recipe: Recipe) -> Bool {
  needs_own_amounts = waiting.verdict is :held_back(_) | :large(_)
  if needs_own_amounts or leeway.first_large(tested, recipe.ratios) is not none {
    return matching.has_same_amounts_by_name(tested, waiting.card)
  }

  cover.excess(waiting.card, tested, recipe.ratios) <= 0
}
