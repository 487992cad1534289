// Suggests a few tests that would release every version that's waiting for one, if they all worked.
import ../share/recipe { Recipe }
import ./card { Card }
import ./folder { Folder }
import ./verdict

// `releases` counts the version itself, and none that an earlier step covers.
pub data Step { card: Card, releases: Int }

// Each step is the test that covers the most of what's left. A version that has failed is left out,
// since it probably needs its author first.
pub fn for_recipe(folder: Folder) -> List<Step> {
  recipe = folder.recipe
  var waiting = folder.judged().filter(it => it.verdict.status() is :needs_test).map(it => it.card)
  var steps = List<Step>()
  while best_step(waiting, recipe) is some(step) {
    waiting.retain(card => not covers(step.card, card, recipe))
    steps.push(step)
  }

  steps
}

// Of tests that are as useful, the one nearest to the recipe's own yield is best.
fn best_step(waiting: [Card], recipe: Recipe) -> Step? {
  steps = waiting.map(card => Step {
    card,
    releases: waiting.count(other => covers(card, other, recipe)),
  })

  steps.min_by(step => (-step.releases, (step.card.version.makes - recipe.makes).abs()))
}

fn covers(tested: Card, card: Card, recipe: Recipe) -> Bool {
  verdict.excess(card, tested, recipe.ratios) <= 0
}
