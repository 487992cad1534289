// The people and the recipe that most scenes start with.
import calls { Edit, Seen }
import server/scenarios { TestClient }
import ../share/recipe { Recipe, Yield, pancakes }
import ../share/version { Measure, Outcome }
import ./card { card_of }
import ./people { invited }
import ./recipes
import ./trials

// Ann is an author, who has written the pancakes for 10 and offers 5 and 20 too. Bo is a tester.
pub data Cast { ann: TestClient, bo: TestClient, id: Text }

pub fn Cast.new(recipe: Recipe = pancakes()) -> Cast {
  ((ann, _), (bo, _)) = (invited("Ann", :author), invited("Bo", :tester))
  id = ann.send(Server.recipes.add(recipe))
  Cast { ann, bo, id }
}

// Bo starts a test, having seen this recipe.
pub fn Cast.start(self, makes: Yield, measure: Measure, seen: Recipe = pancakes()) -> Text {
  @bo.send(Server.trials.start(@id, Seen.of(card_of(makes, measure, seen))))
}

pub fn Cast.cook(self, makes: Yield, measure: Measure, outcome: Outcome) -> ignorable Text {
  trial = @start(makes, measure)
  @bo.send(Server.trials.report(trial, outcome, "Cooked on a griddle."))
  trial
}

pub fn Cast.saved(self) -> Recipe { @ann.send(Server.recipes.own(@id)) }

// Ann edits the recipe.
pub fn Cast.revise(self, change: fn(edit Recipe)) {
  was = @saved()
  var revised = copy was
  change(edit revised)
  _ = @ann.send(Server.recipes.update(@id, Edit.of(was, revised)))
}
