// The people and the recipes that scenes start with, and the steps that they take on the server.
import calls { Edit, Seen }
import server/scenarios { TestClient }
import ../share/recipe { Recipe, Yield, pancakes }
import ../share/version { Measure, Outcome, Version }
import ./card { Card }
import ./inspection { Inspection }
import ./logbook
import ./people { invited }
import ./recipes
import ./trials

// Ann is an author, who has written the pancakes for 10 and offers 5 and 20 too. Bo is a tester.
pub data Cast { ann: TestClient, bo: TestClient, id: Text }

pub fn Cast.new(recipe: Recipe = pancakes()) -> Cast {
  ((ann, _), (bo, _)) = (invited("Ann", :author), invited("Bo", :tester))
  id = ann.send(Server.recipes.add(recipe))
  Cast { ann, bo, id }
}

// ## What Ann does

pub fn Cast.saved(self) -> Recipe { @ann.send(Server.recipes.own(@id)) }

pub fn Cast.revise(self, change: fn(edit Recipe)) {
  was = @saved()
  var revised = copy was
  change(edit revised)
  _ = @ann.send(Server.recipes.update(@id, Edit.of(was, revised)))
}

// ## What Bo does

// He starts from the amounts that the desk has now. This returns the test's id.
pub fn Cast.start(self, makes: Yield, measure: Measure) -> Text {
  @start_from(@inspect(makes, measure).card)
}

// This is for amounts that the desk may no longer have.
pub fn Cast.start_from(self, seen: Card) -> Text {
  @bo.send(Server.trials.start(@id, Seen.of(seen)))
}

pub fn Cast.report(self, trial: Str, outcome: Outcome) {
  @bo.send(Server.trials.report(trial, outcome, ""))
}

pub fn Cast.cook(self, makes: Yield, measure: Measure, outcome: Outcome) -> ignorable Text {
  trial = @start(makes, measure)
  @report(trial, outcome)
  trial
}

pub fn Cast.take_back(self, trial: Str) {
  report_id = @bo.send(Server.logbook.sheet(trial)).report_id else panic("it's reported")
  @bo.send(Server.trials.take_back(trial, Seen.of(report_id)))
}

// ## What the desk says

// Ann asks, since only the author is offered an adjustment.
pub fn Cast.inspect(self, makes: Yield, measure: Measure) -> Inspection {
  found = @ann.send(Server.inspection.get(@id, makes, measure))
  expect found.card.version == Version { makes, measure }
  found
}

// The warning on a test's sheet.
pub fn Cast.caveat(self, trial: Str) -> Text? {
  @bo.send(Server.logbook.sheet(trial)).logged.caveat
}
