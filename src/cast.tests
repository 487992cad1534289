// The people and the recipes that scenes start with, and the steps that they take on the server.
import calls { Edit, Seen }
import server/scenarios { TestClient }
import ../share/amount { Amount }
import ../share/recipe { Grams, Recipe, Yield, pancakes }
import ../share/version { Measure, Outcome, Status, Version }
import ./adjusting
import ./card { Card }
import ./cookbook
import ./desk
import ./inspection { Inspection }
import ./kitchen
import ./logbook
import ./offers
import ./people { invited }
import ./recipes
import ./samples
import ./trials

// Ann is an author, who has written the pancakes for 10 and offers 5 and 20 too. Bo is a tester.
pub data Cast { ann: TestClient, bo: TestClient, id: Text }

pub fn Cast.new(recipe: Recipe = pancakes()) -> Cast {
  ((ann, _), (bo, _)) = (invited("Ann", :author), invited("Bo", :tester))
  id = ann.send(Server.recipes.add(recipe))
  Cast { ann, bo, id }
}

// Ann has written the sample muffins for 12, and offers 6 and 24 too. Nobody has tested them.
pub fn muffins() -> Cast { Cast(samples.all()[0]) }

// Bo has made 12 of them in grams work, which releases every version but 6 in cups.
pub fn tested_muffins() -> Cast {
  cast = muffins()
  cast.cook(12, :grams, :worked)
  cast
}

// Tests call an ingredient by the end of its name, such as "flour" or "butter".
pub fn position_of(food: Str, names: [Text]) -> Size {
  matches = names.map(name => name.trim().lower_ascii().ends_with(food))
  expect matches.count(it => it) == 1
  matches.find(true) else panic("there's no {food}")
}

fn line_of(food: Str, card: Card) -> Size {
  position_of(food, card.lines.map(line => line.ingredient.name))
}

pub fn grams(weight: Grams) -> Amount { :weighed(weight.units) }

// All of the card's amounts, with these changes.
pub fn amounts_with(card: Card, changes: [(Str, Amount)]) -> List<Amount> {
  var amounts = card.lines.map(line => line.amount)
  for (food, amount) in changes { amounts[line_of(food, card)] = amount }
  amounts
}

// ## What Ann does

pub fn Cast.saved(self) -> Recipe { @ann.send(Server.recipes.own(@id)) }

pub fn Cast.revise(self, change: fn(edit Recipe)) {
  was = @saved()
  var revised = copy was
  change(edit revised)
  _ = @ann.send(Server.recipes.update(@id, Edit.of(was, revised)))
}

pub fn Cast.set_grams(self, changes: [(Str, Grams)]) {
  @revise(recipe => {
    names = recipe.ingredients.map(it => Text(it.name))
    for (food, weight) in changes { recipe.ingredients[position_of(food, names)].grams = weight }
  })
}

pub fn Cast.offer(self, makes: Yield) { @ann.send(Server.offers.add_yield(@id, makes)) }

// Returns the status that the version then has.
pub fn Cast.adjust(
  self,
  makes: Yield,
  measure: Measure,
  changes: [(Str, Amount)],
) -> ignorable Status {
  card = @inspect(makes, measure).card
  @ann.send(Server.adjusting.save(@id, Seen.of(card), amounts_with(card, changes)))
  @status(makes, measure)
}

// ## What Bo does

// He starts from the amounts that the desk has now. This returns the test's id.
pub fn Cast.start(self, makes: Yield, measure: Measure) -> Text {
  @start_from(@inspect(makes, measure).card)
}

// This is for amounts that the desk may no longer have.
pub fn Cast.start_from(self, seen: Card) -> Text {
  @bo.send(Server.trials.start(@id, Seen.of(seen)))
}

pub fn Cast.report(self, trial: Str, outcome: Outcome) {
  @bo.send(Server.trials.report(trial, outcome, ""))
}

pub fn Cast.cook(self, makes: Yield, measure: Measure, outcome: Outcome) -> ignorable Text {
  trial = @start(makes, measure)
  @report(trial, outcome)
  trial
}

pub fn Cast.take_back(self, trial: Str) {
  report_id = @bo.send(Server.logbook.sheet(trial)).report_id else panic("it's reported")
  @bo.send(Server.trials.take_back(trial, Seen.of(report_id)))
}

// ## What the desk says

// Ann asks, since only the author is offered an adjustment.
pub fn Cast.inspect(self, makes: Yield, measure: Measure) -> Inspection {
  found = @ann.send(Server.inspection.get(@id, makes, measure))
  expect found.card.version == Version { makes, measure }
  found
}

pub fn Cast.reason(self, makes: Yield, measure: Measure) -> Text { @inspect(makes, measure).reason }

pub fn Cast.amount_of(self, makes: Yield, measure: Measure, food: Str) -> Text {
  found = @inspect(makes, measure)
  found.amounts[line_of(food, found.card)].amount
}

// Each yield, with its status in grams and then in cups.
pub type Statuses = List<(Yield, Status, Status)>

// This also checks that the cookbook has just the versions that the desk says are released,
// or none if the recipe is shelved.
pub fn Cast.statuses(self) -> Statuses {
  board = @bo.send(Server.desk.board(@id))
  cells = board.rows.flat_map(row => [row.grams, row.cups])
  released = cells.filter(it => it.status.is_released()).map(it => it.version)
  if board.is_shelved or released.is_empty() {
    expect @bo.send(Server.cookbook.contents()).is_empty()
  } else {
    expect @bo.send(Server.cookbook.recipe(@id)).editions.map(it => it.version) == released
  }

  board.rows.map(row => (row.makes, row.grams.status, row.cups.status))
}

// The board, the cookbook and the version's own panel all have to agree on it.
pub fn Cast.status(self, makes: Yield, measure: Measure) -> Status {
  (_, in_grams, in_cups) = @statuses().first_where(row => row.0 == makes) else panic("it's offered")
  status = if measure is :grams { in_grams } else { in_cups }
  expect @inspect(makes, measure).status == status
  status
}

// The tests that the kitchen suggests, and how many versions each would release.
pub fn Cast.wanted(self) -> List<(Text, Int)> {
  @bo.send(Server.kitchen.get()).wanted.map(it => (it.label, it.releases))
}

// The warning on a test's sheet.
pub fn Cast.caveat(self, trial: Str) -> Text? {
  @bo.send(Server.logbook.sheet(trial)).logged.caveat
}
