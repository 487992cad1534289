// A plain model of one recipe's history, written from NOTES.md. It judges what readers should get
// by the printed text alone, as a cook with a calculator would. It shares no code with the weights,
// the drift, the matching, the carryover, the leeway or the verdict.
import ../share/amount { Amount, measure_out }
import ../share/printed { Printed }
import ../share/recipe { Ingredient, Ratio, Recipe, Tenths, Tolerance, Yield, pancakes }
import ../share/version { Measure, Outcome, Version }
import ./adjustment { Adjustment }
import ./card { Card }
import ./published { Edition }
import ./rounding

// This picks from a list, and wraps around. With so few, events often pick the same thing.
pub type Pick = Int where 0 <= it <= 4
pub type Nudge = Int where -20 <= it <= 20
pub type Side = first | second | neither

pub type Revision =
  | adjust(Pick, Nudge)   // an ingredient's grams
  | adjust_marked(Nudge)  // the grams of all that are in ratios, which hardly moves those
  | reweigh(Pick, Nudge)  // its weight per cup or per piece
  | switch_unit(Pick)
  | rename(Pick, Pick)
  | add(Pick)
  | remove(Pick)
  | reverse
  | mark(Pick, Pick, Side)  // moves an ingredient to a side of a ratio
  | add_ratio(Pick, Pick)
  | remove_ratio(Pick)
  | tolerate(Pick, Pick)
  | relabel(Pick)  // a new yield, with the same grams
  | double
  | undo

pub type Event =
  | start(Pick, Measure)
  | report(Pick, Outcome)
  | cook(Pick, Measure, Outcome)  // starts a test, and reports on it at once
  | cook_again(Pick, Outcome)     // the same version as an earlier test
  | take_back(Pick)
  | send_again(Pick)  // takes a report back, and sends the same one
  | revise(Revision)
  | try_edit(Pick, Nudge, Pick, Outcome)    // changes an ingredient's grams, and cooks a yield
  | set_amount(Pick, Measure, Pick, Nudge)  // adjusts one line of one version
  | set_and_cook(Pick, Measure, Pick, Nudge, Outcome)
  | put_back(Pick)  // all of a version that has been adjusted

pub type History = List<Event> where it.size <= 24

// What someone did at the desk. A test is named by its position in `Model.tests`.
pub type Call =
  | started(Int, Version)
  | reported(Int, Outcome)
  | took_back(Int)
  | saved(Recipe)
  | adjusted(Version, List<Amount>)

// `recipe` and `adjustments` are the ones that its tester saw.
pub data Cooked {
  recipe: Recipe,
  version: Version,
  adjustments: List<Adjustment>,
  rounded: List<Printed>,
  lines: List<Printed>,
  shopping_list: List<Text>,
  started: Int,
}

pub data Told { test: Int, outcome: Outcome, sent: Int }

fn Cooked.new(recipe: Recipe, version: Version, all: [Adjustment], started: Int) -> Cooked {
  (adjustments, rounded) =
    (all.filter(it => it.version == version), Card(recipe, version).printed())
  var lines = copy rounded
  for it in adjustments { lines[position(recipe, it)].amount = it.amount.text() }
  shopping_list = lines.map(line => "{line.amount} of {plain(line.name)}").sorted()
  Cooked { recipe, version, adjustments, rounded, lines, shopping_list, started }
}

fn position(recipe: Recipe, adjustment: Adjustment) -> Int {
  recipe.ingredients.find_where(it => it.id == adjustment.ingredient_id) else panic("it's gone")
}

pub data Model {
  recipe: Recipe = buttery_pancakes(),
  adjustments: List<Adjustment> = [],
  earlier: List<Recipe> = [],
  tests: List<Cooked> = [],
  reports: List<Told> = [],
  clock: Int = 0,  // It ticks for each start and each report.
}

// The first ratio is flour to milk and butter together.
fn buttery_pancakes() -> Recipe {
  var recipe = pancakes()
  butter = Ingredient { id: 5, name: "Butter", grams: 40, unit: :cup, grams_per_unit: 227 }
  recipe.ingredients.push(butter)
  recipe.ratios[0].second.push(butter.id)
  recipe
}

pub const other_yields: List<Yield> = [5, 20]

const names: List<Text> = ["Flour", "FLOUR ", "Milk", "Salt", "Sugar"]
const tolerances: List<Tolerance> = [0, 2.5, 5, 20, 50]
const own_yields: List<Yield> = [10, 11, 20, 3, 17]

// ## Making a history

// An event that makes no sense, such as a second report on a test, leads to no calls.
pub fn Model.apply(edit self, event: Event) -> ignorable List<Call> {
  match event {
    :start(which, measure) => {
      version = Version { makes: picked(@yields(), which), measure }
      [:started(@start(version), version)]
    }
    :report(which, outcome) => {
      cooking = @cooking()
      if cooking.is_empty() { [] } else { @report(picked(cooking, which), outcome) }
    }
    :cook(which, measure, outcome) =>
      @cook(Version { makes: picked(@yields(), which), measure }, outcome)
    :cook_again(which, outcome) => {
      offered = @tests.map(it => it.version).filter(it => @yields().has(it.makes))
      if offered.is_empty() { [] } else { @cook(picked(offered, which), outcome) }
    }
    :take_back(which) => {
      if @reports.is_empty() { return [] }
      [:took_back(@reports.remove(which % @reports.size).test)]
    }
    :send_again(which) => {
      if @reports.is_empty() { return [] }
      told = @reports.remove(which % @reports.size)
      [Call.took_back(told.test)] + @report(told.test, told.outcome)
    }
    :revise(revision) => {
      recipe = @revised(revision)
      if recipe.problem() is not none { return [] }
      was = replace(edit @recipe, recipe)
      @adjustments = @adjustments.filter(it => {
        @yields().has(it.version.makes)
          and rounded_list(was, it.version) == rounded_list(recipe, it.version)
      })

      @earlier.push(was)
      [:saved(@recipe)]
    }
    :try_edit(ingredient, nudge, which, outcome) => {
      calls = @apply(:revise(:adjust(ingredient, nudge / 4)))
      calls + @apply(:cook(which, :grams, outcome))
    }
    :set_amount(which, measure, line, nudge) =>
      @set_amount(Version { makes: picked(@yields(), which), measure }, line, nudge)
    :set_and_cook(which, measure, line, nudge, outcome) => {
      calls = @apply(:set_amount(which, measure, line, nudge))
      calls + @apply(:cook(which, measure, outcome))
    }
    :put_back(which) => {
      if @adjustments.is_empty() { return [] }
      version = picked(@adjustments, which).version
      @adjustments.retain(it => it.version != version)
      [@saving(version)]
    }
  }
}

fn rounded_list(recipe: Recipe, version: Version) -> List<Text> {
  lines = Card(recipe, version).lines
  lines.map(it => "{it.ingredient.id}: {it.amount.text()} of {plain(it.ingredient.name)}").sorted()
}

// The largest nudge is about a third of the rounded amount.
fn Model.set_amount(edit self, version: Version, which: Pick, nudge: Nudge) -> List<Call> {
  line = picked(Card(@recipe, version).lines, which)
  (ingredient_id, rounded) = (line.ingredient.id, line.amount)
  count = rounded.count()
  amount =
    rounding.up((count + nudge * max(1, count / 60)).clamp((count + 1) / 2, count * 3 / 2), rounded)
  @adjustments.retain(it => (it.version, it.ingredient_id) != (version, ingredient_id))
  if amount != rounded {
    @adjustments.push(Adjustment { version, ingredient_id, rounded, amount })
  }

  [@saving(version)]
}

fn Model.saving(self, version: Version) -> Call {
  var amounts = Card(@recipe, version).lines.map(line => line.amount)
  for it in @adjustments {
    if it.version == version { amounts[position(@recipe, it)] = it.amount }
  }

  :adjusted(version, amounts)
}

fn picked<T: Copy>(choices: [T], which: Pick) -> T { choices[which % choices.size] }

fn Model.yields(self) -> List<Yield> {
  (other_yields.filter(makes => makes != @recipe.makes) + [@recipe.makes]).sorted()
}

fn Model.cooking(self) -> List<Int> {
  var cooking = List<Int>()
  for at in 0..@tests.size {
    if not @reports.any(it => it.test == at) { cooking.push(at) }
  }

  cooking
}

// Starting a sheet that's already being cooked leads back to that test, unless its amounts or its
// version have failed since.
fn Model.start(edit self, version: Version) -> Int {
  wanted = Cooked(@recipe, version, @adjustments, @clock + 1)
  already = @cooking().first_where(at => {
    it = @tests[at]
    is_same_sheet = (it.version, it.recipe.makes, it.recipe.ingredients, it.lines)
      == (version, @recipe.makes, @recipe.ingredients, wanted.lines)
    has_version_failed = @reports.any(told => {
      told.outcome is :failed and told.sent > it.started and @tests[told.test].version == version
    })

    is_same_sheet and not has_version_failed and not @has_failed_since(it)
  })

  if already is some(at) { return at }
  @clock += 1
  @tests.push(wanted)
  @tests.size - 1
}

fn Model.report(edit self, at: Int, outcome: Outcome) -> List<Call> {
  @clock += 1
  @reports.push(Told { test: at, outcome, sent: @clock })
  [:reported(at, outcome)]
}

pub fn Model.cook(edit self, version: Version, outcome: Outcome) -> List<Call> {
  at = @start(version)
  [Call.started(at, version)] + @report(at, outcome)
}

fn Model.revised(self, revision: Revision) -> Recipe {
  var recipe = copy @recipe
  (count, ratio_count) = (recipe.ingredients.size, recipe.ratios.size)
  ids = recipe.ingredients.map(it => it.id)
  match revision {
    :adjust(which, nudge) => {
      edit it = recipe.ingredients[which % count]
      it.grams = nudged(it.grams, nudge)
    }
    :adjust_marked(nudge) => {
      marked = recipe.ratios.flat_map(ratio => ratio.first + ratio.second)
      for edit it in recipe.ingredients {
        if marked.has(it.id) { it.grams = nudged(it.grams, nudge) }
      }
    }
    :reweigh(which, nudge) => {
      edit it = recipe.ingredients[which % count]
      it.grams_per_unit = nudged(it.grams_per_unit, nudge)
    }
    :switch_unit(which) => {
      edit it = recipe.ingredients[which % count]
      it.unit = if it.unit is :cup { :piece } else { :cup }
    }
    :rename(which, name) => recipe.ingredients[which % count].name = names[name]
    :add(name) => {
      id = 10 + @earlier.size
      added = Ingredient { id, name: names[name], grams: 3, unit: :cup, grams_per_unit: 288 }
      recipe.ingredients.push(added)
    }
    :remove(which) => {
      gone = recipe.ingredients.remove(which % count)
      for edit ratio in recipe.ratios { move_to(edit ratio, gone.id, :neither) }
      recipe.ratios.retain(it => not it.first.is_empty() and not it.second.is_empty())
    }
    :reverse => recipe.ingredients.reverse()
    :mark(ratio, which, side) =>
      move_to(edit recipe.ratios[ratio % ratio_count], picked(ids, which), side)
    :add_ratio(first, second) => recipe.ratios.push(Ratio {
      id: 10 + @earlier.size,
      first: [picked(ids, first)],
      second: [picked(ids, second)],
    })
    :remove_ratio(ratio) => _ = recipe.ratios.remove(ratio % ratio_count)
    :tolerate(ratio, which) => recipe.ratios[ratio % ratio_count].tolerance = tolerances[which]
    :relabel(which) => recipe.makes = own_yields[which]
    :double => if recipe.makes <= 20 and recipe.ingredients.all(it => it.grams <= 1_000) {
      recipe.makes *= 2
      for edit it in recipe.ingredients { it.grams = it.grams * 2 }
    }
    :undo => if @earlier.last() is some(before) { recipe = before }
  }

  recipe
}

// By that many percent, or by a tenth of a gram if that's more.
fn nudged(grams: Tenths, nudge: Nudge) -> Tenths {
  Tenths.units((grams.units + nudge * max(1, grams.units / 100)).clamp(1, 200_000))
}

fn move_to(edit ratio: Ratio, id: Int, side: Side) {
  ratio.first.retain(other => other != id)
  ratio.second.retain(other => other != id)
  if side is :first { ratio.first.push(id) }
  if side is :second { ratio.second.push(id) }
}

// ## Judging it

// The versions that readers should have.
pub fn Model.editions(self) -> List<Edition> {
  var editions = List<Edition>()
  for makes in @yields() {
    for measure in [Measure.grams, Measure.cups] {
      wanted = Cooked(@recipe, Version { makes, measure }, @adjustments, @clock)
      outcome = @last_word_on(wanted)
      if outcome == :worked or (outcome is none and @is_covered(wanted)) {
        editions.push(Edition {
          version: wanted.version,
          yield_text: "{makes} pancakes",
          lines: wanted.lines,
          was_cooked: outcome == :worked,
        })
      }
    }
  }

  editions
}

fn Model.last_word_on(self, wanted: Cooked) -> Outcome? {
  own = @reports.filter(it => @tests[it.test].shopping_list == wanted.shopping_list)
  if own.is_empty() { return none }
  is_undone = own.filter(it => it.outcome is :failed).all(failure => {
    own.any(it => it.outcome is :worked and @tests[it.test].started > failure.sent)
  })

  if is_undone { :worked } else { :failed }
}

fn Model.has_failed_since(self, tested: Cooked) -> Bool {
  @reports.any(it => {
    it.outcome is :failed
      and it.sent > tested.started
      and @tests[it.test].shopping_list == tested.shopping_list
  })
}

fn Model.owes_a_test(self, version: Version) -> Bool {
  own = @reports.filter(it => @tests[it.test].version == version)
  last_failure = own.filter(it => it.outcome is :failed).map(it => it.sent).max() else return false
  not own.any(it => {
    tested = @tests[it.test]
    it.outcome is :worked
      and tested.started > last_failure
      and not @has_failed_since(tested)
      and not tested.has_large(@recipe.ratios)
  })
}

fn Model.is_covered(self, wanted: Cooked) -> Bool {
  if @owes_a_test(wanted.version) or wanted.has_large(@recipe.ratios) { return false }
  for told in @reports {
    tested = @tests[told.test]
    if told.outcome is :failed or @has_failed_since(tested) { continue }
    if not is_same_dish(tested, @recipe) or tested.has_large(@recipe.ratios) { continue }
    if @has_an_edit_failed_since(tested) and differs_per_serving(tested.recipe, @recipe) {
      continue
    }

    if @recipe.ratios.all(ratio => is_close(wanted, tested, ratio)) { return true }
  }

  false
}

fn Model.has_an_edit_failed_since(self, tested: Cooked) -> Bool {
  @reports.any(it => {
    it.outcome is :failed
      and it.sent > tested.started
      and differs_per_serving(tested.recipe, @tests[it.test].recipe)
  })
}

// Whether anything that both recipes have has other grams per serving.
fn differs_per_serving(one: Recipe, other: Recipe) -> Bool {
  one.ingredients.any(ours => {
    theirs =
      other.ingredients.first_where(it => plain(it.name) == plain(ours.name)) else return false
    (F64(ours.grams) / F64(one.makes) - F64(theirs.grams) / F64(other.makes)).abs() > 1e-9
  })
}

fn plain(name: Str) -> Text { name.trim().lower_ascii() }

fn is_same_dish(tested: Cooked, recipe: Recipe) -> Bool {
  if tested.recipe.ingredients.size != recipe.ingredients.size { return false }
  for at, line in tested.lines {
    was = tested.recipe.ingredients[at]
    now = recipe.ingredients.first_where(it => it.id == was.id) else return false
    is_weighed = line.amount.ends_with(" g")
    if plain(now.name) != plain(was.name) or now.unit != was.unit { return false }
    if not is_weighed and now.grams_per_unit != was.grams_per_unit { return false }

    its_ratios = recipe.ratios.filter(ratio => (ratio.first + ratio.second).has(was.id))
    margin = its_ratios.map(ratio => ratio.tolerance).min() else 0
    growth = (F64(now.grams) / F64(recipe.makes)) / (F64(was.grams) / F64(tested.recipe.makes))
    if (growth - 1.0).abs() * 100.0 > F64(margin) + 1e-9 { return false }
  }

  true
}

fn Cooked.has_large(self, ratios: [Ratio]) -> Bool {
  sides = ratios.map(it => it.first) + ratios.map(it => it.second)
  for at, ingredient in @recipe.ingredients {
    if @lines[at] == @rounded[at] { continue }
    before = grams_in(@rounded[at].amount, F64(ingredient.grams_per_unit))
    change = (grams_in(@lines[at].amount, F64(ingredient.grams_per_unit)) - before).abs() - 1e-9
    its_ratios = ratios.filter(ratio => (ratio.first + ratio.second).has(ingredient.id))
    margin = its_ratios.map(ratio => ratio.tolerance).min() else 0
    if change <= before * F64(margin) / 100.0 { continue }

    neighbors = sides.filter(side => side.has(ingredient.id)).flatten()
    var moved = 0.0
    for place, other in @recipe.ingredients {
      if place == at or other.unit is :cup or not neighbors.has(other.id) { continue }
      share = F64(other.grams) * F64(@version.makes) / F64(@recipe.makes)
      moved += (grams_in(@rounded[place].amount, F64(other.grams_per_unit)) - share).abs()
    }

    if change > moved or change > before / 4.0 { return true }
  }

  false
}

fn is_close(wanted: Cooked, tested: Cooked, ratio: Ratio) -> Bool {
  ours = wanted.grams_of(ratio.first) / wanted.grams_of(ratio.second)
  theirs = tested.grams_of(ratio.first) / tested.grams_of(ratio.second)
  (ours / theirs - 1.0).abs() * 100.0 <= F64(ratio.tolerance) + 1e-9
}

fn Cooked.grams_of(self, ids: [Int]) -> F64 {
  var total = 0.0
  for at, line in @lines {
    ingredient = @recipe.ingredients[at]
    if ids.has(ingredient.id) {
      total += grams_in(line.amount, F64(ingredient.grams_per_unit))
    }
  }

  total
}

fn grams_in(printed: Str, per_unit: F64) -> F64 {
  text = printed.replace(",", "")
  if text.strip_suffix(" g") is some(number) { return number.to_float() else panic("not a weight") }
  if text.to_int() is some(pieces) { return F64(pieces) * per_unit }
  F64(measure_out(text)) / 384.0 * per_unit
}
