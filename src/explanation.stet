// Every sentence in which the desk says why a version stands as it does, or what a test counts for.
import ../share/amount { tenths_text }
import ../share/percent
import ./account
import ./carryover { Change, Move }
import ./cover { Check, Comparison, Obstacle }
import ./finding { Finding }
import ./folder { Filed, Folder, Judged }
import ./leeway
import ./matching
import ./state { State }
import ./verdict { Verdict }

// ## A version's reason

// It gives the verdict, and then at most one remark.
pub fn reason(db: State, folder: Folder, judged: Judged) -> Text {
  reported = folder.reported()
  why = verdict_text(db, reported, judged.verdict)
  match remark_on(folder, judged) {
    none => why
    some(:large(name)) => "{why} The adjustment to {name} is a large one."
    some(:switched(name, at)) => "{why} The author has switched {name} between cups and whole pieces since {test_text(db, reported[at])}."
  }
}

fn verdict_text(db: State, reported: [Filed], verdict: Verdict) -> Text {
  match verdict {
    :worked(at) => "{tester(db, reported[at])} cooked exactly these amounts, and they worked."
    :failed(at) => "{tester(db, reported[at])} cooked exactly these amounts, and they didn't work."
    :held_back(at) => "{test_text(db, reported[at])} failed, with other amounts. No other test can cover this version until it has been cooked again and has worked."
    :large(_) => "Only a test of exactly these amounts can release them."
    :covered(at) => "Every ratio is within tolerance of {test_text(db, reported[at])}."
    :pinned(_, failure) => "{test_text(db, reported[failure])} failed, with other grams per serving than the success that would cover this version. That success now only covers its own grams per serving."
    :moved(at, move) => "The nearest success is {test_text(db, reported[at])}. {move_text(move)}"
    :drifted(at) => "It's too far from the nearest success, {test_text(db, reported[at])}."
    :untested => "No successful test counts for these amounts yet."
  }
}

// Something in a version's way that its verdict doesn't name. Each has an ingredient's name.
type Remark = large(name: Text) | switched(name: Text, success: Size)

// Only a version that needs a test gets one, and a large adjustment wins over a switch.
fn remark_on(folder: Folder, judged: Judged) -> Remark? {
  if judged.verdict.status() is not :needs_test { return none }
  (card, ratios) = (judged.card, folder.entry.recipe.ratios)
  if leeway.first_large(card, ratios) is some(name) { return :large(name) }

  // No verdict rests on a success from before a switch, so this looks for the latest. It has to be
  // otherwise near enough, unless the desk has no other reason to give.
  checks: List<Check> = if judged.verdict is :untested {
    [:overturned]
  } else {
    [:overturned, :drifted, :moved]
  }

  findings = folder.findings()
  for at, it in reverse findings {
    if not it.has_worked { continue }
    name = carryover.first_switched(it.card, card) else continue
    if Comparison(findings, at, card, ratios).first_obstacle(checks) is none {
      return :switched(name, at)
    }
  }

  none
}

fn tester(db: State, filed: Filed) -> Text { account.name_of(db, filed.tester_id) }

fn test_text(db: State, filed: Filed) -> Text {
  "{tester(db, filed)}'s test of {filed.trial.sheet.label}"
}

// ## A test's caveat

// The warning on its sheet and in the log. It gives the first obstacle in the test itself, and then
// the first in the recipe as it is now. If the test is overturned, nothing else matters.
pub fn caveat(folder: Folder, filed: Filed, findings: [Finding]) -> Text? {
  // A failure could never cover anything, so it's only told how the recipe has been edited.
  has_failed = filed.trial.report?.outcome == :failed
  of_the_test: List<Check> = if has_failed { [] } else { [:overturned, :large] }
  of_the_recipe: List<Check> = if has_failed {
    [:changed, :moved]
  } else {
    [:changed, :moved, :pinned]
  }

  (tested, ratios) = (filed.trial.sheet.card, folder.entry.recipe.ratios)
  current = folder.card(tested.version)
  comparison = Comparison { tested, started: filed.id, card: current, ratios, findings }
  var sentences = List<Text>()
  if comparison.first_obstacle(of_the_test) is some(obstacle) {
    if obstacle is :overturned { return obstacle_text(obstacle) }
    sentences.push(obstacle_text(obstacle))
  }

  if comparison.first_obstacle(of_the_recipe) is some(obstacle) {
    sentences.push(obstacle_text(obstacle))
  } else if not matching.has_same_amounts_by_name(tested, current) {
    sentences.push(
      "The author has changed the amounts since. This test counts for the ones on its sheet."
    )
  }

  if sentences.is_empty() { none } else { sentences.join(" ") }
}

fn obstacle_text(obstacle: Obstacle) -> Text {
  match obstacle {
    :overturned => "These amounts were reported to have failed after this test was started. So it releases nothing, and can't undo that failure. A new test can."
    :large(name) => "The adjustment to {name} is a large one, so a success counts only for these very amounts. It covers nothing else, and lifts no hold after a failure."
    :changed(change) => "{change_text(change)} So this test can't cover any other amounts."
    :moved(move) => "{move_text(move)} So this test can't cover any other amounts."
    :pinned(_) => "Other grams per serving have failed since this test was started. So it covers no other amounts until the recipe has its grams per serving again."
    :drifted => panic("drift differs for each version, so a caveat doesn't look for it")
  }
}

// ## What has happened to an ingredient since a test

fn change_text(change: Change) -> Text {
  match change {
    :added(name) => "It was cooked without {name}."
    :removed(name) => "It had {name}, which the recipe no longer does."
    :reentered(name) => "{name} has since been entered as a new ingredient."
    :switched(name) => "The author has since switched {name} between cups and whole pieces."
    :reweighed(name) => "The weight of a cup or a piece of {name} has changed since."
  }
}

fn move_text(move: Move) -> Text {
  margin =
    move.margin else return "The amount of {move.name} has changed since, and no ratio covers that."
  moved = "{move.name} has changed by {percent.signed(move.distance)} a serving since"
  "{moved}, which is past its margin of {tenths_text(margin.units)}%."
}
