// A recipe with all of its tests, and what follows from them. access.stet hands these out.
import ../share/recipe { Recipe, Yield }
import ../share/version { Measure, Version }
import ./card { Card }
import ./state { Trial }
import ./verdict { Finding, Verdict }

pub data Filed { id: Text, tester_id: Text, trial: Trial }

pub data Folder {
  id: Text,
  author_id: Text,
  recipe: Recipe,
  other_yields: List<Yield>,
  is_shelved: Bool = false,
  trials: List<Filed>,  // in the order that they were started
}

pub data Judged { card: Card, verdict: Verdict }

// From the smallest to the largest.
pub fn Folder.yields(self) -> List<Yield> {
  var yields = @other_yields.filter(makes => makes != @recipe.makes)
  yields.push(@recipe.makes)
  yields.sorted()
}

pub fn Folder.versions(self) -> List<Version> {
  @yields().flat_map(makes => Measure.all.map(measure => Version { makes, measure }))
}

// In the order that they were reported, which is the one that a verdict's position refers to.
pub fn Folder.reported(self) -> List<Filed> {
  @trials.filter(it => it.trial.report is not none).sorted_by(it => it.trial.report?.id else "")
}

pub fn Folder.findings(self) -> List<Finding> {
  @reported().map(it => Finding { card: it.trial.sheet.card, has_worked: it.trial.has_worked() })
}

// The ids of the successes whose amounts have failed since.
pub fn Folder.overturned(self) -> Set<Text> {
  var ids = Set<Text>()
  findings = @findings()
  for at, filed in @reported() {
    if findings[at].has_worked and verdict.is_overturned(findings, at) { ids.add(filed.id) }
  }

  ids
}

// Every version as the recipe is now.
pub fn Folder.judged(self) -> List<Judged> {
  findings = @findings()
  @versions().map(version => {
    card = Card(@recipe, version)
    Judged { card, verdict: verdict.judge(card, @recipe.ratios, findings) }
  })
}

// The versions that readers get.
pub fn Folder.released(self) -> List<Judged> {
  claim every it in result { @has_earned_release(it.card) }

  if @is_shelved { [] } else { @judged().filter(it => it.verdict.is_released()) }
}

// The card is the recipe's as it is now, and the sheet of a test that worked supports it.
pub spec fn Folder.has_earned_release(self, card: Card) -> Bool {
  not @is_shelved and card == Card(@recipe, card.version) and any filed in @trials {
    filed.trial.report?.outcome == :worked
      and verdict.supports(filed.trial.sheet.card, card, @recipe.ratios)
  }
}

pub fn find(judged: [Judged], version: Version) -> read Judged? {
  judged.first_where(it => it.card.version == version)
}
