// A recipe with all of its tests, and what follows from them. access.stet hands these out.
import ../share/recipe { Yield }
import ../share/version { Measure, Version }
import ./adjustment { card_with }
import ./card { Card }
import ./finding { Finding }
import ./promise
import ./state { Entry, Trial }
import ./verdict { Verdict }

pub data Filed { id: Text, tester_id: Text, trial: Trial }

pub data Folder {
  id: Text,
  author_id: Text,
  entry: Entry,
  is_shelved: Bool = false,
  trials: List<Filed>,  // in the order that they were started
}

pub data Judged { card: Card, verdict: Verdict }

// A version's amounts as they are now.
pub fn Folder.card(self, version: Version) -> Card {
  card_with(@entry.recipe, version, @entry.adjustments)
}

// From the smallest to the largest.
pub fn Folder.yields(self) -> List<Yield> {
  claim every makes: Yield { result.has(makes) == @entry.has_yield(makes) }

  var yields = @entry.other_yields.filter(makes => makes != @entry.recipe.makes)
  yields.push(@entry.recipe.makes)
  yields.sorted()
}

pub fn Folder.versions(self) -> List<Version> {
  claim every version: Version { result.has(version) == @entry.has_yield(version.makes) }

  @yields().flat_map(makes => Measure.all.map(measure => Version { makes, measure }))
}

// In the order that they were reported, which is the one that a verdict's position refers to.
pub fn Folder.reported(self) -> List<Filed> {
  claim promise.are_the_reported(result, @trials)
  claim every at in 1..result.size { report_id(result[at - 1]) <= report_id(result[at]) }

  @trials.filter(it => it.trial.report is not none).sorted_by(report_id)
}

fn report_id(filed: Filed) -> Text { filed.trial.report?.id else "" }

pub fn Folder.findings(self) -> List<Finding> {
  claim promise.are_findings_of(result, @reported())

  @reported().map(it => Finding {
    card: it.trial.sheet.card,
    has_worked: it.trial.has_worked(),
    started: it.id,
    reported: report_id(it),
  })
}

// Every version as the recipe is now.
pub fn Folder.judged(self) -> List<Judged> {
  claim result.map(it => it.card.version) == @versions()
  claim every it in result { @is_fair(it) and @entry.has_yield(it.card.version.makes) }
  claim every version: Version {
    if @entry.has_yield(version.makes) {
      any it in result { it.card.version == version }
    }
  }

  findings = @findings()
  @versions().map(version => @judge(version, findings))
}

pub fn Folder.judged_version(self, version: Version) -> Judged { @judge(version, @findings()) }

fn Folder.judge(self, version: Version, findings: [Finding]) -> Judged {
  proved require promise.are_findings_of(findings, @reported())
  claim result.card.version == version and @is_fair(result)

  card = @card(version)
  proof promise.support_agrees(card, @entry.recipe.ratios, findings, @reported(), @trials)
  proof promise.own_tests_agree(card, findings, @reported(), @trials)
  proof promise.hold_agrees(version, @entry.recipe.ratios, findings, @reported(), @trials)
  Judged { card, verdict: verdict.judge(card, @entry.recipe.ratios, findings) }
}

// The card is the recipe's as it is now, and the verdict is the one that the saved tests call for.
pub spec fn Folder.is_fair(self, judged: Judged) -> Bool {
  (card, status) = (judged.card, judged.verdict.status())
  is_deserved = promise.is_deserved(card, @entry.recipe.ratios, @trials)
  card == @card(card.version)
    and (status is :tested | :covered) == is_deserved
    and (status is :tested) == (is_deserved and promise.was_cooked(card, @trials))
    and (status is :failed) == promise.stands_failed(card, @trials)
}

// The versions that readers get.
pub fn Folder.released(self) -> List<Judged> {
  claim result.map(it => it.card.version) == @earned_versions()
  claim every it in result { @is_fair(it) and @has_earned_release(it.card.version) }
  claim every version: Version {
    if @has_earned_release(version) {
      any it in result { it.card.version == version }
    }
  }

  if @is_shelved { [] } else { @judged().filter(it => it.verdict.is_released()) }
}

pub spec fn Folder.earned_versions(self) -> [Version] {
  @versions().filter(version => @has_earned_release(version))
}

pub spec fn Folder.has_earned_release(self, version: Version) -> Bool {
  not @is_shelved
    and @entry.has_yield(version.makes)
    and promise.is_deserved(@card(version), @entry.recipe.ratios, @trials)
}

pub fn find(judged: [Judged], version: Version) -> read Judged? {
  judged.first_where(it => it.card.version == version)
}
