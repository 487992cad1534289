// When a cook's tick is cleared, and when a reader is warned that the ingredients have changed.
// Both go by names' keys and not by positions, since neither new capitals nor a new order is a
// change.
import unicode
import ../../share/printed { Printed }
import ../../share/version { Version }
import ../../src/published { Edition }

// ## What has been shown

// One version's amounts by their names' keys, for the recipe with this id.
data Listing { id: Text, version: Version, amounts: Map<Text, Text> }

fn Listing.new(id: Str, edition: Edition) -> Listing {
  amounts = Map.of(edition.lines, line => (unicode.name_key(line.name), line.amount))
  Listing { id, version: edition.version, amounts }
}

// `is_dismissed` is true once the reader has said that they know it has changed.
data Sighting { listing: Listing, is_dismissed: Bool = false }

// All that the cookbook has shown since the page was loaded, first or in brackets. No view can hold
// these, since an edit may take a version or its whole screen away until it has been tested again.
var sightings = List<Sighting>()

fn Listing.is_of(self, id: Str, version: Version) -> Bool { @id == id and @version == version }

fn last_shown(id: Str, version: Version) -> Listing? {
  @sightings.last_where(it => it.listing.is_of(id, version))?.listing
}

// The version that a reader has open, and the same yield in the other measure. Someone may be
// cooking from the brackets, so once those are gone, `other` is what they last said.
pub type Reading { chosen: Listing, other: Listing? }

pub fn Reading.new(id: Str, chosen: Edition, other: Edition?) -> Reading {
  Reading {
    chosen: Listing(id, chosen),
    other: other.map(it => Listing(id, it)) else last_shown(id, chosen.version.in_other_measure()),
  }
}

pub fn Reading.has_had_brackets(self) -> Bool { @other is not none }

fn Reading.listings(self) -> List<Listing> {
  if @other is some(other) { [@chosen, other] } else { [@chosen] }
}

// A version is added whenever it differs from its last sighting, and nothing is ever removed.
pub fn remember(reading: Reading) {
  for listing in reading.listings() {
    if last_shown(listing.id, listing.version) != listing { @sightings.push(Sighting { listing }) }
  }
}

// ## The warning

pub fn needs_warning(reading: Reading) -> Bool {
  @sightings.any(it => not it.is_dismissed and reading.contradicts(it.listing))
}

pub fn dismiss_warning(reading: Reading) {
  for edit it in @sightings {
    if reading.contradicts(it.listing) { it.is_dismissed = true }
  }
}

fn Reading.contradicts(self, earlier: Listing) -> Bool {
  @listings().any(it => it.is_of(earlier.id, earlier.version) and it.amounts != earlier.amounts)
}

// ## The ticks

// A tick lasts as long as its row's key, even through Back. So the key has all that clears one. It
// counts the changes in brackets, since brackets that only appear or go aren't a change.
pub data TickKey { name_key: Text, amount: Text, changes_in_brackets: Int }

pub data Row { key tick: TickKey, line: Printed, bracketed: Text? = none }

// `others` are the lines that go in brackets, if there are any now.
pub fn rows_for_reader(reading: Reading, lines: [Printed], others: [Printed]) -> List<Row> {
  lines.map(line => Row {
    tick: key_of(line, other: reading.other),
    line,
    bracketed: line.in_brackets(others),
  })
}

pub fn rows_for_sheet(lines: [Printed]) -> List<Row> {
  lines.map(line => Row { tick: key_of(line), line })
}

fn key_of(line: Printed, other: Listing? = none) -> TickKey {
  name_key = unicode.name_key(line.name)
  changes_in_brackets = if other is some(latest) { count_changes(latest, name_key) } else { 0 }
  TickKey { name_key, amount: line.amount, changes_in_brackets }
}

// How often an ingredient's amount has been seen to change in this version, up to `latest`.
fn count_changes(latest: Listing, name_key: Str) -> Int {
  earlier =
    @sightings.filter(it => it.listing.is_of(latest.id, latest.version)).map(it => it.listing)
  amounts = (earlier + [latest]).filter_map(it => it.amounts.get(name_key))
  var changes = 0
  for at in 1..amounts.size {
    if amounts[at] != amounts[at - 1] { changes += 1 }
  }

  changes
}
