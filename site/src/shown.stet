// The amounts that the cookbook has shown since the page was loaded, first or in brackets. No view
// can hold these, since an edit may take a version or its whole screen away until it has been
// tested again.
import unicode
import ../../share/printed { Printed, amount_named }
import ../../share/version { Version }

// One version's amounts, for the recipe with this id. Its lines have their names' keys, and are
// sorted by those, since neither new capitals nor a new order is a change.
pub type Listing { id: Text, pub readonly version: Version, lines: List<Printed> }

pub fn Listing.new(id: Str, version: Version, lines: [Printed]) -> Listing {
  keyed = lines.map(line => Printed { ..line, name: unicode.name_key(line.name) })
  Listing { id, version, lines: keyed.sorted_by(line => line.name[..]) }
}

fn Listing.is_of(self, id: Str, version: Version) -> Bool { @id == id and @version == version }

fn Listing.contradicts(self, others: [Listing]) -> Bool {
  others.any(other => @is_of(other.id, other.version) and @lines != other.lines)
}

// `is_dismissed` is true once the reader has said that they know it has changed.
data Sighting { listing: Listing, is_dismissed: Bool = false }

// A version is added whenever it differs from its last sighting, and nothing is ever removed.
var sightings = List<Sighting>()

pub fn last(id: Str, version: Version) -> Listing? {
  @sightings.last_where(it => it.listing.is_of(id, version))?.listing
}

pub fn remember(listings: [Listing]) {
  for listing in listings {
    if last(listing.id, listing.version) != listing { @sightings.push(Sighting { listing }) }
  }
}

pub fn has_changed(listings: [Listing]) -> Bool {
  @sightings.any(it => not it.is_dismissed and it.listing.contradicts(listings))
}

pub fn dismiss(listings: [Listing]) {
  for edit it in @sightings {
    if it.listing.contradicts(listings) { it.is_dismissed = true }
  }
}

// How often an ingredient's amount has been seen to change in this version, up to `latest`.
pub fn count_changes(latest: Listing, name: Str) -> Int {
  earlier =
    @sightings.filter(it => it.listing.is_of(latest.id, latest.version)).map(it => it.listing)
  key = unicode.name_key(name)
  amounts = (earlier + [latest]).filter_map(it => amount_named(it.lines, key))
  var changes = 0
  for at in 1..amounts.size {
    if amounts[at] != amounts[at - 1] { changes += 1 }
  }

  changes
}
