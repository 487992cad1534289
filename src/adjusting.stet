// What an author does to one version's amounts.
import calls { Seen }
import server/backend { User }
import server/private_rows { Private }
import ../share/amount { Amount }
import ../share/version { Status, Version }
import ./access
import ./adjustment { Adjustment, card_with }
import ./card { Card, can_measure }
import ./explanation
import ./roles { Role }
import ./state { Entry, State, inside }

// `amounts` has one for each line of the card that was seen. A line is put back by giving it its
// rounded amount.
export mutation save(
  user: User,
  edit db: State,
  id: Text,
  seen: Seen<Card>,
  amounts: List<Amount>,
) {
  claim succeeds == may_save(old db, user, id, seen.value, amounts)

  // The version then has the amounts that were sent. Every recipe that's saved is sound.
  claim if succeeds and db.recipes.row(id) is some(row) and inside(row).recipe.is_sound() {
    card = card_with(inside(row).recipe, seen.value.version, inside(row).adjustments)
    card.lines.map(line => line.amount) == amounts
  }

  // No test changes, and nor does another recipe, or another version of this one.
  claim identical(db.trials, old db.trials) and db.recipes.differs_only_at(old db.recipes, id)
  claim if succeeds {
    (old db).recipes.row(id) is some(before)
      and db.recipes.row(id) is some(after)
      and only_adjusts(inside(before), inside(after), seen.value.version)
  }

  folder = access.own_folder(db, user, id)
  version = seen.value.version
  check_offered(folder.entry, version)
  seen.check_unchanged(
    folder.card(version),
    message: "This version's amounts have just changed. Check them, and then try again.",
  )

  entry = Entry { ..folder.entry, adjustments: adjustments_with(folder.entry, version, amounts) }
  db.recipes.put(id, Private(user.id, entry))
}

spec fn may_save(db: State, user: User, id: Text, seen: Card, amounts: [Amount]) -> Bool {
  row = db.recipes.row(id) else return false
  entry = inside(row)
  user.role >= Role.author.rank()
    and row.owner == user.id
    and entry.has_yield(seen.version.makes)
    and seen == card_with(entry.recipe, seen.version, entry.adjustments)
    and are_allowed(amounts, Card(entry.recipe, seen.version))
}

spec fn are_allowed(amounts: [Amount], rounded: Card) -> Bool {
  amounts.size == rounded.lines.size and every at, line in rounded.lines {
    can_measure(amounts[at], line.ingredient, rounded.version.measure)
      and line.amount.count() <= 2 * amounts[at].count() <= 4 * line.amount.count()
  }
}

// Each is either set against a line of `rounded`, or is another version's and was there before.
spec fn are_kept_or_current(after: [Adjustment], before: [Adjustment], rounded: Card) -> Bool {
  every it in after {
    if it.version == rounded.version {
      any line in rounded.lines { it.is_for(line) }
    } else {
      before.has(it)
    }
  }
}

spec fn only_adjusts(before: Entry, after: Entry, version: Version) -> Bool {
  after.recipe == before.recipe
    and after.other_yields == before.other_yields
    and are_kept_or_current(after.adjustments, before.adjustments, Card(after.recipe, version))
    and every other: Version {
      other == version
        or card_with(after.recipe, other, after.adjustments)
          == card_with(before.recipe, other, before.adjustments)
    }
}

pub data Forecast { status: Status, reason: Text }

// Where the version would stand if these amounts were saved. It refuses the ones that `save` would.
export query forecast(
  user: User,
  db: State,
  id: Text,
  version: Version,
  amounts: List<Amount>,
) -> Forecast {
  var folder = access.own_folder(db, user, id)
  check_offered(folder.entry, version)
  folder.entry.adjustments = adjustments_with(folder.entry, version, amounts)
  judged = folder.judged_version(version)
  Forecast { status: judged.verdict.status(), reason: explanation.reason(db, folder, judged) }
}

fn check_offered(entry: Entry, version: Version) {
  if not entry.offers(version.makes) { fail calls.invalid("You no longer offer that yield.") }
}

// All of the recipe's adjustments, once this version has these amounts.
fn adjustments_with(entry: Entry, version: Version, amounts: [Amount]) -> List<Adjustment> {
  claim succeeds == are_allowed(amounts, Card(entry.recipe, version))
  claim if succeeds {
    are_kept_or_current(result, entry.adjustments, Card(entry.recipe, version))
  }

  claim if succeeds {
    every other: Version {
      other == version
        or result.filter(it => it.version == other)
          == entry.adjustments.filter(it => it.version == other)
    }
  }

  claim if succeeds and entry.recipe.is_sound() {
    card_with(entry.recipe, version, result).lines.map(line => line.amount) == amounts
  }

  others = entry.adjustments.filter(it => it.version != version)
  own = adjustments_to(Card(entry.recipe, version), amounts)
  prove every other: Version {
    other == version
      or (others + own).filter(it => it.version == other)
        == entry.adjustments.filter(it => it.version == other)
  } by {
    others_stay(entry.adjustments, own, version, other)
  }

  others + own
}

proof fn others_stay(before: [Adjustment], own: [Adjustment], version: Version, other: Version) {
  require other != version and every it in own { it.version == version }

  spec after = before.filter(it => it.version != version) + own
  claim after.filter(it => it.version == other) == before.filter(it => it.version == other)
}

fn adjustments_to(rounded: Card, amounts: [Amount]) -> List<Adjustment> {
  claim if succeeds {
    every it in result {
      it.version == rounded.version
        and any at, line in rounded.lines { it.is_for(line) and it.amount == amounts.get(at) }
    }
  }

  claim if succeeds {
    every at, line in rounded.lines {
      amounts.get(at) == line.amount or any it in result { it.is_for(line) }
    }
  }

  if amounts.size != rounded.lines.size { fail calls.invalid("Give each ingredient one amount.") }
  var adjustments = List<Adjustment>()
  for at, line in rounded.lines {
    amount = amounts[at]
    if amount == line.amount { continue }
    if not adjustment.is_allowed(amount, line.amount) {
      fail calls.invalid(adjustment.refusal(amount, line))
    }

    adjustments.push(Adjustment {
      version: rounded.version,
      ingredient_id: line.ingredient.id,
      rounded: line.amount,
      amount,
    })
  }

  adjustments
}
