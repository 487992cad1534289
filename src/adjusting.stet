// What an author does to one version's amounts.
import calls { Seen }
import server/backend { User }
import server/private_rows { Private }
import ../share/amount { Amount }
import ../share/version { Status, Version }
import ./access
import ./adjustment { Adjustment }
import ./card { Card }
import ./folder { Folder }
import ./inspection
import ./state { Entry, State }

// `amounts` has one for each line of the card that was seen. A line is put back by giving it its
// rounded amount.
export mutation save(
  user: User,
  edit db: State,
  id: Text,
  seen: Seen<Card>,
  amounts: List<Amount>,
) {
  folder = access.own_folder(db, user, id)
  version = seen.value.version
  check_offered(folder, version)
  seen.check_unchanged(
    folder.card(version),
    message: "This version's amounts have just changed. Check them, and then try again.",
  )

  entry = Entry { ..folder.entry(), adjustments: adjustments_with(folder, version, amounts) }
  db.recipes.put(id, Private(user.id, entry))
}

pub data Forecast { status: Status, reason: Text }

// Where the version would stand if these amounts were saved. It refuses the ones that `save` would.
export query forecast(user: User, db: State, id: Text, version: Version, amounts: List<Amount>) -> Forecast {
  var folder = access.own_folder(db, user, id)
  check_offered(folder, version)
  folder.adjustments = adjustments_with(folder, version, amounts)
  judged = folder.judged_version(version)
  Forecast { status: judged.verdict.status(), reason: inspection.reason_for(db, folder, judged) }
}

fn check_offered(folder: Folder, version: Version) {
  if not folder.yields().has(version.makes) {
    fail calls.invalid("You no longer offer that yield.")
  }
}

// All of the recipe's adjustments, once this version has these amounts.
fn adjustments_with(folder: Folder, version: Version, amounts: [Amount]) -> List<Adjustment> {
  others = folder.adjustments.filter(it => it.version != version)
  others + adjustments_to(Card(folder.recipe, version), amounts)
}

fn adjustments_to(rounded: Card, amounts: [Amount]) -> List<Adjustment> {
  if amounts.size != rounded.lines.size { fail calls.invalid("Give each ingredient one amount.") }
  var adjustments = List<Adjustment>()
  for at, line in rounded.lines {
    amount = amounts[at]
    if amount == line.amount { continue }
    if not adjustment.is_allowed(amount, line.amount) {
      fail calls.invalid(adjustment.refusal(amount, line))
    }

    adjustments.push(Adjustment {
      version: rounded.version,
      ingredient_id: line.ingredient.id,
      rounded: line.amount,
      amount,
    })
  }

  adjustments
}
