// A reader's ticks and warning, whatever changes and however they come back to the recipe. What's
// expected comes only from the text that the page has shown.
import test_tabs { BrowserTab }
import server/scenarios { wait }
import ../share/amount { Amount }
import ../share/version { Measure }
import ./account { joined }
import ./cast { Cast, tested_muffins }
import ./ingredient_list { bold_amounts, names, other_amounts, tick, ticked }
import ./main { play }

with scenarios, test_tabs

// The reader has 24 muffins in cups open.
type Change =
  | nothing
  | sugar_in_brackets  // by a little, so that the grams stay covered
  | sugar_in_bold
  | untested_sugar  // by a lot, which takes the brackets away
  | recapitalize    // every name, which also gains or loses a space
  | reorder
  | grams_fail
  | grams_work

type Return = stay | back | forward | link | past_the_grams | hidden_tab | reload

// Gives the sugar the first of these amounts, or the second if it has that already.
fn toggle_sugar(cast: Cast, measure: Measure, first: Amount, second: Amount) {
  has_first = cast.amount_of(24, measure, "sugar") == first.text()
  cast.adjust(24, measure, [("sugar", if has_first { second } else { first })])
}

fn make(cast: Cast, change: Change) {
  match change {
    :nothing => {}
    :sugar_in_brackets => toggle_sugar(cast, :grams, :weighed(3_250), :weighed(3_200))
    :sugar_in_bold => toggle_sugar(cast, :cups, :spooned(648), :spooned(624))
    :untested_sugar => toggle_sugar(cast, :grams, :weighed(4_000), :weighed(4_100))
    :recapitalize => cast.revise(recipe => {
      for edit it in recipe.ingredients {
        it.name = if it.name.ends_with(" ") { plain(it.name) } else { "{it.name.upper_ascii()} " }
      }
    })
    :reorder => cast.revise(it => it.ingredients.push(it.ingredients.remove(0)))
    :grams_fail => cast.cook(24, :grams, :failed)
    :grams_work => cast.cook(24, :grams, :worked)
  }

  wait(5s)
}

// Makes the change while the reader is wherever they go.
fn leave_and_return(cast: Cast, tab: BrowserTab, way: Return, change: Change) {
  match way {
    :stay => make(cast, change)
    :back => {
      tab.click("Cookbook")
      make(cast, change)
      tab.back()
    }
    :forward => {
      tab.back()
      make(cast, change)
      tab.forward()
    }
    :link => {
      tab.click("Cookbook")
      make(cast, change)
      open_24(tab, "Cups")
    }
    :past_the_grams => {
      tab.click("Cookbook")
      make(cast, change)
      if cast.inspect(24, :grams).status.is_released() {
        open_24(tab, "Grams")
        tab.back()
      }

      tab.back()
    }
    :hidden_tab => {
      tab.hide()
      make(cast, change)
      tab.show()
    }
    :reload => {
      make(cast, change)
      tab.reload()
    }
  }

  wait(5s)
}

fn open_24(tab: BrowserTab, measure: Str) {
  tab.click("Blueberry buttermilk muffins")
  tab.click("24 muffins")
  tab.click(measure)
}

// `other` is none while the brackets are away.
data Row { name: Text, amount: Text, other: Text?, is_ticked: Bool }

fn plain(name: Str) -> Text { name.trim().lower_ascii() }

fn rows(tab: BrowserTab) -> List<Row> {
  (listed, bold, others, ticks) = (names(tab), bold_amounts(tab), other_amounts(tab), ticked(tab))
  List.filled_by(listed.size, at => Row {
    name: plain(listed[at]),
    amount: bold[at],
    other: others.map(it => it[at]),
    is_ticked: ticks.has(listed[at]),
  })
}

// Before each change, the reader ticks every line but the salt's.
fn check(rounds: [(Return, Change)]) {
  cast = tested_muffins()
  tab = joined("rae").open_tab("/")
  open_24(tab, "Cups")
  var last_other = Map<Text, Text>()
  for (way, change) in rounds {
    before = rows(tab)
    for row in before {
      if not row.is_ticked and row.name != "fine salt" { tick(tab, [row.name]) }
      if row.other is some(other) { last_other[row.name] = other }
    }

    leave_and_return(cast, tab, way, change)
    after = rows(tab)
    expect after.size == 8
    changed = after.filter(row => {
      not before.any(it => (it.name, it.amount) == (row.name, row.amount))
        or (row.other is some(other) and (last_other.get(row.name) else other) != other)
    })

    expect not changed.any(row => row.is_ticked)
    if way is :reload {
      last_other = Map()  // The page has started afresh.
      continue
    }

    // A link starts the version with no ticks.
    if way is not :link {
      expect after.all(row => row.is_ticked == (row.name != "fine salt" and not changed.has(row)))
    }

    expect tab.is_visible("Got it") == not changed.is_empty()
    if not changed.is_empty() { tab.click("Got it") }
  }
}

test "each way of coming back clears just the ticks of the lines that have changed" {
  set_time_limit(2m)
  play(() => {
    way = each(Return.all)
    check((Change.all[..] + Change.all).map(change => (way, change)))
  })
}

type Rounds = List<(Return, Change)> where 6 <= it.size <= 12

test "that's still so for any mix of changes and ways of coming back" (rounds: Rounds) {
  set_time_limit(2m)
  play(() => check(rounds))
}
