import calls { Seen }
import test_tabs { BrowserTab, css }
import server/scenarios { anonymous, becomes_true, kill, move_clock, start, wait }
import ../share/recipe { Recipe, Tenths, pancakes }
import ../share/version { Outcome }
import ./account { joined }
import ./adjustment { card_with }
import ./card { card_of }
import ./cast { Cast }
import ./ingredient_list { bold_amounts, ingredients, other_amounts }
import ./main { play }
import ./model { Call, History, Model }
import ./offers
import ./recipes
import ./trials
import ./adjusting

with scenarios

test "a recipe appears once a test has worked, with just the versions that it covers"
    with test_tabs {
  play(() => {
    cast = Cast()
    _ = cast.ann.send(Server.recipes.add(Recipe { ..pancakes(), title: "Blini" }))
    (tab, trial) = (joined("rae").open_tab("/"), cast.start(10, :grams))
    expect tab.has_text(css(".empty"), "Nothing has passed its test yet.")
    cast.report(trial, :worked)
    expect becomes_true(15s, () => tab.texts(css(".teaser h2")) == ["Pancakes"])
    expect tab.texts(css(".facts li")) == ["10 or 20 pancakes", "In grams or cups"]
    tab.type("Search", "waffle")
    expect tab.is_visible("No recipe matches that.")
    tab.type("Search", "sunday")

    tab.click("Pancakes")
    expect ingredients(tab) == ["Flour 200 g", "Milk 300 g", "Eggs 3", "Salt 3 g"]
    expect tab.has_text(css(".assurance"), "10 pancakes in grams. These exact amounts were tested")
    expect tab.texts(css("[aria-label=Yield] button")) == ["10 pancakes", "20 pancakes"]
    tab.click("Cups")
    tab.click("20 pancakes")
    expect ingredients(tab) == ["Flour 3⅓ cups", "Milk 2½ cups", "Eggs 6", "Salt 1 tsp"]
    expect tab.has_text(css(".assurance"), "20 pancakes in cups. The ratios that matter are within")

    tab.visit("/recipes/{cast.id}?makes=5&measure=cups")
    expect tab.has_text(css(".alert"), "That version isn't available") and ingredients(tab) == []
  })
}

test "a version that fails is taken away, and no other slips into its place" with test_tabs {
  play(() => {
    cast = Cast()
    cast.cook(20, :cups, :worked)
    tab = joined("rae").open_tab("/recipes/{cast.id}")
    expect ingredients(tab)[0] == "Flour 200 g"
    cast.cook(10, :grams, :failed)
    expect becomes_true(15s, () => ingredients(tab) == []) and tab.is_disabled("Grams")
    tab.click("Cups")
    expect ingredients(tab)[0] == "Flour 1⅔ cups"
  })
}

test "a reader who is cooking is told if the amounts change" with test_tabs {
  play(() => {
    cast = Cast()
    cast.cook(10, :grams, :worked)
    tab = joined("rae").open_tab("/recipes/{cast.id}")
    tab.click("20 pancakes")
    expect tab.count(css(".alert")) == 0
    cast.revise(it => it.ingredients[1].grams = 310)
    expect becomes_true(15s, () => ingredients(tab)[1] == "Milk 620 g")
    expect tab.has_text(css(".alert"), "The author has changed these ingredients")

    // Once that's acknowledged, even a change back is news.
    tab.click("Got it")
    expect tab.count(css(".alert")) == 0
    cast.revise(it => it.ingredients[1].grams = 300)
    expect becomes_true(15s, () => ingredients(tab)[1] == "Milk 600 g")
    expect tab.has_text(css(".alert"), "The author has changed these ingredients")
  })
}

test "a reader is still told if the new amounts had to wait for a test" with test_tabs {
  play(() => {
    cast = Cast()
    cast.cook(10, :grams, :worked)
    tab = joined("rae").open_tab("/recipes/{cast.id}")
    cast.revise(it => it.ingredients[1].grams = 400)
    expect becomes_true(15s, () => ingredients(tab) == [])
    cast.cook(10, :grams, :worked)
    expect becomes_true(15s, () => ingredients(tab).has("Milk 400 g"))
    expect tab.has_text(css("main"), "The author has changed these ingredients")
  })
}

// Of the three amounts of milk, a test of the first covers the second, and not the third.
type Milk = Int where 0 <= it <= 2

// The amounts on the page, under the name of their measure.
fn shown_by_measure(tab: BrowserTab) -> List<(Text, List<Text>)> {
  own = bold_amounts(tab)
  if own.is_empty() { return [] }
  (chosen, other) = if tab.address().contains("grams") { ("g", "cups") } else { ("cups", "g") }
  bracketed = other_amounts(tab) else return [(chosen, own)]
  [(chosen, own), (other, bracketed)]
}

type Interruption =
  | edit_milk(Milk)
  | edit_and_test(Milk)
  | test_fails
  | test_cups(Outcome)
  | adjust_grams(Milk)
  | toggle_shelved
  | switch_measure
  | browse_and_return

type Interruptions = List<Interruption> where it.size <= 12

test "a reader is warned just when they've seen other amounts for the yield that's open" (
  interruptions: Interruptions,
) with test_tabs {
  set_time_limit(2m)
  play(() => {
    cast = Cast()
    cast.cook(10, :grams, :worked)
    tab = joined("rae").open_tab("/recipes/{cast.id}")
    var seen = shown_by_measure(tab), is_shelved = false
    for interruption in interruptions {
      if interruption is :edit_milk(milk) | :edit_and_test(milk) {
        cast.revise(it => it.ingredients[1].grams = Tenths([300, 310, 400][milk]))
        wait(5s)
        seen.append(shown_by_measure(tab))
      }

      match interruption {
        :edit_and_test(_) | :test_fails if not is_shelved => {
          outcome: Outcome = if interruption is :test_fails { :failed } else { :worked }
          cast.cook(10, :grams, outcome)
        }
        :test_cups(outcome) if not is_shelved => cast.cook(10, :cups, outcome)
        :adjust_grams(milk) =>
          cast.adjust(10, :grams, [("milk", :weighed([3_000, 3_100, 4_000][milk]))])
        :toggle_shelved => {
          is_shelved = not is_shelved
          cast.ann.send(Server.offers.set_shelved(cast.id, is_shelved))
        }
        :switch_measure => {
          other = css("[aria-label=Measure] button:not([aria-pressed=true], :disabled)")
          if tab.count(other) == 1 { tab.click(other) }
        }
        :browse_and_return => {
          tab.click("Cookbook")
          tab.back()
        }
        else => {}
      }

      wait(5s)
      shown = shown_by_measure(tab)
      seen.extend(shown)
      has_changed = not shown.is_empty() and seen.any(a => seen.any(b => a.0 == b.0 and a.1 != b.1))
      expect tab.has_text(css("main"), "The author has changed these ingredients") == has_changed
    }
  })
}

test "a recipe opens at the released yield that's nearest to its own" with test_tabs {
  play(() => {
    cast = Cast()
    cast.cook(5, :cups, :worked)
    cast.cook(5, :grams, :failed)
    tab = joined("rae").open_tab("/")
    expect tab.texts(css(".facts li")) == ["5 pancakes", "In cups"]
    tab.click("Pancakes")
    expect ingredients(tab)
      == ["Flour ¾ cup + 1 tbsp", "Milk ½ cup + 2 tbsp", "Eggs 2", "Salt ¼ tsp"]

    cast.cook(10, :cups, :worked)
    tab.visit("/recipes/{cast.id}")
    expect tab.has_text(css(".assurance"), "10 pancakes in grams.")
  })
}

test "readers lose a recipe when it's edited past its test, shelved, or its report is taken back" {
  play(() => {
    (cast, rae) = (Cast(), joined("rae"))
    (trial, reading) = (cast.cook(10, :grams, :worked), Server.cookbook.recipe(cast.id))
    expect rae.send(reading).editions.size == 4
    expect anonymous().send(reading) fails e and e.kind is :signed_out

    match each(1, 2, 3, 4) {
      1 => cast.revise(it => it.ingredients[1].grams = 400)
      2 => cast.revise(it => it.ingredients[3].grams = 30)
      3 => cast.ann.send(Server.offers.set_shelved(cast.id, true))
      else => cast.take_back(trial)
    }

    expect rae.send(reading) fails e and e.message == "That recipe isn't in the cookbook right now."
    expect rae.send(Server.cookbook.contents()).is_empty()
  })
}

test "small edits can't walk a recipe away from what was tested" {
  play(() => {
    (cast, rae) = (Cast(), joined("rae"))
    cast.cook(10, :grams, :worked)
    cast.revise(it => it.ingredients[1].grams = 312)
    expect rae.send(Server.cookbook.recipe(cast.id)).editions[0].lines[1].amount == "312 g"
    cast.revise(it => it.ingredients[1].grams = 324)
    expect rae.send(Server.cookbook.contents()).is_empty()

    // The tolerance is the author's to set.
    cast.revise(it => it.ratios[0].tolerance = 8)
    expect rae.send(Server.cookbook.recipe(cast.id)).editions[0].lines[1].amount == "324 g"
  })
}

test "a later failure has the last word, even if its test began first and the clock is put back" {
  play(() => {
    (cast, rae) = (Cast(), joined("rae"))
    slow = cast.ann.send(Server.trials.start(cast.id, Seen.of(card_of(10, :grams))))
    cast.cook(10, :grams, :worked)
    expect rae.send(Server.cookbook.contents()).size == 1
    kill()
    move_clock(-1h)
    start([])
    cast.ann.send(Server.trials.report(slow, :failed, ""))
    expect rae.send(Server.cookbook.contents()).is_empty()
  })
}

test "only a test that's started after a failure undoes it, even if the clock is put back" {
  play(() => {
    (cast, rae) = (Cast(), joined("rae"))
    slow = cast.ann.send(Server.trials.start(cast.id, Seen.of(card_of(10, :grams))))
    for is_retested in [false, true] {
      kill()
      move_clock(-1h)
      start([])
      if is_retested {
        cast.cook(10, :grams, :worked)
      } else {
        cast.cook(10, :grams, :failed)
        cast.ann.send(Server.trials.report(slow, :worked, ""))
      }

      expect rae.send(Server.cookbook.contents()).is_empty() != is_retested
    }
  })
}

// `ids` has the id of each of the model's tests.
fn make_call(cast: Cast, call: Call, model: Model, edit ids: List<Text>) {
  match call {
    :saved(recipe) => cast.revise(it => it = recipe)
    :adjusted(version, amounts) => {
      seen = cast.inspect(version.makes, version.measure).card
      cast.ann.send(Server.adjusting.save(cast.id, Seen.of(seen), amounts))
    }
    :started(at, version) => {
      id = cast.start_from(card_with(model.recipe, version, model.adjustments))
      if at == ids.size { ids.push(id) }
      expect ids.find(id) == at
    }
    :reported(at, outcome) => cast.report(ids[at], outcome)
    :took_back(at) => cast.take_back(ids[at])
  }
}

test "the server gives a reader what the plain model does, even after a crash" (
  events: History,
  crash_at: u8,
) {
  set_time_limit(2m)
  play(() => {
    (cast, rae) = (Cast(), joined("rae"))
    var model = Model {}, ids = List<Text>()
    cast.revise(it => it = copy model.recipe)
    for call in model.apply(:cook(1, :grams, :worked)) { make_call(cast, call, model, edit ids) }
    for at, event in events {
      if at == Int(crash_at) % events.size {
        kill()
        start([])
      }

      for call in model.apply(event) { make_call(cast, call, model, edit ids) }
      (reading, deserved) = (Server.cookbook.recipe(cast.id), model.editions())
      expect rae.send(Server.cookbook.contents()).is_empty() == deserved.is_empty()
      if deserved.is_empty() {
        expect rae.send(reading) fails e and e.kind is :not_found
      } else {
        expect rae.send(reading).editions == deserved
      }
    }
  })
}
