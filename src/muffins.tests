// What edits and failures do to the sample muffins, as the desk and a reader see it.
import calls { Seen }
import test_tabs { css }
import server/scenarios { becomes_true }
import ../share/recipe { Grams, Ingredient, Unit, Yield }
import ../share/version { Measure, Outcome, Status }
import ./card { card_of }
import ./cast { Cast }
import ./cookbook
import ./desk
import ./inspection
import ./kitchen
import ./main { play }
import ./offers
import ./samples
import ./trials

with scenarios

// Statuses are listed for 6, 12 and 24 muffins, each in grams and then in cups.
const at_the_start: List<Status> = [:covered, :needs_test, :tested, :covered, :covered, :covered]
const five_covered: List<Status> = [:covered, :needs_test, :covered, :covered, :covered, :covered]

const twelve_failed: List<Status> = [
  :needs_test, :needs_test, :failed, :needs_test, :needs_test, :needs_test,
]

const none_released = List.filled(6, Status.needs_test)

// Also returns the id of their one test, which is a success with 12 in grams.
fn tested_muffins() -> (Cast, Text) {
  cast = Cast(samples.all()[0])
  first = cast.cook(12, :grams, :worked)
  expect statuses(cast) == at_the_start
  (cast, first)
}

// Each ingredient is named by the end of its name.
pub fn set_grams(cast: Cast, amounts: [(Str, Grams)]) {
  cast.revise(recipe => {
    for (name, grams) in amounts {
      at = recipe.ingredients.find_where(it => it.name.ends_with(name)) else panic("no {name}")
      recipe.ingredients[at].grams = grams
    }
  })
}

// This also checks that the cookbook has just the versions that the desk says are released.
pub fn statuses(cast: Cast) -> List<Status> {
  cells = cast.bo.send(Server.desk.board(cast.id)).rows.flat_map(row => [row.grams, row.cups])
  released = cells.filter(it => it.status.is_released()).map(it => it.version)
  if released.is_empty() {
    expect cast.bo.send(Server.cookbook.contents()).is_empty()
  } else {
    expect cast.bo.send(Server.cookbook.recipe(cast.id)).editions.map(it => it.version) == released
  }

  cells.map(it => it.status)
}

pub fn reason(cast: Cast, makes: Yield, measure: Measure) -> Text {
  cast.bo.send(Server.inspection.get(cast.id, makes, measure)).reason
}

// ## Margins

test "a test doesn't cover five times the sugar and butter, though their ratio is the same"
    with test_tabs {
  play(() => {
    (cast, _) = tested_muffins()
    tab = cast.ann.open_tab("/desk/{cast.id}/edit")
    tab.type("Grams of ingredient 2", "800")
    tab.type("Grams of ingredient 7", "550")
    expect tab.texts(css(".preview .verdict")) == List.filled(6, Text("Needs a test"))
    expect tab.is_visible("Readers will lose 5 versions that they have now.")
    tab.click("Save the recipe")
    expect statuses(cast) == none_released
    expect tab.has_text(css(".reason"), "Granulated sugar")

    set_grams(cast, [("sugar", 160), ("Butter", 110)])
    expect statuses(cast) == at_the_start
    set_grams(cast, [("eggs", 300), ("Buttermilk", 30)])
    expect statuses(cast) == none_released
  })
}

test "an ingredient that's exactly at its margin is within it" {
  play(() => {
    (cast, _) = tested_muffins()
    set_grams(cast, [("sugar", 168), ("Butter", 115.5)])
    expect statuses(cast) == five_covered
    set_grams(cast, [("sugar", 169), ("Butter", 116)])
    expect statuses(cast) == none_released
  })
}

test "an ingredient's margin is the smallest tolerance of its ratios" {
  play(() => {
    (cast, _) = tested_muffins()
    set_grams(cast, [("flour", 322), ("Buttermilk", 239)])
    expect statuses(cast) == five_covered
    set_grams(cast, [("flour", 323)])
    expect statuses(cast) == none_released
    why = reason(cast, each(6, 12, 24), each(:grams, :cups))
    expect why.contains("All-purpose flour") and why.contains("margin of 4%")
  })
}

test "a margin is per serving, so a recipe can be rewritten for another yield" {
  play(() => {
    (cast, _) = tested_muffins()
    cast.revise(recipe => {
      recipe.makes = 24
      for edit it in recipe.ingredients { it.grams = it.grams * 2 }
    })

    // Only 6 and 24 are now offered.
    expect statuses(cast) == [:covered, :needs_test, :covered, :covered]
  })
}

// ## Amounts that have failed

test "an old success that's sent again doesn't undo a failure, and a new test does" {
  play(() => {
    (cast, first) = tested_muffins()
    cast.cook(12, :grams, :failed)
    cast.take_back(first)
    cast.report(first, :worked)
    expect statuses(cast) == twelve_failed
    cast.cook(12, :grams, :worked)
    expect statuses(cast) == at_the_start
  })
}

test "a test that's open when its amounts fail says that it can't undo that" with test_tabs {
  play(() => {
    (cast, _) = tested_muffins()
    seen = Seen.of(card_of(12, :grams, cast.saved()))
    tab = cast.ann.open_tab("/kitchen/{cast.ann.send(Server.trials.start(cast.id, seen))}")
    expect tab.count(css(".alert")) == 0
    failure = cast.cook(12, :grams, :failed)
    expect becomes_true(15s, () => tab.has_text(css("main"), "can't undo that failure"))
    tab.click("It worked")
    tab.click("Send the report")
    expect statuses(cast) == twelve_failed and tab.has_text(css(".alert"), "releases nothing")

    cast.take_back(failure)
    expect statuses(cast) == at_the_start
    expect becomes_true(15s, () => tab.count(css(".alert")) == 0)
  })
}

test "a tester whose open test can't undo a failure can start afresh" with test_tabs {
  play(() => {
    (cast, first) = tested_muffins()
    cast.cook(12, :grams, :failed)
    cast.take_back(first)
    tab = cast.bo.open_tab("/kitchen/{first}")
    tab.click("All its versions")
    tab.click("Start a test")
    expect tab.address() != "/kitchen/{first}" and tab.count(css(".alert")) == 0
    tab.click("It worked")
    tab.click("Send the report")
    expect statuses(cast) == at_the_start
  })
}

test "a failure that's sent again counts from then" {
  play(() => {
    (cast, _) = tested_muffins()
    failure = cast.cook(12, :grams, :failed)
    cast.cook(12, :grams, :worked)
    cast.take_back(failure)
    cast.report(failure, :failed)
    expect statuses(cast) == twelve_failed
  })
}

// ## Versions that have failed

pub fn suggested(cast: Cast) -> List<(Text, Int)> {
  cast.bo.send(Server.kitchen.get()).wanted.map(it => (it.label, it.releases))
}

test "a version that failed waits for a new test of its own, whatever is edited" with test_tabs {
  play(() => {
    (cast, _) = tested_muffins()
    cast.cook(24, :grams, :failed)
    tab = cast.ann.open_tab("/desk/{cast.id}/edit")
    tab.type("Grams of ingredient 1", "310.5")
    expect tab.texts(css(".preview .verdict"))[4..] == ["Needs a test", "Covered"]
    tab.click("Save the recipe")
    expect statuses(cast) == [:covered, :needs_test, :covered, :covered, :needs_test, :covered]
    tab.click("24 muffins in grams: Needs a test")
    why = "Bo's test of 24 muffins in grams failed, with other amounts. No other test can cover this version until it has been cooked again and has worked."
    expect tab.texts(css(".reason")) == [why]
    expect suggested(cast) == [("6 muffins in cups", 1), ("24 muffins in grams", 1)]

    cast.ann.send(Server.offers.remove_yield(cast.id, 24))
    cast.ann.send(Server.offers.add_yield(cast.id, 24))
    cast.revise(it => it.ingredients[3].name = "Fine sea salt")
    expect statuses(cast) == none_released and reason(cast, 24, :grams) == why

    // The ratios of 12 in cups are near enough to all six, but it would only release five.
    expect suggested(cast) == [("12 muffins in cups", 5), ("24 muffins in grams", 1)]
    cast.cook(12, :grams, :worked)
    expect statuses(cast) == [:covered, :needs_test, :tested, :covered, :needs_test, :covered]

    cast.cook(24, :grams, :worked)
    expect statuses(cast)[4] == :tested
    set_grams(cast, [("flour", 311)])
    expect statuses(cast)[4] == :covered
  })
}

test "a version that failed with other amounts is still tested with those that worked" {
  play(() => {
    (cast, _) = tested_muffins()
    set_grams(cast, [("flour", 400)])
    failure = cast.cook(12, :grams, :failed)
    set_grams(cast, [("flour", 310)])
    expect statuses(cast) == at_the_start

    // That success came before the failure, so it doesn't cover this version, or another edit.
    set_grams(cast, [("flour", 311)])
    expect statuses(cast) == none_released
    expect reason(cast, 12, :grams).contains("No other test can cover this version")
    cast.take_back(failure)
    expect statuses(cast) == five_covered
  })
}

test "a test that's started after its version failed is a new one, though the same sheet is open" {
  play(() => {
    (cast, _) = tested_muffins()
    early = cast.start(24, :grams)
    set_grams(cast, [("flour", 400)])
    cast.cook(24, :grams, :failed)
    set_grams(cast, [("flour", 310)])
    expect statuses(cast)[4] == :needs_test
    expect cast.cook(24, :grams, :worked) != early
    set_grams(cast, [("flour", 311)])
    expect statuses(cast)[4] == :covered
  })
}

// ## Weights per cup

test "the editor remarks on flour that's far from its usual weight, and still saves it"
    with test_tabs {
  play(() => {
    (cast, _) = tested_muffins()
    (tab, remark) = (cast.ann.open_tab("/desk/{cast.id}/edit"), css(".ingredient-row .warning"))
    expect tab.count(remark) == 0
    for grams in ["90", "150"] {
      tab.type("Grams per cup of ingredient 1", grams)
      expect tab.count(remark) == 0
    }

    for grams in ["89.9", "151", "12"] {
      tab.type("Grams per cup of ingredient 1", grams)
      expect tab.texts(remark) == ["That's far from the usual 120 g a cup."]
    }

    tab.click("Save the recipe")
    expect cast.saved().ingredients[0].grams_per_unit == 12
    tab.click("Edit")
    expect tab.count(remark) == 1
    tab.type("Ingredient 1", "Teff flour")
    expect tab.count(remark) == 0
  })
}

// ## Cups and whole pieces

test "blueberries that are switched to whole pieces need a new weight, and a new test"
    with test_tabs {
  play(() => {
    (cast, _) = tested_muffins()
    tab = cast.ann.open_tab("/desk/{cast.id}/edit")
    tab.type("Measure of ingredient 8", "piece")
    expect tab.value("Grams per piece of ingredient 8") == ""
    tab.click("Save the recipe")
    expect tab.count(css(".field-error")) == 1 and cast.saved() == samples.all()[0]

    tab.type("Grams per piece of ingredient 8", "1.5")
    expect tab.is_visible("Readers will lose 5 versions that they have now.")
    tab.click("Save the recipe")
    expect cast.inspect(12, :grams).amounts[7].amount == "150"
    expect statuses(cast) == none_released
    expect tab.texts(css(".reason")) == [
      "No successful test counts for these amounts yet. The author has switched Blueberries between cups and whole pieces since Bo's test of 12 muffins in grams.",
    ]

    cast.cook(12, :grams, :worked)
    expect statuses(cast) == at_the_start
    expect reason(cast, 6, :cups)
      == "It's too far from the nearest success, Bo's test of 12 muffins in grams."
  })
}

fn measure_blueberries(cast: Cast, unit: Unit, grams_per_unit: Grams) {
  cast.revise(it => it.ingredients[7] = Ingredient { ..it.ingredients[7], unit, grams_per_unit })
}

test "a test that weighed the blueberries covers nothing until they're back in cups" {
  play(() => {
    (cast, _) = tested_muffins()
    measure_blueberries(cast, :piece, each(1.5, 150))
    expect statuses(cast) == none_released
    measure_blueberries(cast, :cup, 148)
    expect statuses(cast) == at_the_start
  })
}

test "the desk names a switched ingredient beside other changes, and other successes" {
  play(() => {
    (cast, first) = tested_muffins()
    measure_blueberries(cast, :piece, 1.5)
    expect cast.caveat(first)
      == "The author has since switched Blueberries between cups and whole pieces. So this test can't cover any other amounts."

    if each(true, false) {
      cast.cook(6, :cups, :worked)
      expect reason(cast, 12, :grams).starts_with("It's too far from the nearest success")
    } else {
      cast.revise(it => it.ingredients[3].name = "Fine sea salt")
    }

    expect reason(cast, 12, :grams).contains("switched Blueberries")
  })
}

// ## Edits that have failed

const grams_covered: List<Status> = [
  :covered, :needs_test, :covered, :needs_test, :covered, :needs_test,
]

test "once more flour has failed, the earlier success only covers the flour that it had" {
  play(() => {
    (cast, _) = tested_muffins()
    set_grams(cast, [("flour", 320)])
    expect statuses(cast) == grams_covered
    failure = cast.cook(12, :grams, :failed)
    expect statuses(cast) == twelve_failed
    expect reason(cast, 24, :grams)
      == "Bo's test of 12 muffins in grams failed, with other grams per serving than the success that would cover this version. That success now only covers its own grams per serving."

    // That failure isn't all that stands in the way of the cups.
    expect reason(cast, 24, :cups).starts_with("It's too far from the nearest success")

    set_grams(cast, [("flour", 319)])
    expect statuses(cast) == none_released
    set_grams(cast, [("flour", 310)])
    expect statuses(cast) == at_the_start
    set_grams(cast, [("flour", 320)])
    cast.take_back(failure)
    expect statuses(cast) == grams_covered
  })
}

test "a success that's started after the edit has failed covers as any other does" {
  play(() => {
    (cast, _) = tested_muffins()
    set_grams(cast, [("flour", 320)])
    cast.cook(12, :grams, :failed)
    cast.cook(24, :grams, :worked)
    expect statuses(cast) == [:covered, :needs_test, :failed, :covered, :tested, :covered]
    set_grams(cast, [("flour", 319)])
    expect statuses(cast) == [:covered, :needs_test, :needs_test, :covered, :covered, :covered]
  })
}

test "a failure with the success's grams per serving leaves the other versions covered" {
  play(() => {
    (cast, _) = tested_muffins()
    cast.cook(24, :grams, :failed)
    expect statuses(cast) == [:covered, :needs_test, :tested, :covered, :failed, :covered]
    set_grams(cast, [("flour", 311)])
    expect statuses(cast) == [:covered, :needs_test, :covered, :covered, :needs_test, :covered]
  })
}

test "the preview, the kitchen and the earlier success's sheet all heed a failed edit"
    with test_tabs {
  play(() => {
    (cast, first) = tested_muffins()
    set_grams(cast, [("flour", 320)])
    cast.cook(12, :grams, :failed)
    expect suggested(cast) == [("12 muffins in cups", 4), ("6 muffins in cups", 1)]
    expect cast.caveat(first)
      == "Other grams per serving have failed since this test was started. So it covers no other amounts until the recipe has its grams per serving again."

    set_grams(cast, [("flour", 310)])
    expect cast.caveat(first) is none
    tab = cast.ann.open_tab("/desk/{cast.id}/edit")
    tab.type("Grams of ingredient 1", "310.1")
    expect tab.texts(css(".preview .verdict")).filter(it => it != "Needs a test") == ["Tested"]
    expect tab.is_visible("Readers will lose 4 versions that they have now.")
  })
}
