// What edits and failures do to the sample muffins, as the desk and a reader see it.
import calls { Seen }
import test_tabs { css }
import server/scenarios { becomes_true }
import ../share/recipe { Grams, Ingredient, Unit }
import ./card { card_of }
import ./cast { Cast, Statuses, muffins, tested_muffins }
import ./main { play }
import ./offers
import ./preview { previewed }
import ./samples
import ./trials

with scenarios

const at_the_start: Statuses = [
  (6, :covered, :needs_test), (12, :tested, :covered), (24, :covered, :covered),
]

const five_covered: Statuses = [
  (6, :covered, :needs_test), (12, :covered, :covered), (24, :covered, :covered),
]

const twelve_failed: Statuses = [
  (6, :needs_test, :needs_test), (12, :failed, :needs_test), (24, :needs_test, :needs_test),
]

const none_released: Statuses = [
  (6, :needs_test, :needs_test), (12, :needs_test, :needs_test), (24, :needs_test, :needs_test),
]

test "one success of 12 in grams releases every version but 6 in cups" {
  play(() => { expect tested_muffins().statuses() == at_the_start })
}

// ## Margins

test "a test doesn't cover five times the sugar and butter, though their ratio is the same"
    with test_tabs {
  play(() => {
    cast = tested_muffins()
    tab = cast.ann.open_tab("/desk/{cast.id}/edit")
    tab.type("Grams of ingredient 2", "800")
    tab.type("Grams of ingredient 7", "550")
    expect tab.texts(css(".preview .verdict")) == List.filled(6, Text("Needs a test"))
    expect tab.is_visible("Readers will lose 5 versions that they have now.")
    tab.click("Save the recipe")
    expect cast.statuses() == none_released
    expect tab.has_text(css(".reason"), "Granulated sugar")

    cast.set_grams([("sugar", 160), ("butter", 110)])
    expect cast.statuses() == at_the_start
    cast.set_grams([("eggs", 300), ("buttermilk", 30)])
    expect cast.statuses() == none_released
  })
}

test "an ingredient that's exactly at its margin is within it" {
  play(() => {
    cast = tested_muffins()
    cast.set_grams([("sugar", 168), ("butter", 115.5)])
    expect cast.statuses() == five_covered
    cast.set_grams([("sugar", 169), ("butter", 116)])
    expect cast.statuses() == none_released
  })
}

test "an ingredient's margin is the smallest tolerance of its ratios" {
  play(() => {
    cast = tested_muffins()
    cast.set_grams([("flour", 322), ("buttermilk", 239)])
    expect cast.statuses() == five_covered
    cast.set_grams([("flour", 323)])
    expect cast.statuses() == none_released
    why = cast.reason(each(6, 12, 24), each(:grams, :cups))
    expect why.contains("All-purpose flour") and why.contains("margin of 4%")
  })
}

test "a margin is per serving, so a recipe can be rewritten for another yield" {
  play(() => {
    cast = tested_muffins()
    cast.revise(recipe => {
      recipe.makes = 24
      for edit it in recipe.ingredients { it.grams = it.grams * 2 }
    })

    expect cast.statuses() == [(6, :covered, :needs_test), (24, :covered, :covered)]
  })
}

// ## Amounts that have failed

test "an old success that's sent again doesn't undo a failure, and a new test does" {
  play(() => {
    cast = muffins()
    first = cast.cook(12, :grams, :worked)
    cast.cook(12, :grams, :failed)
    cast.take_back(first)
    cast.report(first, :worked)
    expect cast.statuses() == twelve_failed
    cast.cook(12, :grams, :worked)
    expect cast.statuses() == at_the_start
  })
}

test "a test that's open when its amounts fail says that it can't undo that" with test_tabs {
  play(() => {
    cast = tested_muffins()
    seen = Seen.of(card_of(12, :grams, cast.saved()))
    tab = cast.ann.open_tab("/kitchen/{cast.ann.send(Server.trials.start(cast.id, seen))}")
    expect tab.count(css(".alert")) == 0
    failure = cast.cook(12, :grams, :failed)
    expect becomes_true(15s, () => tab.has_text(css("main"), "can't undo that failure"))
    tab.click("It worked")
    tab.click("Send the report")
    expect cast.statuses() == twelve_failed and tab.has_text(css(".alert"), "releases nothing")

    cast.take_back(failure)
    expect cast.statuses() == at_the_start
    expect becomes_true(15s, () => tab.count(css(".alert")) == 0)
  })
}

test "a tester whose open test can't undo a failure can start afresh" with test_tabs {
  play(() => {
    cast = muffins()
    first = cast.cook(12, :grams, :worked)
    cast.cook(12, :grams, :failed)
    cast.take_back(first)
    tab = cast.bo.open_tab("/kitchen/{first}")
    tab.click("All its versions")
    tab.click("Start a test")
    expect tab.address() != "/kitchen/{first}" and tab.count(css(".alert")) == 0
    tab.click("It worked")
    tab.click("Send the report")
    expect cast.statuses() == at_the_start
  })
}

test "a failure that's sent again counts from then" {
  play(() => {
    cast = tested_muffins()
    failure = cast.cook(12, :grams, :failed)
    cast.cook(12, :grams, :worked)
    cast.take_back(failure)
    cast.report(failure, :failed)
    expect cast.statuses() == twelve_failed
  })
}

// ## Versions that have failed

test "a version that failed waits for a new test of its own, whatever is edited" with test_tabs {
  play(() => {
    cast = tested_muffins()
    cast.cook(24, :grams, :failed)
    tab = cast.ann.open_tab("/desk/{cast.id}/edit")
    tab.type("Grams of ingredient 1", "310.5")
    expect previewed(tab, 24, :grams) == "Needs a test" and previewed(tab, 24, :cups) == "Covered"
    tab.click("Save the recipe")
    expect cast.statuses()
      == [(6, :covered, :needs_test), (12, :covered, :covered), (24, :needs_test, :covered)]
    tab.click("24 muffins in grams: Needs a test")
    why = "Bo's test of 24 muffins in grams failed, with other amounts. No other test can cover this version until it has been cooked again and has worked."
    expect tab.texts(css(".reason")) == [why]
    expect cast.wanted() == [("6 muffins in cups", 1), ("24 muffins in grams", 1)]

    cast.ann.send(Server.offers.remove_yield(cast.id, 24))
    cast.offer(24)
    cast.revise(it => it.ingredients[3].name = "Fine sea salt")
    expect cast.statuses() == none_released and cast.reason(24, :grams) == why

    // The ratios of 12 in cups are near enough to all six, but it would only release five.
    expect cast.wanted() == [("12 muffins in cups", 5), ("24 muffins in grams", 1)]
    cast.cook(12, :grams, :worked)
    expect cast.statuses()
      == [(6, :covered, :needs_test), (12, :tested, :covered), (24, :needs_test, :covered)]

    cast.cook(24, :grams, :worked)
    expect cast.status(24, :grams) == :tested
    cast.set_grams([("flour", 311)])
    expect cast.status(24, :grams) == :covered
  })
}

test "a version that failed with other amounts is still tested with those that worked" {
  play(() => {
    cast = tested_muffins()
    cast.set_grams([("flour", 400)])
    failure = cast.cook(12, :grams, :failed)
    cast.set_grams([("flour", 310)])
    expect cast.statuses() == at_the_start

    // That success came before the failure, so it doesn't cover this version, or another edit.
    cast.set_grams([("flour", 311)])
    expect cast.statuses() == none_released
    expect cast.reason(12, :grams).contains("No other test can cover this version")
    cast.take_back(failure)
    expect cast.statuses() == five_covered
  })
}

test "a test that's started after its version failed is a new one, though the same sheet is open" {
  play(() => {
    cast = tested_muffins()
    early = cast.start(24, :grams)
    cast.set_grams([("flour", 400)])
    cast.cook(24, :grams, :failed)
    cast.set_grams([("flour", 310)])
    expect cast.status(24, :grams) == :needs_test
    expect cast.cook(24, :grams, :worked) != early
    cast.set_grams([("flour", 311)])
    expect cast.status(24, :grams) == :covered
  })
}

// ## Weights per cup

test "the editor remarks on flour that's far from its usual weight, and still saves it"
    with test_tabs {
  play(() => {
    cast = tested_muffins()
    (tab, remark) = (cast.ann.open_tab("/desk/{cast.id}/edit"), css(".ingredient-row .warning"))
    expect tab.count(remark) == 0
    for grams in ["90", "150"] {
      tab.type("Grams per cup of ingredient 1", grams)
      expect tab.count(remark) == 0
    }

    for grams in ["89.9", "151", "12"] {
      tab.type("Grams per cup of ingredient 1", grams)
      expect tab.texts(remark) == ["That's far from the usual 120 g a cup."]
    }

    tab.click("Save the recipe")
    expect cast.saved().ingredients[0].grams_per_unit == 12
    tab.click("Edit")
    expect tab.count(remark) == 1
    tab.type("Ingredient 1", "Teff flour")
    expect tab.count(remark) == 0
  })
}

// ## Cups and whole pieces

test "blueberries that are switched to whole pieces need a new weight, and a new test"
    with test_tabs {
  play(() => {
    cast = tested_muffins()
    tab = cast.ann.open_tab("/desk/{cast.id}/edit")
    tab.type("Measure of ingredient 8", "piece")
    expect tab.value("Grams per piece of ingredient 8") == ""
    tab.click("Save the recipe")
    expect tab.count(css(".field-error")) == 1 and cast.saved() == samples.all()[0]

    tab.type("Grams per piece of ingredient 8", "1.5")
    expect tab.is_visible("Readers will lose 5 versions that they have now.")
    tab.click("Save the recipe")
    expect cast.amount_of(12, :grams, "blueberries") == "150"
    expect cast.statuses() == none_released
    expect tab.texts(css(".reason")) == [
      "No successful test counts for these amounts yet. The author has switched Blueberries between cups and whole pieces since Bo's test of 12 muffins in grams.",
    ]

    cast.cook(12, :grams, :worked)
    expect cast.statuses() == at_the_start
    expect cast.reason(6, :cups)
      == "It's too far from the nearest success, Bo's test of 12 muffins in grams."
  })
}

fn measure_blueberries(cast: Cast, unit: Unit, grams_per_unit: Grams) {
  cast.revise(it => it.ingredients[7] = Ingredient { ..it.ingredients[7], unit, grams_per_unit })
}

test "a test that weighed the blueberries covers nothing until they're back in cups" {
  play(() => {
    cast = tested_muffins()
    measure_blueberries(cast, :piece, each(1.5, 150))
    expect cast.statuses() == none_released
    measure_blueberries(cast, :cup, 148)
    expect cast.statuses() == at_the_start
  })
}

test "the desk names a switched ingredient beside other changes, and other successes" {
  play(() => {
    cast = muffins()
    first = cast.cook(12, :grams, :worked)
    measure_blueberries(cast, :piece, 1.5)
    expect cast.caveat(first)
      == "The author has since switched Blueberries between cups and whole pieces. So this test can't cover any other amounts."

    if each(true, false) {
      cast.cook(6, :cups, :worked)
      expect cast.reason(12, :grams).starts_with("It's too far from the nearest success")
    } else {
      cast.revise(it => it.ingredients[3].name = "Fine sea salt")
    }

    expect cast.reason(12, :grams).contains("switched Blueberries")
  })
}

// ## Edits that have failed

const grams_covered: Statuses = [
  (6, :covered, :needs_test), (12, :covered, :needs_test), (24, :covered, :needs_test),
]

test "once more flour has failed, the earlier success only covers the flour that it had" {
  play(() => {
    cast = tested_muffins()
    cast.set_grams([("flour", 320)])
    expect cast.statuses() == grams_covered
    failure = cast.cook(12, :grams, :failed)
    expect cast.statuses() == twelve_failed
    expect cast.reason(24, :grams)
      == "Bo's test of 12 muffins in grams failed, with other grams per serving than the success that would cover this version. That success now only covers its own grams per serving."

    // That failure isn't all that stands in the way of the cups.
    expect cast.reason(24, :cups).starts_with("It's too far from the nearest success")

    cast.set_grams([("flour", 319)])
    expect cast.statuses() == none_released
    cast.set_grams([("flour", 310)])
    expect cast.statuses() == at_the_start
    cast.set_grams([("flour", 320)])
    cast.take_back(failure)
    expect cast.statuses() == grams_covered
  })
}

test "a success that's started after the edit has failed covers as any other does" {
  play(() => {
    cast = tested_muffins()
    cast.set_grams([("flour", 320)])
    cast.cook(12, :grams, :failed)
    cast.cook(24, :grams, :worked)
    expect cast.statuses()
      == [(6, :covered, :needs_test), (12, :failed, :covered), (24, :tested, :covered)]
    cast.set_grams([("flour", 319)])
    expect cast.statuses()
      == [(6, :covered, :needs_test), (12, :needs_test, :covered), (24, :covered, :covered)]
  })
}

test "a failure with the success's grams per serving leaves the other versions covered" {
  play(() => {
    cast = tested_muffins()
    cast.cook(24, :grams, :failed)
    expect cast.statuses()
      == [(6, :covered, :needs_test), (12, :tested, :covered), (24, :failed, :covered)]
    cast.set_grams([("flour", 311)])
    expect cast.statuses()
      == [(6, :covered, :needs_test), (12, :covered, :covered), (24, :needs_test, :covered)]
  })
}

test "the preview, the kitchen and the earlier success's sheet all heed a failed edit"
    with test_tabs {
  play(() => {
    cast = muffins()
    first = cast.cook(12, :grams, :worked)
    cast.set_grams([("flour", 320)])
    cast.cook(12, :grams, :failed)
    expect cast.wanted() == [("12 muffins in cups", 4), ("6 muffins in cups", 1)]
    expect cast.caveat(first)
      == "Other grams per serving have failed since this test was started. So it covers no other amounts until the recipe has its grams per serving again."

    cast.set_grams([("flour", 310)])
    expect cast.caveat(first) is none
    tab = cast.ann.open_tab("/desk/{cast.id}/edit")
    tab.type("Grams of ingredient 1", "310.1")
    expect tab.texts(css(".preview .verdict")).filter(it => it != "Needs a test") == ["Tested"]
    expect tab.is_visible("Readers will lose 4 versions that they have now.")
  })
}
