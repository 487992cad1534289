// Which sentence the desk gives, and which one wins, for the sample muffins.
import test_tabs { css }
import server/scenarios { becomes_true }
import ../share/recipe { Ingredient, Recipe }
import ../share/version { Status }
import ./cast { grams, muffins, tested_muffins }
import ./main { play }

with scenarios

// ## A version's reason

test "a switch follows the failure that holds a version back, and a large adjustment displaces it" {
  play(() => {
    cast = tested_muffins()
    cast.cook(24, :grams, :failed)
    cast.revise(it => {
      it.ingredients[7] = Ingredient { ..it.ingredients[7], unit: :piece, grams_per_unit: 1.5 }
    })

    expect cast.reason(24, :grams)
      == "Bo's test of 24 muffins in grams failed, with other amounts. No other test can cover this version until it has been cooked again and has worked. The author has switched Blueberries between cups and whole pieces since Bo's test of 12 muffins in grams."

    cast.adjust(12, :grams, [("sugar", grams(200))])
    expect cast.reason(12, :grams)
      == "Only a test of exactly these amounts can release them. The adjustment to Granulated sugar is a large one."
  })
}

test "of the failures that pin a success, the reason names the latest" {
  play(() => {
    cast = tested_muffins()
    cast.set_grams([("flour", 320)])
    cast.cook(12, :grams, :failed)
    latest = cast.cook(6, :grams, :failed)
    pinned = "failed, with other grams per serving than the success that would cover this version. That success now only covers its own grams per serving."
    expect cast.reason(24, :grams) == "Bo's test of 6 muffins in grams {pinned}"
    cast.take_back(latest)
    expect cast.reason(24, :grams) == "Bo's test of 12 muffins in grams {pinned}"
  })
}

// ## A test's caveat

const has_other_amounts =
  "The author has changed the amounts since. This test counts for the ones on its sheet."

test "an open sheet gives a pin in place of changed amounts, until its grams are back"
    with test_tabs {
  play(() => {
    cast = tested_muffins()
    trial = cast.start(24, :grams)
    tab = cast.bo.open_tab("/kitchen/{trial}")
    cast.set_grams([("flour", 320)])
    expect becomes_true(15s, () => tab.texts(css(".alert")) == [has_other_amounts])

    cast.cook(12, :grams, :failed)
    pinned = "Other grams per serving have failed since this test was started. So it covers no other amounts until the recipe has its grams per serving again."
    expect becomes_true(15s, () => tab.texts(css(".alert")) == [pinned])
    cast.report(trial, :worked)
    expect cast.statuses()
      == [(6, :needs_test, :needs_test), (12, :failed, :needs_test), (24, :needs_test, :needs_test)]

    cast.set_grams([("flour", 310)])
    expect becomes_true(15s, () => tab.count(css(".alert")) == 0)
    expect cast.status(12, :grams) == :tested and cast.status(24, :grams) == :tested
  })
}

// Bo's only test is a success with 12 in cups, and Ann then makes this edit.
fn check_edit(change: fn(edit Recipe), why: Str, twelve_in_cups: Status) {
  cast = muffins()
  trial = cast.cook(12, :cups, :worked)
  cast.revise(change)
  expect cast.caveat(trial) == "{why} So this test can't cover any other amounts."
  expect cast.statuses() == [
    (6, :needs_test, :needs_test),
    (12, :needs_test, twelve_in_cups),
    (24, :needs_test, :needs_test),
  ]
}

test "a sheet names an ingredient whose weight per cup has changed, and its amounts stay tested" {
  why = "The weight of a cup or a piece of All-purpose flour has changed since."
  play(() => check_edit(it => it.ingredients[0].grams_per_unit = 121, why, :tested))
}

test "a sheet names an ingredient that has been removed" {
  why = "It had Fine salt, which the recipe no longer does."
  play(() => check_edit(it => _ = it.ingredients.remove(3), why, :needs_test))
}

test "a sheet gives the new name of an ingredient that has been renamed" {
  why = "It was cooked without Sea salt."
  play(() => check_edit(it => it.ingredients[3].name = "Sea salt", why, :needs_test))
}

test "a sheet gives its large adjustment first, and then says that the amounts have changed" {
  play(() => {
    cast = tested_muffins()
    cast.adjust(24, :grams, [("sugar", grams(400))])
    trial = cast.cook(24, :grams, :worked)
    expect cast.adjust(24, :grams, [("sugar", grams(320))]) == :covered
    expect cast.caveat(trial)
      == "The adjustment to Granulated sugar is a large one, so a success counts only for these very amounts. It covers nothing else, and lifts no hold after a failure. {has_other_amounts}"
  })
}

expect move_text(Move { name: "Flour", distance: -51, margin: 5 })
  == "Flour has changed by −5.1% a serving since, which is past its margin of 5%."
