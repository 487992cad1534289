import test_tabs { css }
import server/scenarios
import ../share/recipe { pancakes }
import ./account { joined }
import ./cast { Cast }
import ./main { play }
import ./people { invited }
import ./recipes

with scenarios, test_tabs

test "the desk counts each recipe's released versions and its reported tests" {
  play(() => {
    cast = Cast()
    _ = cast.ann.send(Server.recipes.add(Recipe { ..pancakes(), title: "Blini" }))
    cast.cook(10, :grams, :worked)
    cast.cook(20, :cups, :failed)
    _ = cast.start(5, :cups)
    tab = cast.bo.open_tab("/desk")
    expect tab.texts(css("tbody td"))
      == ["Blini", "Ann", "", "0 of 6", "0", "Pancakes", "Ann", "", "3 of 6", "2"]
    expect tab.count(css(".strip [aria-label='Needs a test']")) == 8
    expect tab.count(css(".strip [aria-label='Covered']")) == 2
  })
}

test "the board shows where each version stands, and its furthest drift" {
  play(() => {
    cast = Cast()
    cast.cook(10, :grams, :worked)
    cast.cook(20, :cups, :failed)
    tab = cast.bo.open_tab("/desk")
    tab.click("Pancakes")
    expect tab.is_visible("By Ann · 3 of 6 versions released")
    expect tab.texts(css(".versions b")) == ["5 pancakes", "10 pancakes", "20 pancakes"]
    expect tab.texts(css(".versions .verdict"))
      == ["Needs a test", "Needs a test", "Tested", "Covered", "Covered", "Failed"]

    // Half a batch has two eggs for one and a half, and in cups it's 2.5 g short of flour too.
    expect tab.texts(css(".version small"))
      == ["drifts −25%", "drifts −26.9%", "no drift", "no drift", "no drift", "no drift"]
  })
}

test "an empty desk says so, and a reader isn't let in" {
  play(() => {
    expect invited("Bo", :tester).0.open_tab("/desk").is_visible("Nobody has written a recipe yet.")
    expect joined("rae")
      .open_tab("/desk")
      .is_visible("The testing desk is for testers and authors.")
  })
}
