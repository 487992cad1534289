// What the desk and the editor show of adjustments, and how an author makes one.
import test_tabs { css }
import server/scenarios
import ./adjusting { adjust, amount_of, grams, muffins }
import ./main { play }
import ./muffins as desk_steps { cook }
import ./offers

with scenarios, test_tabs

test "the desk marks each adjusted line beside its rounded amount, and a reader just sees amounts" {
  play(() => {
    cast = muffins()
    adjust(cast, 9, :grams, [(:buttermilk, grams(148))])
    tab = cast.bo.open_tab("/recipes/{cast.id}?makes=9&measure=grams")
    expect tab.texts(css(".ingredients b"))[4] == "148 g"
    expect not tab.screen().contains("173") and not tab.screen().contains("djust")

    adjust(cast, 9, :grams, [(:salt, grams(3))])
    tab.visit("/desk/{cast.id}?makes=9")
    expect tab.texts(css(".amounts .adjusted"))
      == ["large adjustment from 2.5 g", "adjusted from 173 g"]
    row = tab.texts(css(".amounts tbody tr:nth-child(5) td"))
    expect row[1].starts_with("148 g") and row[2..] == ["148 g", "172.5 g", "−14.3%"]
    expect tab.count(css(".version .adjusted")) == 1
      and tab.count(css("[aria-current] .adjusted")) == 1
  })
}

test "the editor's preview names the versions that would lose their adjustments" {
  play(() => {
    cast = muffins()
    cook(cast, 24, :grams, :failed)
    adjust(cast, 24, :grams, [(:baking_powder, grams(20))])
    cook(cast, 24, :grams, :worked)
    adjust(cast, 9, :grams, [(:buttermilk, grams(148))])
    tab = cast.ann.open_tab("/desk/{cast.id}/edit")
    expect tab.count(css(".preview .alert")) == 0
      and tab.texts(css(".preview .verdict"))[6] == "Tested"

    // 9 muffins still have 233 g.
    tab.type("Grams of ingredient 1", "310.5")
    expect tab.texts(css(".preview .alert")) == [
      "Readers will lose 1 version that they have now.",
      "24 muffins in grams will lose its adjustments for good.",
    ]

    shown = tab.texts(css(".preview .verdict"))
    expect shown[2] == "Covered" and shown[6] == "Needs a test"

    tab.type("Ingredient 4", "Sea salt")
    expect tab.is_visible(
      "9 muffins in grams, 24 muffins in grams will lose their adjustments for good."
    )
  })
}

test "removing a yield that has adjustments asks first" {
  play(() => {
    cast = muffins()
    adjust(cast, 6, :cups, [(:butter, :spooned(88))])

    // This is what a screen sends if it hasn't heard of them.
    expect cast.ann.send(Server.offers.remove_yield(cast.id, 6)) fails e and e.kind is :invalid

    tab = cast.ann.open_tab("/desk/{cast.id}")
    tab.click("Stop offering 6 muffins")
    tab.click("Cancel")
    expect amount_of(cast, 6, :cups, :butter) == "3 tbsp + 2 tsp"
    tab.click("Stop offering 6 muffins")
    tab.click("Stop offering it")
    expect tab.texts(css(".versions b")) == ["9 muffins", "12 muffins", "24 muffins"]
  })
}
