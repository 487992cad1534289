// What the desk and the editor show of adjustments, and how an author makes one.
import test_tabs { css }
import server/scenarios { becomes_true }
import ./adjusting
import ./cast { grams, tested_muffins }
import ./ingredient_list { bold_amounts }
import ./inspection
import ./main { play }
import ./offers
import ./people { invited }
import ./preview { previewed }

with scenarios, test_tabs

test "the desk marks each adjusted line beside its rounded amount, and a reader just sees amounts" {
  play(() => {
    cast = tested_muffins()
    cast.offer(9)
    cast.adjust(9, :grams, [("buttermilk", grams(148))])
    tab = cast.bo.open_tab("/recipes/{cast.id}?makes=9&measure=grams")
    expect bold_amounts(tab)[4] == "148 g"
    expect not tab.screen().contains("173") and not tab.screen().contains("djust")

    cast.adjust(9, :grams, [("salt", grams(3))])
    tab.visit("/desk/{cast.id}?makes=9")
    expect tab.texts(css(".amounts .adjusted"))
      == ["large adjustment from 2.5 g", "adjusted from 173 g"]
    row = tab.texts(css(".amounts tbody tr:nth-child(5) td"))
    expect row[1].starts_with("148 g") and row[2..] == ["148 g", "172.5 g", "−14.3%"]
    expect tab.count(css(".version .adjusted")) == 1
      and tab.count(css("[aria-current] .adjusted")) == 1
  })
}

test "the editor's preview names the versions that would lose their adjustments" {
  play(() => {
    cast = tested_muffins()
    cast.offer(9)
    cast.cook(24, :grams, :failed)
    cast.adjust(24, :grams, [("baking powder", grams(20))])
    cast.cook(24, :grams, :worked)
    cast.adjust(9, :grams, [("buttermilk", grams(148))])
    tab = cast.ann.open_tab("/desk/{cast.id}/edit")
    expect tab.count(css(".preview .alert")) == 0 and previewed(tab, 24, :grams) == "Tested"

    // 9 muffins still have 233 g.
    tab.type("Grams of ingredient 1", "310.5")
    expect tab.texts(css(".preview .alert")) == [
      "Readers will lose 1 version that they have now.",
      "24 muffins in grams will lose its adjustments for good.",
    ]

    expect previewed(tab, 9, :grams) == "Covered" and previewed(tab, 24, :grams) == "Needs a test"

    tab.type("Ingredient 4", "Sea salt")
    expect tab.is_visible(
      "9 muffins in grams, 24 muffins in grams will lose their adjustments for good."
    )
  })
}

test "removing a yield that has adjustments asks first" {
  play(() => {
    cast = tested_muffins()
    cast.offer(9)
    cast.adjust(6, :cups, [("butter", :spooned(88))])

    // This is what a screen sends if it hasn't heard of them.
    expect cast.ann.send(Server.offers.remove_yield(cast.id, 6)) fails e and e.kind is :invalid

    tab = cast.ann.open_tab("/desk/{cast.id}")
    tab.click("Stop offering 6 muffins")
    tab.click("Cancel")
    expect cast.amount_of(6, :cups, "butter") == "3 tbsp + 2 tsp"
    tab.click("Stop offering 6 muffins")
    tab.click("Stop offering it")
    expect tab.texts(css(".versions b")) == ["9 muffins", "12 muffins", "24 muffins"]
  })
}

test "an author sees the status before saving, and can put back one amount or all" {
  play(() => {
    cast = tested_muffins()
    (tab, forecast) = (cast.ann.open_tab("/desk/{cast.id}?makes=24"), css(".forecast .verdict"))
    tab.click("Adjust amounts")
    tab.type("Grams of Granulated sugar", "336")
    tab.type("Grams of Butter", "231")
    expect tab.texts(forecast) == ["Covered"]
    tab.type("Grams of Fine salt", "6.5")
    expect tab.texts(forecast) == ["Needs a test"] and tab.has_text(css(".forecast"), "Fine salt")
    expect not cast.inspect(24, :grams).card.is_adjusted()
    tab.click("Save")
    expect tab.count(css(".amounts .adjusted")) == 3 and tab.count(css("dialog")) == 0

    tab.click("Adjust amounts")
    tab.click("Put back Fine salt")
    expect tab.texts(forecast) == ["Covered"]
    tab.click("Save")
    expect tab.texts(css(".amounts .adjusted")) == ["adjusted from 320 g", "adjusted from 220 g"]

    for (button, left) in [("Cancel", 2), ("Save", 0)] {
      tab.click("Adjust amounts")
      tab.click("Put back all")
      tab.click(button)
      expect tab.count(css(".amounts .adjusted")) == left
    }
  })
}

test "cups are entered in cups and spoons, and what can't be measured is refused with the reason" {
  play(() => {
    cast = tested_muffins()
    tab = cast.ann.open_tab("/desk/{cast.id}?makes=6&measure=cups")
    tab.click("Adjust amounts")
    for eggs in ["2½", "1.5"] {
      tab.type("Number of Large eggs", eggs)
      expect tab.is_visible("Enter Large eggs as a whole number, from 1 up.")
        and tab.is_disabled("Save")
    }

    tab.click("Put back Large eggs")
    tab.type("Part of a cup of Butter", "¼ cup")
    tab.type("Tablespoons of Butter", "0 tbsp")
    tab.type("Teaspoons of Butter", "1 tsp")
    expect tab.has_text(css(".forecast"), "Rounding never gives ¼ cup + 1 tsp of Butter.")
    tab.click("Save")
    expect not cast.inspect(6, :cups).card.is_adjusted()

    tab.click("Put back Butter")
    tab.type("Teaspoons of Butter", "2 tsp")
    tab.click("Save")
    expect tab.has_text(css(".panel h2"), "Covered")
    tab.click("Start a test")
    expect bold_amounts(tab)[6] == "3 tbsp + 2 tsp"
  })
}

test "if the amounts change under the form, it shows the new ones and the next press only says so" {
  play(() => {
    cast = tested_muffins()
    cast.offer(9)
    tab = cast.ann.open_tab("/desk/{cast.id}?makes=9")
    tab.click("Adjust amounts")
    tab.type("Grams of Buttermilk", "148")
    cast.set_grams([("flour", 320)])
    expect becomes_true(15s, () => tab.value("Grams of All-purpose flour") == "240")
    expect tab.value("Grams of Buttermilk") == "173"

    // Stet drops the keys of someone whose field has just been replaced, until they click or pause.
    tab.click("Grams of Buttermilk")
    tab.type("Grams of Buttermilk", "150")
    tab.click("Save")
    expect tab.count(css("dialog .form-error")) == 1
      and not cast.inspect(9, :grams).card.is_adjusted()
    tab.click("Save")
    expect tab.texts(css(".amounts .adjusted")) == ["adjusted from 173 g"]
  })
}

test "nobody but its author gets the form, its forecast or a suggestion" {
  play(() => {
    cast = tested_muffins()
    cast.offer(9)
    card = cast.inspect(9, :grams).card
    asking = Server.adjusting.forecast(cast.id, card.version, card.lines.map(it => it.amount))
    for other in [invited("Cy", :author).0, copy cast.bo, invited("Di", :admin).0] {
      expect not other.open_tab("/desk/{cast.id}?makes=9").is_visible("Adjust amounts")
      expect other.send(Server.inspection.get(cast.id, 9, :grams)).suggested is none
      expect other.send(asking) fails e and e.kind is :forbidden
    }
  })
}

test "an author accepts a suggestion with a press, and nothing is adjusted until then" {
  play(() => {
    cast = tested_muffins()
    cast.offer(9)
    (tab, offer) = (cast.ann.open_tab("/desk/{cast.id}"), css(".suggestion p"))
    for (label, change) in [
      ("9 muffins in grams", "148 g of Buttermilk in place of 173 g"),
      ("6 muffins in cups", "3 tbsp + 2 tsp of Butter in place of 3 tbsp + 2½ tsp"),
    ] {
      tab.click("{label}: Needs a test")
      expect tab.texts(offer) == ["With {change}, this would be “Covered”."]
      expect tab.count(css(".amounts .adjusted")) == 0
      tab.click("Use that amount")
      expect tab.is_visible("{label}: Covered") and tab.count(offer) == 0
    }

    expect cast.amount_of(9, :grams, "buttermilk") == "148 g"
    expect cast.amount_of(6, :cups, "butter") == "3 tbsp + 2 tsp"

    cast.offer(3)
    for three in [cast.inspect(3, :grams), cast.inspect(3, :cups)] {
      expect three.status is :needs_test and three.suggested is none
    }
  })
}

test "the desk offers an amount that has worked, which would make the version tested" {
  play(() => {
    cast = tested_muffins()
    cast.offer(9)
    cast.adjust(9, :grams, [("buttermilk", grams(160))])
    cast.cook(9, :grams, :worked)
    expect cast.adjust(9, :grams, [("buttermilk", grams(173))]) == :needs_test
    tab = cast.ann.open_tab("/desk/{cast.id}?makes=9&measure=grams")
    expect tab.texts(css(".suggestion p"))
      == ["With 160 g of Buttermilk in place of 173 g, this would be “Tested”."]
  })
}
