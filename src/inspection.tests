import test_tabs { css }
import server/scenarios
import ./cast { Cast }
import ./main { play }

with scenarios, test_tabs

test "a version shows what rounding did to each amount" {
  play(() => {
    cast = Cast()
    tab = cast.bo.open_tab("/desk/{cast.id}")
    expect tab.has_text(css(".panel h2"), "10 pancakes in grams")
    tab.click("5 pancakes in cups: Needs a test")
    expect tab.texts(css(".amounts tbody td")).chunks(5).map(row => row.join(" | ")) == [
      "Flour | ¾ cup + 1 tbsp | 97.5 g | 100 g | −2.5%",
      "Milk | ½ cup + 2 tbsp | 150 g | 150 g | 0%",
      "Eggs | 2 | 100 g | 75 g | +33.4%",
      "Salt | ¼ tsp | 1.5 g | 1.5 g | 0%",
    ]

    expect tab.is_visible("No successful test counts for these amounts yet.")
    expect tab.texts(css(".gauge h4")) == ["Flour to Milk", "Flour to Eggs"]
    expect tab.texts(css(".gauge .number")) == ["1 : 1.54", "1 : 1.03"]
    expect tab.texts(css(".figures > span")) == [
      "−2.5% from 1 : 1.50 as written",
      "Within ±5%",
      "−26.9% from 1.33 : 1 as written",
      "Outside ±20%",
    ]
  })
}

test "once there's a success, each gauge measures from that test's rounded amounts" {
  play(() => {
    cast = Cast()
    cast.cook(5, :cups, :worked)
    tab = cast.bo.open_tab("/desk/{cast.id}?makes=5&measure=grams")
    expect tab.is_visible("Every ratio is within tolerance of Bo's test of 5 pancakes in cups.")
    expect tab.texts(css(".decides")) == ["+2.6%", "+2.6%"] and tab.count(css(".gauge.over")) == 0

    // The first dial runs from −10% to +10%, so its band is the middle half.
    expect tab.attribute(css(".gauge:first-child .band"), "x") == "25%"
    expect tab.attribute(css(".gauge:first-child .band"), "width") == "50%"
    expect tab.attribute(css(".gauge:first-child circle"), "cx") == "63%"

    // Even the recipe as it's written needs a test, since the one that worked was much eggier.
    tab.click("10 pancakes in grams: Needs a test")
    expect tab.is_visible("It's too far from the nearest success, Bo's test of 5 pancakes in cups.")
    expect tab.texts(css(".gauge.over .figures > span"))
      == ["0% from 1.33 : 1 as written", "+36.8% from 1 : 1.03 as tested", "Outside ±20%"]
  })
}

test "a version that was cooked says how it went, and an old link shows the recipe's own yield" {
  play(() => {
    cast = Cast()
    cast.cook(20, :grams, :failed)
    cast.cook(10, :grams, :worked)
    tab = cast.bo.open_tab("/desk/{cast.id}?makes=7")
    expect tab.is_visible("Bo cooked exactly these amounts, and they worked.")
    tab.click("20 pancakes in grams: Failed")
    expect tab.is_visible("Bo cooked exactly these amounts, and they didn't work.")
  })
}

test "a gauge that's exactly at its tolerance says that it's within it" {
  play(() => {
    cast = Cast()
    cast.cook(10, :grams, :worked)
    cast.revise(it => it.ingredients[0].grams = 210)
    tab = cast.bo.open_tab("/desk/{cast.id}")
    expect tab.texts(css(".figures > span"))[1..3] == ["+5% from 1 : 1.50 as tested", "Within ±5%"]
    expect tab.attribute(css(".gauge:first-child circle"), "cx") == "75%"
  })
}
