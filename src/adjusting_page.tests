// What the desk and the editor show of adjustments, and how an author makes one.
import test_tabs { css }
import server/scenarios
import ./adjusting { adjust, grams, muffins }
import ./main { play }

with scenarios, test_tabs

test "the desk marks each adjusted line beside its rounded amount, and a reader just sees amounts" {
  play(() => {
    cast = muffins()
    adjust(cast, 9, :grams, [(:buttermilk, grams(148))])
    tab = cast.bo.open_tab("/recipes/{cast.id}?makes=9&measure=grams")
    expect tab.texts(css(".ingredients b"))[4] == "148 g"
    expect not tab.screen().contains("173") and not tab.screen().contains("djust")

    adjust(cast, 9, :grams, [(:salt, grams(3))])
    tab.visit("/desk/{cast.id}?makes=9")
    expect tab.texts(css(".amounts .adjusted"))
      == ["large adjustment from 2.5 g", "adjusted from 173 g"]
    row = tab.texts(css(".amounts tbody tr:nth-child(5) td"))
    expect row[1].starts_with("148 g") and row[2..] == ["148 g", "172.5 g", "−14.3%"]
    expect tab.count(css(".version .adjusted")) == 1
      and tab.count(css("[aria-current] .adjusted")) == 1
  })
}
