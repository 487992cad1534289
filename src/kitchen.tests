import calls { Seen }
import test_tabs { BrowserTab, css }
import server/scenarios
import ./card { card_of }
import ./cast { Cast }
import ./main { play }
import ./trials
import ./offers

with scenarios, test_tabs

fn wanted_rows(tab: BrowserTab) -> List<Text> {
  tab.texts(css(".wanted tbody td")).chunks(4).map(row => row.join(" | "))
}

test "a tester sees what's wanted, who is cooking it, and just their own tests" {
  play(() => {
    cast = Cast()
    _ = cast.ann.send(Server.trials.start(cast.id, Seen.of(card_of(5, :grams))))
    trial = cast.start(10, :grams)
    tab = cast.bo.open_tab("/kitchen")
    expect wanted_rows(tab) == [
      "Pancakes | 10 pancakes in grams | Bo | 4 versions",
      "Pancakes | 5 pancakes in grams | Ann | 2 versions",
    ]

    expect tab.count(css(".teaser")) == 1 and tab.has_text(css(".teaser"), "10 pancakes in grams")
    expect tab.is_visible("You haven't reported on a test yet.")

    cast.report(trial, :worked)
    cast.cook(5, :grams, :failed)
    tab.reload()
    expect wanted_rows(tab) == ["Pancakes | 5 pancakes in cups | Nobody yet | 1 version"]
    expect tab.count(css(".teaser")) == 0 and tab.count(css(".log tbody tr")) == 2
    tab.click(css(".wanted a"))
    expect tab.has_text(css(".panel h2"), "5 pancakes in cups")

    cast.ann.send(Server.offers.set_shelved(cast.id, true))
    tab.visit("/kitchen")
    expect tab.is_visible("No version is waiting for a test.")
  })
}
