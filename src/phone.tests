// People cook from their phones, so no screen may need scrolling sideways.
import test_tabs { css }
import server/scenarios
import ./account { joined }
import ./cast { Cast }
import ./main { play }
import ./offers

with scenarios, test_tabs

test "a reader's phone has room for every yield" {
  set_time_limit(2m)  // Layout needs a real browser.
  play(() => {
    cast = Cast()
    cast.cook(10, :grams, :worked)
    for makes in [12, 30] { cast.ann.send(Server.offers.add_yield(cast.id, makes)) }
    tab = joined("rae").open_tab("/recipes/{cast.id}")
    tab.resize(390, 800)
    expect tab.count(css("[aria-label=Yield] button")) == 4
    expect not tab.overflows_horizontally(css("html"))
  })
}
