import test_tabs { css }
import server/scenarios
import ./cast { Cast }
import ./main { play }
import ./people { invited }

with scenarios

test "an author offers another yield, and withdraws one" with test_tabs {
  play(() => {
    cast = Cast()
    tab = cast.ann.open_tab("/desk/{cast.id}")
    tab.type("Another yield", "10")
    tab.click("Offer it")
    expect tab.is_visible("That's already offered.")
    tab.type("Another yield", "1")
    tab.click("Offer it")
    tab.click("Stop offering 20 pancakes")
    expect tab.texts(css(".versions b")) == ["1 pancake", "5 pancakes", "10 pancakes"]

    // A yield that becomes the recipe's own is only listed once.
    cast.revise(it => it.makes = 5)
    tab.reload()
    expect tab.texts(css(".versions b")) == ["1 pancake", "5 pancakes"]
  })
}

test "a recipe keeps its own yield, and has at most twelve" {
  play(() => {
    cast = Cast()
    expect cast.ann.send(Server.offers.remove_yield(cast.id, 10)) fails e and e.kind is :invalid
    for makes in 21..=29 { cast.offer(makes) }
    expect cast.offer(30) fails e and e.message == "A recipe can have 12 yields."
  })
}

test "nobody else can change what's offered, though an admin can shelve it" with test_tabs {
  play(() => {
    (cast, (di, _)) = (Cast(), invited("Di", :admin))
    for other in [copy cast.bo, invited("Cy", :author).0] {
      tab = other.open_tab("/desk/{cast.id}")
      expect not tab.is_visible("Offer it") and not tab.is_visible("Shelve")
      expect other.send(Server.offers.add_yield(cast.id, 7)) fails e and e.kind is :forbidden
      expect other.send(Server.offers.remove_yield(cast.id, 5)) fails e and e.kind is :forbidden
      expect other.send(Server.offers.set_shelved(cast.id, true)) fails e and e.kind is :forbidden
    }

    expect di.send(Server.offers.add_yield(cast.id, 7)) fails e and e.kind is :forbidden
    di.send(Server.offers.set_shelved(cast.id, true))
    expect cast.bo.open_tab("/desk").texts(css("tbody td"))[3] == "Shelved"
  })
}

test "a shelved recipe takes no new tests, but one that has begun can be reported" with test_tabs {
  play(() => {
    cast = Cast()
    (begun, tab) = (cast.start(10, :grams), cast.ann.open_tab("/desk/{cast.id}"))
    tab.click("Shelve")
    tab.click("Shelve it")
    expect tab.is_visible("By Ann · Shelved, so readers can't see it")
    expect cast.start(5, :cups) fails e and e.message == "This recipe has been shelved."
    cast.report(begun, :worked)
    tab.click("Put it back")
    expect tab.is_visible("By Ann · 4 of 6 versions released")
  })
}
