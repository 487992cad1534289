// Adjustments to the sample muffins, as the desk and a reader see them.
import calls { Edit }
import tasks
import test_tabs { css }
import server/scenarios { kill, start }
import ./account { joined }
import ./card { card_of }
import ./cast { amounts_with, grams, muffins, tested_muffins }
import ./cookbook
import ./logbook
import ./main { play }
import ./offers
import ./people { invited }
import ./recipes

with scenarios

test "an adjusted version reaches readers, also after a restart, until it's put back" {
  play(() => {
    (cast, rae) = (tested_muffins(), joined("rae"))
    cast.offer(9)
    (before, in_cups) = (cast.statuses(), cast.inspect(9, :cups).card)
    expect before.has((9, :needs_test, :needs_test))
    expect cast.adjust(9, :grams, [("buttermilk", grams(148))]) == :covered
    kill()
    start([])
    nine = rae.send(Server.cookbook.recipe(cast.id)).editions.filter(it => it.version.makes == 9)
    expect nine.size == 1
      and nine[0].lines.map(it => it.amount)
        == ["233 g", "120 g", "9 g", "2.5 g", "148 g", "2", "83 g", "169 g"]
    expect cast.inspect(9, :cups).card == in_cups

    cast.adjust(9, :grams, [("buttermilk", grams(173))])
    expect cast.statuses() == before and not cast.inspect(9, :grams).card.is_adjusted()
  })
}

test "a large adjustment needs a test though every ratio passes, and a small one goes by them" {
  play(() => {
    cast = tested_muffins()
    cast.offer(9)
    for (weight, passes, why) in [
      (grams(147), [true, true, true], "The adjustment to Buttermilk is a large one."),
      (grams(170), [false, true, true], "It's too far from the nearest success"),
    ] {
      expect cast.adjust(9, :grams, [("buttermilk", weight)]) == :needs_test
      found = cast.inspect(9, :grams)
      expect found.reason.contains(why)
      expect found.gauges.map(it => it.tested is some(by) and by.drift.abs() <= it.tolerance)
        == passes
    }

    expect cast.adjust(24, :grams, [("sugar", grams(336)), ("butter", grams(231))]) == :covered
    expect cast.adjust(24, :grams, [("sugar", grams(337))]) == :needs_test
    expect cast.adjust(24, :grams, [("sugar", grams(320)), ("butter", grams(220))]) == :covered
    expect cast.adjust(24, :grams, [("salt", grams(6.5))]) == :needs_test
  })
}

test "an amount has to be one that rounding could give, from half to double the rounded one" {
  play(() => {
    cast = tested_muffins()
    cast.offer(9)
    for allowed in [grams(87), grams(346)] {
      cast.adjust(9, :grams, [("buttermilk", allowed)])
      expect cast.amount_of(9, :grams, "buttermilk") == allowed.text()
    }

    for refused in [grams(86), grams(347), :weighed(200_000_000_000), :spooned(1_536)] {
      expect cast.adjust(9, :grams, [("flour", grams(230)), ("buttermilk", refused)]) fails e
        and e.message
          == "Buttermilk has to be from half to double its rounded amount, so from 87 g to 346 g."
    }

    expect cast.adjust(9, :grams, [("buttermilk", grams(148.5))]) fails e
      and e.message.ends_with("are 148 g and 149 g.")
    expect cast.adjust(9, :grams, [("eggs", grams(125))]) fails e and e.kind is :invalid
    expect cast.adjust(6, :cups, [("butter", :spooned(104))]) fails e
      and e.message.starts_with("Rounding never gives ¼ cup + 1 tsp of Butter.")

    card = cast.inspect(9, :grams).card
    expect cast.ann.send(Server.adjusting.save(cast.id, Seen.of(card), [])) fails e
      and e.kind is :invalid
    expect cast.amount_of(9, :grams, "flour") == "233 g"
  })
}

test "only its author can adjust a version, and only from its current amounts" {
  play(() => {
    cast = tested_muffins()
    cast.offer(9)
    card = cast.inspect(9, :grams).card
    saving = Server.adjusting.save(
      cast.id,
      Seen.of(card),
      amounts_with(card, [("buttermilk", grams(148))]),
    )
    for other in [invited("Cy", :author).0, copy cast.bo, invited("Di", :admin).0] {
      expect other.send(saving) fails e and e.kind is :forbidden
    }

    cast.set_grams([("flour", 320)])
    expect cast.ann.send(saving) fails e and e.code == "changed_elsewhere"
    cast.set_grams([("flour", 310)])
    cast.adjust(9, :grams, [("sugar", grams(121))])
    expect cast.ann.send(saving) fails e and e.code == "changed_elsewhere"
    cast.ann.send(Server.offers.remove_yield(cast.id, 9, may_lose_adjustments: true))
    expect cast.ann.send(saving) fails e and e.message == "You no longer offer that yield."
  })
}

test "an author can adjust a shelved recipe, which stays out of the cookbook" {
  play(() => {
    cast = tested_muffins()
    cast.ann.send(Server.offers.set_shelved(cast.id, true))
    expect cast.adjust(24, :grams, [("sugar", grams(325))]) == :covered
    expect cast.amount_of(24, :grams, "sugar") == "325 g"
    expect cast.bo.send(Server.cookbook.contents()).is_empty()
  })
}

test "a success with a large adjustment releases nothing else, as the kitchen and its sheet say"
    with test_tabs {
  play(() => {
    cast = muffins()
    cast.offer(9)
    cast.adjust(24, :grams, [("sugar", grams(480)), ("butter", grams(330))])
    expect cast.wanted()
      == [("12 muffins in cups", 5), ("9 muffins in grams", 2), ("24 muffins in grams", 1)]

    tab = cast.bo.open_tab("/desk/{cast.id}?makes=24")
    tab.click("Start a test")
    warning = "The adjustment to Granulated sugar is a large one, so a success counts only for these very amounts. It covers nothing else, and lifts no hold after a failure."
    expect tab.texts(css(".alert")) == [warning]
    tab.click("It worked")
    tab.click("Send the report")
    expect tab.texts(css(".alert")) == [warning]
    expect cast.statuses() == [
      (6, :needs_test, :needs_test), (9, :needs_test, :needs_test), (12, :needs_test, :needs_test),
      (24, :tested, :needs_test),
    ]
  })
}

test "a success with a small adjustment covers others" {
  play(() => {
    cast = muffins()
    cast.offer(9)
    cast.adjust(9, :grams, [("buttermilk", grams(148))])
    cast.cook(9, :grams, :worked)
    expect cast.statuses() == [
      (6, :covered, :covered), (9, :tested, :needs_test), (12, :covered, :covered),
      (24, :covered, :covered),
    ]
  })
}

test "neither adjusting a version nor a success with a large adjustment lifts its hold" {
  play(() => {
    cast = tested_muffins()
    cast.cook(24, :grams, :failed)
    expect cast.adjust(24, :grams, [("baking powder", grams(23))]) == :needs_test
    expect cast.adjust(24, :grams, [("baking powder", grams(20))]) == :needs_test
    (why, failure) = (cast.reason(24, :grams), "Bo's test of 24 muffins in grams failed")
    expect why.starts_with(failure) and why.ends_with("Baking powder is a large one.")
    cast.cook(24, :grams, :worked)
    expect cast.status(24, :grams) == :tested

    cast.set_grams([("flour", 310.5)])
    expect cast.amount_of(24, :grams, "baking powder") == "24 g"
    expect cast.status(24, :grams) == :needs_test and cast.reason(24, :grams).starts_with(failure)
    cast.set_grams([("flour", 310)])
    expect cast.amount_of(24, :grams, "baking powder") == "24 g"
      and cast.status(24, :grams) == :failed
  })
}

test "a failure of adjusted amounts still holds its version back once they're put back" {
  play(() => {
    cast = tested_muffins()
    cast.adjust(24, :grams, [("baking powder", grams(each(23, 20)))])
    failure = cast.cook(24, :grams, :failed)
    expect cast.caveat(failure) is none
    expect cast.adjust(24, :grams, [("baking powder", grams(24))]) == :needs_test
    expect cast.wanted().has(("24 muffins in grams", 1))
  })
}

test "a test keeps the adjusted amounts that it was started with" {
  play(() => {
    cast = tested_muffins()
    cast.offer(9)
    cast.adjust(9, :grams, [("buttermilk", grams(148))])
    trial = cast.start(9, :grams)
    expect cast.caveat(trial) is none
    cast.adjust(9, :grams, [("buttermilk", grams(140))])
    sheet = cast.bo.send(Server.logbook.sheet(trial))
    expect sheet.lines[4].amount == "148 g" and sheet.logged.caveat is not none
    expect cast.start_from(card_of(9, :grams, cast.saved())) fails e
      and e.code == "changed_elsewhere"

    cast.report(trial, :worked)
    expect cast.status(9, :grams) == :needs_test
    expect cast.adjust(9, :grams, [("buttermilk", grams(148))]) == :tested
  })
}

test "an edit drops the adjustments of just the versions whose rounded amounts it changes" {
  play(() => {
    cast = tested_muffins()
    cast.offer(9)
    cast.adjust(9, :grams, [("buttermilk", grams(148))])
    cast.adjust(6, :cups, [("butter", :spooned(88))])
    cast.revise(it => it.method = "Stir, and bake.")
    cast.offer(36)
    expect cast.status(6, :cups) == :covered and cast.status(9, :grams) == :covered

    cast.revise(it => it.ingredients[0].grams_per_unit = 125)
    expect cast.status(6, :cups) == :needs_test and cast.status(9, :grams) == :covered
    expect cast.amount_of(6, :cups, "flour") == "1¼ cups"
    expect cast.amount_of(6, :cups, "butter") == "3 tbsp + 2½ tsp"

    cast.ann.send(Server.offers.remove_yield(cast.id, 9, may_lose_adjustments: true))
    cast.offer(9)
    expect cast.amount_of(9, :grams, "buttermilk") == "173 g"
  })
}

test "the recipe's own yield loses its adjustments if it's rewritten for another" {
  play(() => {
    cast = tested_muffins()
    cast.offer(9)
    cast.adjust(12, :grams, [("sugar", grams(161))])
    cast.adjust(9, :grams, [("buttermilk", grams(148))])
    cast.revise(recipe => {
      recipe.makes = 24
      for edit it in recipe.ingredients { it.grams = it.grams * 2 }
    })

    cast.offer(12)
    expect cast.amount_of(12, :grams, "sugar") == "160 g" and cast.status(9, :grams) == :covered
  })
}

test "of two adjustments from the same amounts, one is saved and the other is refused" {
  set_time_limit(2m)
  play(() => {
    cast = tested_muffins()
    cast.offer(9)
    (card, choices) = (cast.inspect(9, :grams).card, [grams(148), grams(150)])
    simulate(only: [], () => {
      replies = tasks.map_index(2, at => {
        amounts = amounts_with(card, [("buttermilk", choices[at])])
        cast.ann.post_call(Server.adjusting.save(cast.id, Seen.of(card), amounts))
      })

      saved = cast.inspect(9, :grams).card.lines[4].amount
      for at, reply in replies { expect (reply.status() == 200) == (saved == choices[at]) }
      expect choices.has(saved)
    })
  })
}

test "an adjustment that races an edit to another of its amounts is refused or dropped" {
  set_time_limit(2m)
  play(() => {
    cast = tested_muffins()
    cast.offer(9)
    (card, was) = (cast.inspect(9, :grams).card, cast.saved())
    amounts = amounts_with(card, [("buttermilk", grams(148))])
    var drier = copy was
    drier.ingredients[0].grams = 320
    simulate(only: [], () => {
      replies = tasks.map_index(2, turn => match turn {
        0 => cast.ann.post_call(Server.recipes.update(cast.id, Edit.of(was, drier)))
        else => cast.ann.post_call(Server.adjusting.save(cast.id, Seen.of(card), amounts))
      })

      expect replies[0].status() == 200 and cast.amount_of(9, :grams, "buttermilk") == "173 g"
    })
  })
}
