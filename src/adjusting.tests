// Adjustments to the sample muffins, as the desk and a reader see them.
import calls { Edit }
import tasks
import test_tabs { css }
import server/scenarios { kill, start }
import ../share/recipe { Grams, Yield }
import ../share/version { Measure }
import ./account { joined }
import ./card { card_of }
import ./cast { Cast }
import ./cookbook
import ./logbook
import ./main { play }
import ./muffins { reason, set_grams, statuses, suggested }
import ./offers
import ./people { invited }
import ./recipes
import ./samples

with scenarios

// In the recipe's order.
pub type Food = flour | sugar | baking_powder | salt | buttermilk | eggs | butter

pub fn grams(weight: Grams) -> Amount { :weighed(weight.units) }

// They're offered at 6, 9, 12 and 24.
pub fn muffins(is_tested: Bool = true) -> Cast {
  cast = Cast(samples.all()[0])
  cast.ann.send(Server.offers.add_yield(cast.id, 9))
  if is_tested { cast.cook(12, :grams, :worked) }
  cast
}

pub fn amount_of(cast: Cast, makes: Yield, measure: Measure, food: Food) -> Text {
  cast.inspect(makes, measure).amounts[Int(food)].amount
}

fn changed(card: Card, changes: [(Food, Amount)]) -> List<Amount> {
  var amounts = card.lines.map(line => line.amount)
  for (food, amount) in changes { amounts[Int(food)] = amount }
  amounts
}

// Returns the status that the version then has.
pub fn adjust(
  cast: Cast,
  makes: Yield,
  measure: Measure,
  changes: [(Food, Amount)],
) -> ignorable Status {
  card = cast.inspect(makes, measure).card
  cast.ann.send(Server.adjusting.save(cast.id, Seen.of(card), changed(card, changes)))
  _ = statuses(cast)  // The cookbook has to agree with the desk.
  cast.inspect(makes, measure).status
}

test "an adjusted version reaches readers, also after a restart, until it's put back" {
  play(() => {
    (cast, rae) = (muffins(), joined("rae"))
    (before, in_cups) = (statuses(cast), cast.inspect(9, :cups).card)
    expect before[2..4] == [:needs_test, :needs_test]
    expect adjust(cast, 9, :grams, [(:buttermilk, grams(148))]) == :covered
    kill()
    start([])
    nine = rae.send(Server.cookbook.recipe(cast.id)).editions.filter(it => it.version.makes == 9)
    expect nine.size == 1
      and nine[0].lines.map(it => it.amount)
        == ["233 g", "120 g", "9 g", "2.5 g", "148 g", "2", "83 g", "169 g"]
    expect cast.inspect(9, :cups).card == in_cups

    adjust(cast, 9, :grams, [(:buttermilk, grams(173))])
    expect statuses(cast) == before and not cast.inspect(9, :grams).card.is_adjusted()
  })
}

test "a large adjustment needs a test though every ratio passes, and a small one goes by them" {
  play(() => {
    cast = muffins()
    for (weight, passes, why) in [
      (grams(147), [true, true, true], "The adjustment to Buttermilk is a large one."),
      (grams(170), [false, true, true], "It's too far from the nearest success"),
    ] {
      expect adjust(cast, 9, :grams, [(:buttermilk, weight)]) == :needs_test
      found = cast.inspect(9, :grams)
      expect found.reason.contains(why)
      expect found.gauges.map(it => it.tested is some(by) and by.drift.abs() <= it.tolerance)
        == passes
    }

    expect adjust(cast, 24, :grams, [(:sugar, grams(336)), (:butter, grams(231))]) == :covered
    expect adjust(cast, 24, :grams, [(:sugar, grams(337))]) == :needs_test
    expect adjust(cast, 24, :grams, [(:sugar, grams(320)), (:butter, grams(220))]) == :covered
    expect adjust(cast, 24, :grams, [(:salt, grams(6.5))]) == :needs_test
  })
}

test "an amount has to be one that rounding could give, from half to double the rounded one" {
  play(() => {
    cast = muffins()
    for allowed in [grams(87), grams(346)] {
      adjust(cast, 9, :grams, [(:buttermilk, allowed)])
      expect amount_of(cast, 9, :grams, :buttermilk) == allowed.text()
    }

    for refused in [grams(86), grams(347), :weighed(200_000_000_000), :spooned(1_536)] {
      expect adjust(cast, 9, :grams, [(:flour, grams(230)), (:buttermilk, refused)]) fails e
        and e.message
          == "Buttermilk has to be from half to double its rounded amount, so from 87 g to 346 g."
    }

    expect adjust(cast, 9, :grams, [(:buttermilk, grams(148.5))]) fails e
      and e.message.ends_with("are 148 g and 149 g.")
    expect adjust(cast, 9, :grams, [(:eggs, grams(125))]) fails e and e.kind is :invalid
    expect adjust(cast, 6, :cups, [(:butter, :spooned(104))]) fails e
      and e.message.starts_with("Rounding never gives ¼ cup + 1 tsp of Butter.")

    card = cast.inspect(9, :grams).card
    expect cast.ann.send(Server.adjusting.save(cast.id, Seen.of(card), [])) fails e
      and e.kind is :invalid
    expect amount_of(cast, 9, :grams, :flour) == "233 g"
  })
}

test "only its author can adjust a version, and only from its current amounts" {
  play(() => {
    cast = muffins()
    card = cast.inspect(9, :grams).card
    saving =
      Server.adjusting.save(cast.id, Seen.of(card), changed(card, [(:buttermilk, grams(148))]))
    for other in [invited("Cy", :author).0, copy cast.bo, invited("Di", :admin).0] {
      expect other.send(saving) fails e and e.kind is :forbidden
    }

    set_grams(cast, [("flour", 320)])
    expect cast.ann.send(saving) fails e and e.code == "changed_elsewhere"
    set_grams(cast, [("flour", 310)])
    adjust(cast, 9, :grams, [(:sugar, grams(121))])
    expect cast.ann.send(saving) fails e and e.code == "changed_elsewhere"
    cast.ann.send(Server.offers.remove_yield(cast.id, 9, may_lose_adjustments: true))
    expect cast.ann.send(saving) fails e and e.message == "You no longer offer that yield."
  })
}

test "a success with a large adjustment releases nothing else, as the kitchen and its sheet say"
    with test_tabs {
  play(() => {
    cast = muffins(is_tested: false)
    adjust(cast, 24, :grams, [(:sugar, grams(480)), (:butter, grams(330))])
    expect suggested(cast)
      == [("12 muffins in cups", 5), ("9 muffins in grams", 2), ("24 muffins in grams", 1)]

    tab = cast.bo.open_tab("/desk/{cast.id}?makes=24")
    tab.click("Start a test")
    warning = "The adjustment to Granulated sugar is a large one, so a success counts only for these very amounts. It covers nothing else, and lifts no hold after a failure."
    expect tab.texts(css(".alert")) == [warning]
    tab.click("It worked")
    tab.click("Send the report")
    expect tab.texts(css(".alert")) == [warning]
    expect statuses(cast)[6] == :tested and statuses(cast).count(it => it is :needs_test) == 7
  })
}

test "a success with a small adjustment covers others" {
  play(() => {
    cast = muffins(is_tested: false)
    adjust(cast, 9, :grams, [(:buttermilk, grams(148))])
    cast.cook(9, :grams, :worked)
    expect statuses(cast)
      == [:covered, :covered, :tested, :needs_test, :covered, :covered, :covered, :covered]
  })
}

test "neither adjusting a version nor a success with a large adjustment lifts its hold" {
  play(() => {
    cast = muffins()
    cast.cook(24, :grams, :failed)
    expect adjust(cast, 24, :grams, [(:baking_powder, grams(23))]) == :needs_test
    expect adjust(cast, 24, :grams, [(:baking_powder, grams(20))]) == :needs_test
    (why, failure) = (reason(cast, 24, :grams), "Bo's test of 24 muffins in grams failed")
    expect why.starts_with(failure) and why.ends_with("Baking powder is a large one.")
    cast.cook(24, :grams, :worked)
    expect statuses(cast)[6] == :tested

    set_grams(cast, [("flour", 310.5)])
    expect amount_of(cast, 24, :grams, :baking_powder) == "24 g"
    expect statuses(cast)[6] == :needs_test and reason(cast, 24, :grams).starts_with(failure)
    set_grams(cast, [("flour", 310)])
    expect amount_of(cast, 24, :grams, :baking_powder) == "24 g" and statuses(cast)[6] == :failed
  })
}

test "a failure of adjusted amounts still holds its version back once they're put back" {
  play(() => {
    cast = muffins()
    adjust(cast, 24, :grams, [(:baking_powder, grams(each(23, 20)))])
    failure = cast.cook(24, :grams, :failed)
    expect cast.caveat(failure) is none
    expect adjust(cast, 24, :grams, [(:baking_powder, grams(24))]) == :needs_test
    expect suggested(cast).has(("24 muffins in grams", 1))
  })
}

test "a test keeps the adjusted amounts that it was started with" {
  play(() => {
    cast = muffins()
    adjust(cast, 9, :grams, [(:buttermilk, grams(148))])
    trial = cast.start(9, :grams)
    expect cast.caveat(trial) is none
    adjust(cast, 9, :grams, [(:buttermilk, grams(140))])
    sheet = cast.bo.send(Server.logbook.sheet(trial))
    expect sheet.lines[4].amount == "148 g" and sheet.logged.caveat is not none
    expect cast.start_from(card_of(9, :grams, cast.saved())) fails e
      and e.code == "changed_elsewhere"

    cast.report(trial, :worked)
    expect statuses(cast)[2] == :needs_test
    expect adjust(cast, 9, :grams, [(:buttermilk, grams(148))]) == :tested
  })
}

test "an edit drops the adjustments of just the versions whose rounded amounts it changes" {
  play(() => {
    cast = muffins()
    adjust(cast, 9, :grams, [(:buttermilk, grams(148))])
    adjust(cast, 6, :cups, [(:butter, :spooned(88))])
    cast.revise(it => it.method = "Stir, and bake.")
    cast.ann.send(Server.offers.add_yield(cast.id, 36))
    expect statuses(cast)[1..3] == [:covered, :covered]

    cast.revise(it => it.ingredients[0].grams_per_unit = 125)
    expect statuses(cast)[1..3] == [:needs_test, :covered]
    expect amount_of(cast, 6, :cups, :flour) == "1¼ cups"
    expect amount_of(cast, 6, :cups, :butter) == "3 tbsp + 2½ tsp"

    cast.ann.send(Server.offers.remove_yield(cast.id, 9, may_lose_adjustments: true))
    cast.ann.send(Server.offers.add_yield(cast.id, 9))
    expect amount_of(cast, 9, :grams, :buttermilk) == "173 g"
  })
}

test "the recipe's own yield loses its adjustments if it's rewritten for another" {
  play(() => {
    cast = muffins()
    adjust(cast, 12, :grams, [(:sugar, grams(161))])
    adjust(cast, 9, :grams, [(:buttermilk, grams(148))])
    cast.revise(recipe => {
      recipe.makes = 24
      for edit it in recipe.ingredients { it.grams = it.grams * 2 }
    })

    cast.ann.send(Server.offers.add_yield(cast.id, 12))
    expect amount_of(cast, 12, :grams, :sugar) == "160 g" and statuses(cast)[2] == :covered
  })
}

test "of two adjustments from the same amounts, one is saved and the other is refused" {
  set_time_limit(2m)
  play(() => {
    cast = muffins()
    (card, choices) = (cast.inspect(9, :grams).card, [grams(148), grams(150)])
    simulate(only: [], () => {
      replies = tasks.map_index(2, at => {
        amounts = changed(card, [(:buttermilk, choices[at])])
        cast.ann.post_call(Server.adjusting.save(cast.id, Seen.of(card), amounts))
      })

      saved = cast.inspect(9, :grams).card.lines[4].amount
      for at, reply in replies { expect (reply.status() == 200) == (saved == choices[at]) }
      expect choices.has(saved)
    })
  })
}

test "an adjustment that races an edit to another of its amounts is refused or dropped" {
  set_time_limit(2m)
  play(() => {
    cast = muffins()
    (card, was) = (cast.inspect(9, :grams).card, cast.saved())
    amounts = changed(card, [(:buttermilk, grams(148))])
    var drier = copy was
    drier.ingredients[0].grams = 320
    simulate(only: [], () => {
      replies = tasks.map_index(2, turn => match turn {
        0 => cast.ann.post_call(Server.recipes.update(cast.id, Edit.of(was, drier)))
        else => cast.ann.post_call(Server.adjusting.save(cast.id, Seen.of(card), amounts))
      })

      expect replies[0].status() == 200 and amount_of(cast, 9, :grams, :buttermilk) == "173 g"
    })
  })
}
