import server/scenarios
import ../share/recipe { pancakes }
import ./account { joined }
import ./card { card_of }
import ./cast { Cast }
import ./main { play }

with scenarios

test "a test can only start with the amounts that the recipe has" {
  play(() => {
    cast = Cast()
    var made_up = pancakes()
    made_up.ingredients[1].grams = 900
    expect cast.start(10, :grams, made_up) fails e and e.code == "changed_elsewhere"
    expect cast.start(7, :grams) fails e and e.message == "The author no longer offers that yield."
  })
}

test "starting the same version again leads back to the test that's being cooked" {
  play(() => {
    cast = Cast()
    first = cast.start(10, :grams)
    expect cast.start(10, :grams) == first and cast.start(10, :cups) != first
    expect cast.ann.send(Server.trials.start(cast.id, Seen.of(card_of(10, :grams)))) != first
    cast.bo.send(Server.trials.report(first, :worked, ""))
    expect cast.start(10, :grams) != first
  })
}

test "a reader can't test, and not even the author can touch someone else's test" {
  play(() => {
    (cast, rae) = (Cast(), joined("rae"))
    trial = cast.start(10, :grams)
    expect rae.send(Server.trials.start(cast.id, Seen.of(card_of(10, :grams)))) fails e
      and e.kind is :forbidden

    for other in [copy cast.ann, rae] {
      expect other.send(Server.trials.report(trial, :worked, "")) fails e and e.kind is :forbidden
      expect other.send(Server.trials.take_back(trial, Seen.of(""))) fails e
        and e.kind is :forbidden
      expect other.send(Server.trials.give_up(trial)) fails e and e.kind is :forbidden
    }
  })
}

test "a screen that's behind can't overwrite a report, remove it or take back another" {
  play(() => {
    cast = Cast()
    trial = cast.cook(10, :grams, :failed)
    expect cast.bo.send(Server.trials.report(trial, :worked, "")) fails e
      and e.message.starts_with("You've already reported")
    expect cast.bo.send(Server.trials.give_up(trial)) fails e and e.message.ends_with("on record.")
    expect cast.bo.send(Server.trials.take_back(trial, Seen.of("an earlier report"))) fails e
      and e.code == "changed_elsewhere"
  })
}
