import calls { Edit }
import tasks
import server/scenarios
import ../share/recipe { pancakes }
import ./account { joined, signed_in }
import ./card { card_of }
import ./cast { Cast }
import ./main { play }
import ./people { id_of }
import ./recipes
import ./logbook
import ./cookbook

with scenarios

test "a test can only start with the amounts that the recipe has" {
  play(() => {
    cast = Cast()
    var made_up = pancakes()
    made_up.ingredients[1].grams = 900
    expect cast.start_from(card_of(10, :grams, made_up)) fails e and e.code == "changed_elsewhere"
    expect cast.start_from(card_of(7, :grams)) fails e
      and e.message == "The author no longer offers that yield."
  })
}

test "starting the same version again leads back to the test that's being cooked" {
  play(() => {
    cast = Cast()
    first = cast.start(10, :grams)
    expect cast.start(10, :grams) == first and cast.start(10, :cups) != first
    expect cast.ann.send(Server.trials.start(cast.id, Seen.of(card_of(10, :grams)))) != first
    cast.report(first, :worked)
    expect cast.start(10, :grams) != first
  })
}

test "a reader can't test, and not even the author can touch someone else's test" {
  play(() => {
    (cast, rae) = (Cast(), joined("rae"))
    trial = cast.start(10, :grams)
    expect rae.send(Server.trials.start(cast.id, Seen.of(card_of(10, :grams)))) fails e
      and e.kind is :forbidden

    for other in [copy cast.ann, rae] {
      expect other.send(Server.trials.report(trial, :worked, "")) fails e and e.kind is :forbidden
      expect other.send(Server.trials.take_back(trial, Seen.of(""))) fails e
        and e.kind is :forbidden
      expect other.send(Server.trials.give_up(trial)) fails e and e.kind is :forbidden
    }
  })
}

test "a screen that's behind can't overwrite a report, remove it or take back another" {
  play(() => {
    cast = Cast()
    trial = cast.cook(10, :grams, :failed)
    expect cast.report(trial, :worked) fails e and e.message.starts_with("You've already reported")
    expect cast.bo.send(Server.trials.give_up(trial)) fails e and e.message.ends_with("on record.")
    expect cast.bo.send(Server.trials.take_back(trial, Seen.of("an earlier report"))) fails e
      and e.code == "changed_elsewhere"
  })
}

test "when an edit races the start of a test, any sheet has the amounts that were seen" {
  set_time_limit(2m)
  play(() => {
    cast = Cast()
    var wetter = pancakes()
    wetter.ingredients[1].grams = 400
    simulate(only: [], () => {
      replies = tasks.map_index(3, turn => match turn {
        0 => cast.ann.post_call(Server.recipes.update(cast.id, Edit.of(pancakes(), wetter)))
        else => cast.bo.post_call(Server.trials.start(cast.id, Seen.of(card_of(10, :grams))))
      })

      has_started = replies[1..].any(reply => reply.status() == 200)
      log = cast.bo.send(Server.logbook.of_recipe(cast.id))
      expect replies[0].status() == 200 and log.size == (if has_started { 1 } else { 0 })
      for logged in log {
        expect cast.bo.send(Server.logbook.sheet(logged.id)).lines[1].amount == "300 g"
      }
    })
  })
}

test "of two reports that are sent at once, one is saved and the other is refused" {
  set_time_limit(2m)
  play(() => {
    cast = Cast()
    (trial, outcomes) = (cast.start(10, :grams), [Outcome.worked, Outcome.failed])
    simulate(only: [], () => {
      replies =
        tasks.map_index(2, at => cast.bo.post_call(Server.trials.report(trial, outcomes[at], "")))
      saved = cast.bo.send(Server.logbook.sheet(trial)).logged.outcome
      for at, reply in replies { expect (reply.status() == 200) == (saved == outcomes[at]) }
      expect saved is not none
    })
  })
}

test "when a start races a failure, the sheet says truly whether that test can undo it" {
  set_time_limit(2m)
  play(() => {
    cast = Cast()
    failing = Server.trials.report(cast.start(10, :grams), :failed, "")
    starting = Server.trials.start(cast.id, Seen.of(card_of(10, :grams)))
    simulate(only: [], () => {
      replies = tasks.map_index(2, turn => match turn {
        0 => cast.ann.post_call(starting)
        else => cast.bo.post_call(failing)
      })

      expect replies.all(reply => reply.status() == 200)
      trial = replies[0].text_at("")
      is_warned = cast.ann.send(Server.logbook.sheet(trial)).logged.caveat is not none
      cast.ann.send(Server.trials.report(trial, :worked, ""))
      expect cast.ann.send(Server.cookbook.contents()).is_empty() == is_warned
    })
  })
}

test "a report is saved once, even if the server crashes or its disk fails" {
  set_time_limit(2m)
  play(() => {
    cast = Cast()
    reporting = Server.trials.report(cast.start(10, :grams), :worked, "")
    same_call = cast.bo.with_header("idempotency-key", "first-report")
    _ = simulate(() => same_call.post_call(reporting))
    same_call.send(reporting)
    expect cast.bo.send(Server.cookbook.recipe(cast.id)).editions.size == 4
  })
}

test "a tester who is made a reader can't report, though their earlier tests still count" {
  play(() => {
    (cast, admin) = (Cast(), signed_in("admin"))
    cast.cook(10, :grams, :worked)
    begun = cast.start(5, :grams)
    admin.send(Server.people.set_role(id_of(admin, "bo"), :reader))
    expect cast.report(begun, :worked) fails e and e.kind is :forbidden
    expect cast.bo.send(Server.cookbook.recipe(cast.id)).editions.size == 4
  })
}
