import calls { Edit, Seen }
import server/access_test { Customer }
import server/scenarios { Reply, TestClient, anonymous }
import server/two_worlds
import ../share/amount { Amount }
import ../share/recipe { Ratio, Yield, pancakes }
import ../share/version { Outcome }
import ./account { joined, signed_in }
import ./adjusting
import ./card { card_of }
import ./cast { Cast }
import ./cookbook
import ./inspection
import ./main { play }
import ./offers
import ./people { invited }
import ./recipes
import ./trials

// This fails if a user can see or change what's another's, or use what's only for staff. It finds
// each export by itself.
test "each route keeps users apart" with scenarios {
  set_time_limit(5m)
  access_test.run(play, set_up_users, [
    :shared("/_calls/account/join"),
    :shared("/_calls/cookbook/*"),
    :shared("/_calls/reset/*"),
  ])
}

// The test above lets a `:shared` route send anything. This one plays a scene twice, changing only
// a secret, and fails if any route then sends an outsider something different.
test "only authors can tell what a member's email address is" with scenarios {
  set_time_limit(5m)
  two_worlds.run(play, worlds => {
    (admin, (bo, _)) = (signed_in("admin"), invited("bo"))
    _ = worlds.secretly_either(
      owner: admin,
      outsiders: [bo, anonymous()],
      () => admin.post_call(Server.people.invite("Ann", "ann@example.com", :reader)),
      () => admin.post_call(Server.people.invite("Ann", "amy@example.com", :reader)),
    )

    try_to_write(bo, "none")
  })
}

test "a reader can't tell what's in a recipe that hasn't been released" with scenarios {
  set_time_limit(5m)
  two_worlds.run(play, worlds => {
    ((ann, _), rae) = (invited("ann", :author), joined("rae"))
    added = worlds.secretly(
      owner: ann,
      outsiders: [rae, anonymous()],
      () => ann.post_call(Server.recipes.add(pancakes())),
    )

    try_to_write(rae, added.text_at(""))
  })
}

test "a reader can't tell what a tester wrote about a released recipe" with scenarios {
  set_time_limit(5m)
  two_worlds.run(play, worlds => {
    (cast, rae) = (Cast(), joined("rae"))
    trial = cast.start(10, :grams)
    _ = worlds.secretly_either(
      owner: cast.bo,
      outsiders: [rae],
      () => cast.bo.post_call(Server.trials.report(trial, :worked, "Delicious")),
      () => cast.bo.post_call(Server.trials.report(trial, :worked, "Edible")),
    )

    try_to_write(rae, cast.id)
  })
}

// In one world it's the author who tested it.
test "a reader can't tell who tested a released recipe" with scenarios {
  set_time_limit(5m)
  two_worlds.run(play, worlds => {
    (cast, rae) = (Cast(), joined("rae"))
    _ = worlds.secretly_either(
      owner: cast.bo,
      outsiders: [rae],
      () => cook_as(cast.bo, cast.id, 10, :worked),
      () => cook_as(cast.ann, cast.id, 10, :worked),
    )

    expect rae.send(Server.cookbook.recipe(cast.id)).editions.size == 4
    try_to_write(rae, cast.id)
  })
}

// The test of 10 pancakes covers 10 and 20, but not 5.
fn check_is_hidden(make_secret: concurrent fn(Cast) -> Reply) {
  two_worlds.run(play, worlds => {
    (cast, rae) = (Cast(), joined("rae"))
    cast.cook(10, :grams, :worked)
    _ = worlds.secretly(owner: cast.ann, outsiders: [rae], () => make_secret(cast))
    expect rae.send(Server.cookbook.recipe(cast.id)).editions.size == 4
    try_to_write(rae, cast.id)
  })
}

test "a reader can't tell that a released recipe has another yield waiting" with scenarios {
  set_time_limit(5m)
  check_is_hidden(cast => cast.ann.post_call(Server.offers.add_yield(cast.id, 1)))
}

test "a reader can't tell that another version is being cooked" with scenarios {
  set_time_limit(5m)
  seen = Seen.of(card_of(5, :cups))
  check_is_hidden(cast => cast.bo.post_call(Server.trials.start(cast.id, seen)))
}

test "a reader can't tell that an unreleased version has failed" with scenarios {
  set_time_limit(5m)
  check_is_hidden(cast => cook_as(cast.bo, cast.id, 5, :failed))
}

test "a reader can't tell what an unreleased version's amounts are" with scenarios {
  set_time_limit(5m)

  // That's still three eggs for 10 and six for 20, but it's one and not two for 5.
  var lighter = pancakes()
  lighter.ingredients[2].grams = 147
  change = Edit.of(pancakes(), lighter)
  check_is_hidden(cast => cast.ann.post_call(Server.recipes.update(cast.id, change)))
}

test "a reader can't tell that an unreleased version has been adjusted" with scenarios {
  set_time_limit(5m)
  seen = Seen.of(card_of(5, :grams))
  check_is_hidden(cast => cast.ann.post_call(Server.adjusting.save(cast.id, seen, less_milk)))
}

fn cook_as(tester: TestClient, id: Str, makes: Yield, outcome: Outcome) -> Reply {
  trial = tester.send(Server.trials.start(id, Seen.of(card_of(makes, :grams))))
  tester.post_call(Server.trials.report(trial, outcome, ""))
}

// two_worlds can't make these calls up. A refusal might say that a guess at the amounts was wrong.
fn try_to_write(outsider: TestClient, id: Str) {
  _ = outsider.post_call(Server.recipes.add(pancakes()))
  _ = outsider.post_call(Server.recipes.add_samples())
  _ = outsider.post_call(Server.recipes.update(id, Edit.of(pancakes(), pancakes())))
  _ = outsider.post_call(Server.trials.start(id, Seen.of(card_of(5, :grams))))
  _ = outsider.post_call(Server.adjusting.forecast(id, card_of(5, :grams).version, less_milk))
  _ = outsider.post_call(Server.inspection.get(id, 5, :grams))
  _ = outsider.post_call(Server.adjusting.save(id, Seen.of(card_of(5, :grams)), less_milk))
}

const less_milk: List<Amount> = [:weighed(1_000), :weighed(1_250), :counted(2), :weighed(15)]

// List what a lower role may use after `except`, so that a route that's added later is refused too.
const only_for_admins = """
  /_calls/people/* except /_calls/people/list /_calls/people/invite /_calls/people/withdraw
  /_calls/people/set_disabled
  """

const only_for_authors = """
  /_calls/people/* /_calls/recipes/* /_calls/offers/* /_calls/preview/* /_calls/adjusting/*
  """

// This is called for each of two users, on one server. If the test can't make an export work, it
// prints a line to add here, and a release waits for that.
fn set_up_users(name: Str) -> Customer {
  (user, signed_out, admin) = (joined(name), joined("old-{name}"), signed_in("admin"))
  expect signed_out.post("/_calls/sign_out", "").status() == 204
  ((author, _), (leaver, leaver_id)) =
    (invited("author-{name}", :author), invited("left-{name}", :author))
  (tester, _) = invited("tester-{name}", :tester)
  cast = Cast { ann: author, bo: tester, id: author.send(Server.recipes.add(pancakes())) }
  cast.cook(10, :grams, :worked)
  _ = cast.start(5, :cups)
  author.send(Server.adjusting.save(cast.id, Seen.of(card_of(5, :grams)), less_milk))
  in_cups = card_of(5, :cups)
  author.send(Server.adjusting.save(cast.id, Seen.of(in_cups), in_cups.lines.map(it => it.amount)))
  var summed = pancakes()
  summed.ratios[0] = Ratio { id: 1, first: [1, 4], second: [2, 3] }
  _ = author.send(Server.recipes.add(summed))
  Customer {
    people: [user],
    staff: [copy admin, copy author, copy tester],  // They may see every user's data.
    staff_only: [
      "/_calls/desk/*", "/_calls/inspection/*", "/_calls/kitchen/*", "/_calls/logbook/*",
      "/_calls/offers/*", "/_calls/people/*", "/_calls/preview/*", "/_calls/recipes/*",
      "/_calls/trials/*", "/_calls/adjusting/*",
    ],
    refused: [
      (signed_out, "/_calls/account/my_name"),
      (author, only_for_admins),
      (tester, only_for_authors),
    ],
    leavers: [(leaver, admin.new_call(Server.people.set_disabled(leaver_id, true)))],
  }
}
