import server/access_test { Customer }
import server/scenarios { anonymous }
import server/two_worlds
import ../share/recipe { pancakes }
import ./account { joined, signed_in }
import ./cast { Cast }
import ./main { play }
import ./people { invited }
import ./recipes
import ./trials

// This fails if a user can see or change what's another's, or use what's only for staff. It finds
// each export by itself.
test "each route keeps users apart" with scenarios {
  set_time_limit(5m)
  access_test.run(play, set_up_users, [
    :shared("/_calls/account/join"),
    :shared("/_calls/cookbook/*"),
    :shared("/_calls/reset/*"),
  ])
}

// The test above lets a `:shared` route send anything. This one plays a scene twice, changing only
// a secret, and fails if any route then sends an outsider something different.
test "only authors can tell what a member's email address is" with scenarios {
  set_time_limit(5m)
  two_worlds.run(play, worlds => {
    (admin, (bo, _)) = (signed_in("admin"), invited("bo"))
    _ = worlds.secretly_either(
      owner: admin,
      outsiders: [bo, anonymous()],
      () => admin.post_call(Server.people.invite("Ann", "ann@example.com", :reader)),
      () => admin.post_call(Server.people.invite("Ann", "amy@example.com", :reader)),
    )
  })
}

test "a reader can't tell what's in a recipe that hasn't been released" with scenarios {
  set_time_limit(5m)
  two_worlds.run(play, worlds => {
    ((ann, _), rae) = (invited("ann", :author), joined("rae"))
    _ = worlds.secretly(
      owner: ann,
      outsiders: [rae, anonymous()],
      () => ann.post_call(Server.recipes.add(pancakes())),
    )
  })
}

test "a reader can't tell what a tester wrote about a released recipe" with scenarios {
  set_time_limit(5m)
  two_worlds.run(play, worlds => {
    (cast, rae) = (Cast(), joined("rae"))
    trial = cast.start(10, :grams)
    _ = worlds.secretly_either(
      owner: cast.bo,
      outsiders: [rae],
      () => cast.bo.post_call(Server.trials.report(trial, :worked, "Delicious")),
      () => cast.bo.post_call(Server.trials.report(trial, :worked, "Edible")),
    )
  })
}

// List what a lower role may use after `except`, so that a route that's added later is refused too.
const only_for_admins = """
  /_calls/people/* except /_calls/people/list /_calls/people/invite /_calls/people/withdraw
  /_calls/people/set_disabled
  """

const only_for_authors = "/_calls/people/* /_calls/recipes/* /_calls/offers/* /_calls/preview/*"

// This is called for each of two users, on one server. If the test can't make an export work, it
// prints a line to add here, and a release waits for that.
fn set_up_users(name: Str) -> Customer {
  (user, signed_out, admin) = (joined(name), joined("old-{name}"), signed_in("admin"))
  expect signed_out.post("/_calls/sign_out", "").status() == 204
  ((author, _), (leaver, leaver_id)) =
    (invited("author-{name}", :author), invited("left-{name}", :author))
  (tester, _) = invited("tester-{name}", :tester)
  cast = Cast { ann: author, bo: tester, id: author.send(Server.recipes.add(pancakes())) }
  cast.cook(10, :grams, :worked)
  _ = cast.start(5, :cups)
  Customer {
    people: [user],
    staff: [copy admin, copy author, copy tester],  // They may see every user's data.
    staff_only: [
      "/_calls/desk/*", "/_calls/inspection/*", "/_calls/kitchen/*", "/_calls/logbook/*",
      "/_calls/offers/*", "/_calls/people/*", "/_calls/preview/*", "/_calls/recipes/*",
      "/_calls/trials/*",
    ],
    refused: [
      (signed_out, "/_calls/account/my_name"),
      (author, only_for_admins),
      (tester, only_for_authors),
    ],
    leavers: [(leaver, admin.new_call(Server.people.set_disabled(leaver_id, true)))],
  }
}
