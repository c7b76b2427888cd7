import server/access_test { Customer }
import server/scenarios { anonymous }
import server/two_worlds
import ./account { joined, signed_in }
import ./descriptions { describe }
import ./main { play }
import ./people { invited }

// This fails if a user can see or change what's another's, or use what's only for staff. It finds
// each export by itself.
test "each route keeps users apart" with scenarios {
  set_time_limit(5m)
  access_test.run(play, set_up_users, [
    :shared("/_calls/account/join"),
    :shared("/_calls/reset/*"),
  ])
}

// This plays a scene twice, changing only a secret, and fails if any route then sends an outsider
// something different.
test "only an admin can tell what someone's email address is" with scenarios {
  set_time_limit(5m)
  two_worlds.run(play, worlds => {
    (admin, (bo, _)) = (signed_in("admin"), invited("bo"))
    _ = worlds.secretly_either(
      owner: admin,
      outsiders: [bo, anonymous()],
      () => admin.post_call(Server.people.invite("Ann", "ann@example.com", :customer)),
      () => admin.post_call(Server.people.invite("Ann", "amy@example.com", :customer)),
    )
  })
}

// Refuses a role every route but those of its own account and its `work`, so that a route that's
// added later is tested too.
fn all_but(work: Str) -> Text {
  "/_calls/* except /_calls/account/* /_calls/reset/* /_calls/session /_calls/sign_out {work}"
}

// This is called for each of two users, on one server.
fn set_up_users(name: Str) -> Customer {
  (user, signed_out, admin) = (joined(name), joined("old-{name}"), signed_in("admin"))
  expect signed_out.post("/_calls/sign_out", "").status() == 204
  (clerk, _) = invited("clerk-{name}", :clerk)
  (specialist, _) = invited("specialist-{name}", :specialist)
  (leaver, leaver_id) = invited("left-{name}", :clerk)
  describe(user, "Card of {name}")
  Customer {
    people: [user],
    staff: [copy admin, copy clerk, copy specialist],
    staff_only: ["/_calls/people/* /_calls/rulebook/*"],
    refused: [
      (signed_out, "/_calls/account/me"),
      (clerk, all_but("/_calls/rulebook/entries /_calls/rulebook/entry")),
      (specialist, all_but("/_calls/rulebook/*")),
    ],
    leavers: [(leaver, admin.new_call(Server.people.set_disabled(leaver_id, true)))],
  }
}
