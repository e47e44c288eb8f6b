import server/access_test { Customer }
import server/scenarios { anonymous }
import server/two_worlds
import ./account { joined, signed_in }
import ./helpers { came_on, enrolled, march, opened_study }
import ./main { play }
import ./people { invited }
import ./attendance

// This fails if a user can see or change what's another's, or use what's only for staff. It finds
// each export by itself.
test "each route keeps users apart" with scenarios {
  set_time_limit(5m)
  access_test.run(play, set_up_users, [
    :shared("/_calls/account/join"),
    :shared("/_calls/reset/*"),
  ])
}

// The test above lets a `:shared` route send anything. This one plays a scene twice, changing only
// a secret, and fails if any route then sends an outsider something different.
test "only staff can tell what a member's email address is" with scenarios {
  set_time_limit(5m)
  two_worlds.run(play, worlds => {
    (admin, (bo, _)) = (signed_in("admin"), invited("bo"))
    _ = worlds.secretly_either(
      owner: admin,
      outsiders: [bo, anonymous()],
      () => admin.post_call(Server.people.invite("Ann", "ann@example.com", :participant)),
      () => admin.post_call(Server.people.invite("Ann", "amy@example.com", :participant)),
    )
  })
}

test "nobody else can tell when a participant came, or whether they did" with scenarios {
  set_time_limit(5m)
  two_worlds.run(play, worlds => {
    (lead, _, quinn) = (signed_in("admin"), joined("pat"), joined("quinn"))
    study = opened_study(lead)
    pat = enrolled(lead, study, "pat", "pat@example.com")
    _ = came_on(lead, study, "quinn", [1], "quinn@example.com")
    _ = worlds.secretly(
      owner: lead,
      outsiders: [quinn, anonymous()],
      () => lead.post_call(Server.attendance.check_in(pat, 0, march(1), "Arrived late")),
    )
  })
}

// List what a lower role may use after `except`, so that a route that's added later is refused too.
const only_for_leads = """
  /_calls/people/* /_calls/protocols/* /_calls/studies/*
  except /_calls/people/list /_calls/people/invite /_calls/protocols/combined /_calls/studies/get
  /_calls/people/withdraw /_calls/people/set_disabled /_calls/studies/list /_calls/studies/time_zones
  """

// This is called for each of two users, on one server. If the test can't make an export work, it
// prints a line to add here, and a release waits for that.
fn set_up_users(name: Str) -> Customer {
  (user, signed_out, admin) = (joined(name), joined("old-{name}"), signed_in("admin"))
  expect signed_out.post("/_calls/sign_out", "").status() == 204
  ((clerk, _), (leaver, leaver_id)) =
    (invited("clerk-{name}", :assistant), invited("left-{name}", :assistant))
  _ = came_on(admin, opened_study(admin, "Study of {name}"), name, [1], "{name}@example.com")
  Customer {
    people: [user],
    staff: [copy admin, copy clerk],  // They may see every user's data.
    staff_only: [
      "/_calls/attendance/*", "/_calls/desk/*", "/_calls/participants/*", "/_calls/people/*",
      "/_calls/protocols/*", "/_calls/records/*", "/_calls/roster/*", "/_calls/spreadsheet/*",
      "/_calls/studies/*",
    ],
    refused: [(signed_out, "/_calls/account/me"), (clerk, only_for_leads)],
    leavers: [(leaver, admin.new_call(Server.people.set_disabled(leaver_id, true)))],
  }
}
