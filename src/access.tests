import calls { Seen }
import server/access_test { Customer }
import server/request_search
import server/scenarios { TestClient, anonymous }
import server/two_worlds
import ./account { joined, signed_in }
import ./attendance
import ./enrollment { Contact }
import ./helpers {
  book, came_on, close_days, enrolled, erase, limited_study, march, opened_study, seen_protocol,
  set_withdrawn, setting_gap, undoing,
}
import ./main { play }
import ./mine
import ./participants
import ./people { invited }
import ./protocols
import ./records
import ./studies

// This fails if a user can see or change what's another's, or use what's only for staff. It finds
// each export by itself.
test "each route keeps users apart" with scenarios {
  set_time_limit(5m)
  access_test.run(play, set_up_users, [
    :shared("/_calls/account/join"),
    :shared("/_calls/reset/*"),
  ])
}

// The test above lets a `:shared` route send anything. This one plays a scene twice, changing only
// a secret, and fails if any route then sends an outsider something different.
test "only staff can tell what a member's email address is" with scenarios {
  set_time_limit(5m)
  two_worlds.run(play, worlds => {
    (admin, (bo, _)) = (signed_in("admin"), invited("bo"))
    _ = worlds.secretly_either(
      owner: admin,
      outsiders: [bo, anonymous()],
      () => admin.post_call(Server.people.invite("Ann", "ann@example.com", :participant)),
      () => admin.post_call(Server.people.invite("Ann", "amy@example.com", :participant)),
    )
  })
}

test "nobody else can tell when a participant came, or whether they did" with scenarios {
  set_time_limit(5m)
  two_worlds.run(play, worlds => {
    (lead, _, quinn) = (signed_in("admin"), joined("pat"), joined("quinn"))
    study = opened_study(lead)
    show_a_calendar_change(lead, study)
    pat = enrolled(lead, study, "pat", "pat@example.com")
    _ = came_on(lead, study, "quinn", [1], "quinn@example.com")
    _ = worlds.secretly(
      owner: lead,
      outsiders: [quinn, anonymous()],
      () => lead.post_call(Server.attendance.check_in(pat, 0, march(1), "Arrived late")),
    )
  })
}

// Each secret is about a different person, so that none of them undoes another.
test "nobody else can tell who has booked, withdrawn, been enrolled or been erased" with scenarios {
  set_time_limit(5m)
  two_worlds.run(play, worlds => {
    (lead, pat, quinn) = (signed_in("admin"), joined("pat"), joined("quinn"))
    study = opened_study(lead)
    show_a_calendar_change(lead, study)
    pats = came_on(lead, study, "pat", [1], "pat@example.com")
    quinns = came_on(lead, study, "quinn", [1], "quinn@example.com")
    (raes, sams) = (enrolled(lead, study, "rae"), enrolled(lead, study, "sam"))
    newcomer = worlds.secretly(owner: lead, outsiders: [quinn, anonymous()], () => {
      pat.send(Server.mine.book(pats, 1, march(4)))
      set_withdrawn(lead, raes, true, "Moved away")
      erase(lead, sams)
      lead.post_call(Server.participants.enroll(study, Contact { code: "tay", name: "tay" }))
    })

    // Quinn asks for the same day as Pat, tries the others' ids, and is given a new id of her own.
    quinn.send(Server.mine.book(quinns, 1, march(4)))
    for id in [pats, raes, sams, newcomer.text_at("")] {
      expect quinn.send(Server.mine.book(id, 1, march(4))) fails e and e.kind is :not_found
    }

    _ = enrolled(lead, opened_study(lead, "Faces"), "quinn", "quinn@example.com")
  })
}

// Either way the 5th, 9th and 14th are full. Other days have room, with or without someone on them.
test "a participant can tell which days are full for them, but not how many come, or who"
    with scenarios {
  set_time_limit(5m)
  two_worlds.run(play, worlds => {
    (lead, quinn) = (signed_in("admin"), joined("quinn"))
    study = limited_study(lead, 2)
    show_a_calendar_change(lead, study)
    quinns = enrolled(lead, study, "quinn", "quinn@example.com")
    (pats, raes, sams) =
      (enrolled(lead, study, "pat"), enrolled(lead, study, "rae"), enrolled(lead, study, "sam"))
    book(lead, pats, 5)
    _ = worlds.secretly_either(
      owner: lead,
      outsiders: [quinn, anonymous()],
      () => lead.post_call(Server.records.book(raes, 0, march(5))),
      () => {
        book(lead, raes, 20)
        lead.post_call(Server.records.book(sams, 0, march(5)))
      },
    )

    expect quinn.send(Server.mine.book(quinns, 0, march(5))) fails e and e.kind is :invalid
    quinn.send(Server.mine.book(quinns, 0, march(2)))
  })
}

test "a participant can't tell what staff have noted on their own record, or who did"
    with scenarios {
  set_time_limit(5m)
  two_worlds.run(play, worlds => {
    (lead, (ash, _), pat) = (signed_in("admin"), invited("ash", :assistant), joined("pat"))
    study = opened_study(lead)
    show_a_calendar_change(lead, study)
    id = enrolled(lead, study, "pat", "pat@example.com")
    _ = worlds.secretly_either(
      owner: lead,
      outsiders: [pat, anonymous()],
      () => lead.post_call(Server.attendance.check_in(id, 0, march(1), "")),
      () => {
        set_withdrawn(ash, id, true, "Rude on the phone")
        set_withdrawn(ash, id, false, "Apologized")
        ash.post_call(Server.attendance.check_in(id, 0, march(1), "Seemed drunk"))
      },
    )

    pat.send(Server.mine.book(id, 1, march(4)))
  })
}

test "a participant can't tell who changed a study's rules, or what they were in between"
    with scenarios {
  set_time_limit(5m)
  two_worlds.run(play, worlds => {
    (lead, (lee, _), pat) = (signed_in("admin"), invited("lee", :lead), joined("pat"))
    study = opened_study(lead)
    show_a_calendar_change(lead, study)
    _ = enrolled(lead, study, "pat", "pat@example.com")
    _ = worlds.secretly_either(
      owner: lead,
      outsiders: [pat, anonymous()],
      () => lead.post_call(setting_gap(lead, study, 1, 2, 3, 6)),
      () => {
        lee.send(setting_gap(lee, study, 1, 2, 3, 7))
        lee.post_call(setting_gap(lee, study, 1, 2, 3, 6))
      },
    )
  })
}

// This sends generated requests, moves the clock and restarts the server. It fails on a panic, or
// if a mutation leaves it to `State.rules` to refuse something.
test "no request breaks a rule" (seed: request_search.Seed) with scenarios {
  set_time_limit(10m)
  request_search.run(play, seed, set_up_for_search, requests: 300)
}

// These tests can't make up that call's arguments, but they reuse any that they've seen.
fn show_a_calendar_change(lead: TestClient, study: Str) { close_days(lead, study, [31]) }

// The search can't guess what a screen has seen, so this shows it one of each decision.
fn set_up_for_search(name: Str) -> Customer {
  (customer, lead) = (set_up_users(name), signed_in("admin"))
  id = came_on(lead, opened_study(lead, "Pilot of {name}"), name, [1])
  lead.send(undoing(lead, id, 0, march(1)))
  set_withdrawn(lead, id, true)
  erase(lead, id)
  crowded = limited_study(lead, title: "Crowd of {name}")
  show_a_calendar_change(lead, crowded)
  book(lead, enrolled(lead, crowded, name, "{name}@example.com"), 4)
  _ = came_on(lead, crowded, "walk-in", [1])
  draft = lead.send(Server.studies.create("Idea of {name}", march(1), march(31), "UTC"))
  studies.ShownStudy { details, calendar, protocol, .. } = lead.send(Server.studies.get(draft))
  lead.send(Server.studies.delete(draft, Seen.of(studies.Design { details, calendar, protocol })))
  customer
}

// Each list names what a role may use after `except`, so a route that's added later is refused too.
// Before you add one here that reads the State, give it a proof in privacy.stet.
const only_for_staff = """
  /_calls/* except /_calls/mine/outlooks /_calls/mine/book /_calls/account/me
  /_calls/account/set_name /_calls/account/join /_calls/account/sign_in
  /_calls/account/change_password /_calls/reset/send_link /_calls/reset/set_password /_calls/live
  /_calls/session /_calls/sign_out
  """

const only_for_leads = """
  /_calls/participants/erase /_calls/people/* /_calls/protocols/* /_calls/studies/*
  except /_calls/people/list /_calls/people/invite /_calls/people/invite_again
  /_calls/people/withdraw /_calls/people/set_disabled /_calls/protocols/combined /_calls/studies/get
  /_calls/studies/list /_calls/studies/time_zones
  """

const staff_routes: List<Text> = [
  "/_calls/attendance/*", "/_calls/calendars/*", "/_calls/desk/*", "/_calls/participants/*",
  "/_calls/people/*", "/_calls/protocols/*", "/_calls/records/*", "/_calls/roster/*",
  "/_calls/spreadsheet/*", "/_calls/studies/*", "/_calls/study_history/*",
]

// This is called for each of two participants, on one server.
fn set_up_users(name: Str) -> Customer {
  (participant, signed_out, lead) = (joined(name), joined("old-{name}"), signed_in("admin"))
  expect signed_out.post("/_calls/sign_out", "").status() == 204
  ((assistant, _), (leaver, leaver_id)) =
    (invited("clerk-{name}", :assistant), invited("left-{name}", :assistant))

  id = came_on(lead, opened_study(lead, "Study of {name}"), name, [1], "{name}@example.com")
  participant.send(Server.mine.book(id, 1, march(4)))
  draft = lead.send(Server.studies.create("Draft of {name}", march(1), march(31), "UTC"))
  lead.send(Server.protocols.move_session(draft, seen_protocol(lead, draft), 0, 1))

  Customer {
    people: [copy participant],
    staff: [copy lead, copy assistant],  // They may see every participant's data.
    staff_only: staff_routes,
    refused: [
      (signed_out, "/_calls/account/me /_calls/mine/*"),
      (participant, only_for_staff),
      (assistant, only_for_leads),
    ],
    leavers: [(leaver, lead.new_call(Server.people.set_disabled(leaver_id, true)))],
  }
}
