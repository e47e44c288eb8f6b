// These tests break each rule in `State.rules` on purpose. The mutations never do, so nothing else
// would notice if a rule were weakened or removed.
import ../share/protocol { Gap }
import ./enrollment { Contact, Entry, Visit }
import ./helpers { march }

fn a_study() -> Study {
  Study {
    details: Details { title: "Word pairs" },
    calendar: Calendar { first_day: march(1), last_day: march(31), zone: "UTC" },
    is_open: true,
  }
}

fn an_enrollment() -> Enrollment {
  Enrollment {
    study_id: "study",
    contact: Contact { code: "P1", name: "Ann" },
    visits: [Visit { day: march(5), by: "bo" }],
    history: [entry_by("bo")],
  }
}

fn cys_enrollment() -> Enrollment {
  Enrollment { study_id: "study", contact: Contact { code: "P3", name: "Cy" } }
}

fn entry_by(user_id: Str) -> Entry { Entry { at: Moment.epoch(), by: user_id, event: :enrolled } }

// Returns whether Ann, as an assistant, may leave her enrollment with these days and this history.
fn may_save(days: [Int], signers: [Str] = ["bo", "ann"]) -> Bool {
  visits = days.map(day => Visit { day: march(day), by: "bo" })
  changed = Enrollment { ..an_enrollment(), visits, history: signers.map(id => entry_by(id)) }
  is_allowed(:assistant, db => db.put_enrollment("anns", changed))
}

// Returns whether the rules let Ann make this edit in that role. The State has a draft, and an open
// study that she and Cy are enrolled in.
fn is_allowed(role: Role, make_edit: fn(edit State)) -> Bool {
  var before = State {}
  before.studies.insert("study", a_study())
  before.studies.insert("draft", Study { ..a_study(), is_open: false })
  before.enrollments.insert("anns", Private("ann", an_enrollment()))
  before.enrollments.insert("cys", Private("cy", cys_enrollment()))
  var after = copy before, tx = saved_state.fake_tx("ann", march(10).start_of_day(), role.rank())
  make_edit(edit after)
  saved_state.run_rules(before, after, edit tx)
  tx.broken_rule is none
}

test "only staff can set someone else's name" {
  expect is_allowed(:participant, db => db.names.put("ann", "Ann"))
  expect not is_allowed(:participant, db => db.names.put("bo", "Bo"))
  expect is_allowed(:assistant, db => db.names.put("bo", "Bo"))
}

test "only a lead researcher can create or change a study" {
  role = each(Role.participant, Role.assistant, Role.lead)
  renamed = Study { ..a_study(), details: Details { title: "Faces" } }
  expect is_allowed(role, db => db.studies.put(each("study", "new"), renamed)) == (role is :lead)
  expect is_allowed(role, db => db.studies.remove("draft")) == (role is :lead)
}

test "an open study's sessions aren't added or removed" {
  longer = Study { ..a_study(), protocol: Protocol { sessions: ["A", "B", "C"] } }
  expect not is_allowed(:lead, db => db.studies.put("study", longer))
  expect not is_allowed(:lead, db => db.studies.remove("study"))
}

test "no gap contradicts the others" {
  is_within_reach = each(true, false)
  gaps: List<Gap> = [
    Gap { from: 0, to: 1, least: 2, most: 4 },
    Gap { from: 0, to: 2, least: 0, most: if is_within_reach { 2 } else { 1 } },
  ]

  changed = Study { ..a_study(), protocol: Protocol { sessions: ["A", "B", "C"], gaps } }
  expect is_allowed(:lead, db => db.studies.put("new", changed)) == is_within_reach
}

test "a study that has participants stays open" {
  expect not is_allowed(:lead, db => db.studies.put("study", Study { ..a_study(), is_open: false }))
}

test "only staff can enroll someone" {
  role = each(Role.participant, Role.assistant)
  another = Enrollment { ..an_enrollment(), contact: Contact { code: "P2", name: "Bo" } }
  expect is_allowed(role, db => db.enrollments.put("bos", Private("bo", another)))
    == (role is :assistant)
}

test "a recorded day is never overwritten" {
  expect may_save([5, 8]) and may_save([])
  expect not may_save([6]) and not may_save([4, 8])
}

test "the history keeps who recorded or undid each visit" {
  expect not may_save(each([5, 8], []), signers: each(["bo"], ["bo", "bo"], ["ann", "ann"]))
  expect not may_save([5], signers: [])
}

test "a new visit isn't in the future, or before the previous one" {
  expect may_save([5, 5]) and may_save([5, 10])
  expect not may_save([5, 4]) and not may_save([5, 11])
}

test "an enrollment is in an open study, and only has its sessions" {
  another = Enrollment { ..an_enrollment(), contact: Contact { code: "P2", name: "Bo" } }
  too_many = List.filled(3, Visit { day: march(5), by: "bo" })
  misfit = each(
    Enrollment { ..another, study_id: each("draft", "gone") },
    Enrollment { ..another, visits: too_many },
  )
  expect not is_allowed(:lead, db => db.enrollments.put("bos", Private("bo", misfit)))
}

test "all that a participant can change is their own booking" {
  booked = Enrollment { ..an_enrollment(), booked: march(12) }
  expect is_allowed(:participant, db => db.put_enrollment("anns", booked))
  expect not is_allowed(:participant, db => db.enrollments.put("anns", Private("bo", booked)))
  expect not is_allowed(:participant, db => db.enrollments.remove("anns"))
  renamed = Enrollment { ..booked, contact: Contact { code: "P1", name: "Annie" } }
  expect not is_allowed(:participant, db => db.put_enrollment("anns", renamed))
  expect not is_allowed(:participant, db => db.put_enrollment("cys", Enrollment {
    ..cys_enrollment(),
    booked: march(12),
  }))
}

test "only a lead researcher can erase a participant" {
  role = each(Role.assistant, Role.lead)
  expect is_allowed(role, db => db.enrollments.remove("cys")) == (role is :lead)
}
