// These tests break each rule in `State.rules` on purpose. The mutations never do, so nothing else
// would notice if a rule were weakened or removed.
import ../share/protocol { Gap }
import ./enrollment { Contact }
import ./helpers { march }

fn a_study() -> Study {
  Study {
    details: Details { title: "Word pairs" },
    calendar: Calendar { first_day: march(1), last_day: march(31), zone: "UTC" },
    is_open: true,
  }
}

fn an_enrollment() -> Enrollment {
  Enrollment { study_id: "study", contact: Contact { code: "P1", name: "Ann" } }
}

// Returns whether the rules let Ann make this edit in that role. The State has a draft, and an open
// study that she's enrolled in.
fn is_allowed(role: Role, make_edit: fn(edit State)) -> Bool {
  var before = State {}
  before.studies.insert("study", a_study())
  before.studies.insert("draft", Study { ..a_study(), is_open: false })
  before.enrollments.insert("anns", Private("ann", an_enrollment()))
  var after = copy before, tx = saved_state.fake_tx("ann", march(10).start_of_day(), role.rank())
  make_edit(edit after)
  saved_state.run_rules(before, after, edit tx)
  tx.broken_rule is none
}

test "only staff can set someone else's name" {
  expect is_allowed(:participant, db => db.names.put("ann", "Ann"))
  expect not is_allowed(:participant, db => db.names.put("bo", "Bo"))
  expect is_allowed(:assistant, db => db.names.put("bo", "Bo"))
}

test "only a lead researcher can create or change a study" {
  role = each(Role.participant, Role.assistant, Role.lead)
  renamed = Study { ..a_study(), details: Details { title: "Faces" } }
  expect is_allowed(role, db => db.studies.put(each("study", "new"), renamed)) == (role is :lead)
  expect is_allowed(role, db => db.studies.remove("draft")) == (role is :lead)
}

test "an open study's sessions aren't added or removed" {
  longer = Study { ..a_study(), protocol: Protocol { sessions: ["A", "B", "C"] } }
  expect not is_allowed(:lead, db => db.studies.put("study", longer))
  expect not is_allowed(:lead, db => db.studies.remove("study"))
}

test "no gap contradicts the others" {
  is_within_reach = each(true, false)
  gaps: List<Gap> = [
    Gap { from: 0, to: 1, least: 2, most: 4 },
    Gap { from: 0, to: 2, least: 0, most: if is_within_reach { 2 } else { 1 } },
  ]

  changed = Study { ..a_study(), protocol: Protocol { sessions: ["A", "B", "C"], gaps } }
  expect is_allowed(:lead, db => db.studies.put("new", changed)) == is_within_reach
}

test "a study that has participants stays open" {
  expect not is_allowed(:lead, db => db.studies.put("study", Study { ..a_study(), is_open: false }))
}

test "only staff can enroll someone" {
  role = each(Role.participant, Role.assistant)
  another = Enrollment { ..an_enrollment(), contact: Contact { code: "P2", name: "Bo" } }
  expect is_allowed(role, db => db.enrollments.put("bos", Private("bo", another)))
    == (role is :assistant)
}
