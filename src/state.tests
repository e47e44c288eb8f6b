// These tests break each rule in `State.rules` on purpose. The mutations never do, so nothing else
// would notice if a rule were weakened or removed. Each names the rule that it expects to be
// broken, or else one rule could hide the loss of another.
import ../share/protocol { Gap }
import ./enrollment { Contact, Entry, Event, Visit }
import ./helpers { march }
import ./rule_changes { RuleChange }

const closed_day = 7

fn a_study() -> Study {
  Study {
    details: Details { title: "Word pairs" },
    calendar: Calendar {
      first_day: march(1),
      last_day: march(31),
      zone: "UTC",
      closed: [march(closed_day)],
    },
    is_open: true,
  }
}

fn an_enrollment() -> Enrollment {
  Enrollment {
    study_id: "study",
    contact: Contact { code: "P1", name: "Ann" },
    visits: [Visit { day: march(5), by: "bo" }],
    history: [entry_by("bo")],
  }
}

fn cys_enrollment() -> Enrollment {
  Enrollment { study_id: "study", contact: Contact { code: "P3", name: "Cy" } }
}

fn a_newcomer() -> Enrollment {
  Enrollment { study_id: "study", contact: Contact { code: "P2", name: "Bo" } }
}

fn entry_by(user_id: Str) -> Entry { Entry { at: Moment.epoch(), by: user_id, event: :enrolled } }

// Returns the enrollment as it is once Ann has checked it in for its next session.
fn with_visit(take enrollment: Enrollment, day: Int) -> Enrollment {
  event: Event = :checked_in(enrollment.visits.size, march(day))
  enrollment.visits.push(Visit { day: march(day), by: "ann" })
  with_line(enrollment, event)
}

fn with_line(take enrollment: Enrollment, event: Event) -> Enrollment {
  enrollment.history.push(Entry { ..entry_by("ann"), event })
  enrollment
}

// Returns Ann's enrollment as it is once she has undone its visit.
fn with_visit_undone() -> Enrollment {
  undoing = Entry { ..entry_by("ann"), event: :undid(0, march(5)) }
  Enrollment { ..an_enrollment(), visits: [], history: [entry_by("bo"), undoing] }
}

fn line_for(change: RuleChange) -> Amendment {
  Amendment { at: march(10).start_of_day(), by: "ann", changes: [change] }
}

// Returns the rule that Ann would break by making this edit in that role, on March 10. The State
// has a draft, an open study that she and Cy are enrolled in, and another open one.
fn rule_broken(
  role: Role,
  make_edit: fn(edit State),
  anns: Enrollment = an_enrollment(),
  study: Study = a_study(),
  cys: Enrollment = cys_enrollment(),
) -> Text? {
  var before = State {}
  before.studies.insert("study", study)
  before.studies.insert("other", a_study())
  before.studies.insert("draft", Study { ..a_study(), is_open: false })
  before.amendments.insert(("other", 0), line_for(:closed([march(closed_day)])))
  before.enrollments.insert("anns", Private("ann", anns))
  before.enrollments.insert("cys", Private("cy", cys))
  var after = copy before, tx = saved_state.fake_tx("ann", march(10).start_of_day(), role.rank())
  make_edit(edit after)
  saved_state.run_rules(before, after, edit tx)
  tx.broken_rule.map(error => Text(error.text()))
}

// The same, for an assistant who edits Ann's enrollment.
fn broken_by_saving(changed: Enrollment, was: Enrollment = an_enrollment()) -> Text? {
  rule_broken(:assistant, db => db.put_enrollment("anns", changed), anns: was)
}

fn broken_by_adding(role: Role, added: Enrollment) -> Text? {
  rule_broken(role, db => db.enrollments.put("bos", Private(no_account, added)))
}

test "only staff can set someone else's name" {
  expect rule_broken(:participant, db => db.names.put("ann", "Ann")) is none
  expect rule_broken(:participant, db => db.names.put("bo", "Bo"))
    == "only staff can set someone else's name"
  expect rule_broken(:assistant, db => db.names.put("bo", "Bo")) is none
}

test "only a lead researcher can create or change a study" {
  role = each(Role.participant, Role.assistant, Role.lead)
  rule: Text? = if role is :lead {
    none
  } else {
    "only a lead researcher can create or change a study"
  }

  renamed = Study { ..a_study(), details: Details { title: "Faces" } }
  expect rule_broken(role, db => db.studies.put(each("study", "new"), renamed)) == rule
  expect rule_broken(role, db => db.studies.remove("draft")) == rule
}

test "an open study's sessions aren't added or removed" {
  rule = "an open study keeps its sessions"
  longer = Study { ..a_study(), protocol: Protocol { sessions: ["A", "B", "C"] } }
  expect rule_broken(:lead, db => db.studies.put("study", longer)) == rule
  expect rule_broken(:lead, db => db.studies.remove(each("study", "other"))) == rule
}

test "no gap contradicts the others" {
  is_within_reach = each(true, false)
  gaps: List<Gap> = [
    Gap { from: 0, to: 1, least: 2, most: 4 },
    Gap { from: 0, to: 2, least: 0, most: if is_within_reach { 2 } else { 1 } },
  ]

  changed = Study { ..a_study(), protocol: Protocol { sessions: ["A", "B", "C"], gaps } }
  rule: Text? = if is_within_reach { none } else { "no gap contradicts the others" }
  expect rule_broken(:lead, db => db.studies.put("new", changed)) == rule
}

test "a study that has participants stays open" {
  draft = Study { ..a_study(), is_open: false }
  expect rule_broken(:lead, db => db.studies.put("study", draft))
    == "a study that has participants stays open"
  expect rule_broken(:lead, db => db.studies.put("other", draft)) is none
}

fn amend(edit db: State, amended: Study, line: Amendment?) {
  db.studies.put("study", amended)
  if line is some(added) { db.amendments.put(("study", 0), added) }
}

test "a change to an open study's rules is in its history, with who made it and when" {
  var shorter = a_study()
  shorter.calendar.last_day = march(30)
  right = line_for(:last_day(march(31), march(30)))
  wrong: Amendment? = each(
    none,
    some(Amendment { ..right, by: "bo" }),
    some(Amendment { ..right, at: Moment.epoch() }),
    some(line_for(:last_day(march(29), march(30)))),
  )

  expect rule_broken(:lead, db => amend(edit db, shorter, right)) is none
  expect rule_broken(:lead, db => amend(edit db, shorter, wrong))
    == "a change to an open study's rules is in its history"
}

test "no line of a study's history is altered" {
  rule = "no line of a study's history is altered"
  forged = line_for(:closed([march(8)]))
  expect rule_broken(:lead, db => db.amendments.put(("other", 0), forged)) == rule
  expect rule_broken(:lead, db => db.amendments.remove(("other", 0))) == rule
}

test "a deleted study leaves nothing behind" {
  is_line = each(true, false)
  rule = rule_broken(:lead, db => {
    if is_line {
      db.amendments.put(("draft", 0), line_for(:zone("UTC", "Asia/Tokyo")))
    } else {
      db.erased_codes.put(code_key("draft", "P9"), "P9")
    }

    db.studies.remove("draft")
  })

  expect rule == "a deleted study leaves nothing behind"
}

test "only staff can enroll someone" {
  expect broken_by_adding(:participant, a_newcomer())
    == "a participant can only change their own booking"
  expect broken_by_adding(:assistant, a_newcomer()) is none
}

test "an enrollment begins with no visits or booking" {
  early = each(
    with_visit(a_newcomer(), 5),
    Enrollment { ..a_newcomer(), booked: march(12) },
    Enrollment { ..a_newcomer(), is_withdrawn: true, set_aside: march(12) },
  )
  expect broken_by_adding(:lead, early) == "an enrollment begins with no visits or booking"
}

test "a recorded day isn't overwritten by saving its enrollment under another id" {
  forged = Enrollment { ..an_enrollment(), visits: [Visit { day: march(6), by: "bo" }] }
  rule = rule_broken(:lead, db => {
    db.enrollments.remove("anns")
    db.enrollments.insert("forged", Private(no_account, forged))
  })

  expect rule == "an enrollment begins with no visits or booking"
}

test "an enrollment never moves to another study" {
  expect broken_by_saving(Enrollment { ..an_enrollment(), study_id: "other" })
    == "an enrollment never moves to another study"
}

test "a recorded day is never overwritten" {
  checked_in = with_visit(an_enrollment(), 8)
  expect broken_by_saving(checked_in) is none and broken_by_saving(with_visit_undone()) is none
  visits = each([6], [4, 8]).map(day => Visit { day: march(day), by: "bo" })
  expect broken_by_saving(Enrollment { ..checked_in, visits })
    == "a recorded day is never overwritten"
}

test "only the latest visit can be undone" {
  was = with_visit(an_enrollment(), 8)
  visits = each(List<Visit>(), [was.visits[1]])
  expect broken_by_saving(Enrollment { ..was, visits }, was: was)
    == "a recorded day is never overwritten"
}

test "the history keeps who recorded or undid each visit" {
  rule = "the history keeps who recorded or undid each visit"
  changed = each(with_visit(an_enrollment(), 8), with_visit_undone())
  line = changed.history[1]
  history: List<Entry> =
    each([entry_by("bo")], [entry_by("bo"), Entry { ..line, by: "bo" }], [entry_by("ann"), line])

  expect broken_by_saving(Enrollment { ..changed, history }) == rule
  expect broken_by_saving(Enrollment { ..an_enrollment(), history: [] }) == rule
}

test "a new visit isn't in the future, or before the previous one" {
  expect broken_by_saving(with_visit(an_enrollment(), each(5, 10))) is none
  expect broken_by_saving(with_visit(an_enrollment(), each(4, 11)))
    == "a new visit isn't in the future, or before the last"
}

test "the history says which visit was recorded or undone" {
  rule = "the history says which visit was recorded or undone"
  var changed = each(with_visit(an_enrollment(), 8), with_visit_undone())
  changed.history[1].event = each(
    Event.edited,
    Event.checked_in(0, march(8)),
    Event.checked_in(1, march(9)),
    Event.undid(0, march(8)),
    Event.undid(1, march(5)),
  )

  expect broken_by_saving(changed) == rule
  var in_anothers_name = with_visit(an_enrollment(), 8)
  in_anothers_name.visits[1].by = "bo"
  expect broken_by_saving(in_anothers_name) == rule
}

test "someone who is withdrawn isn't checked in, but a mistake of theirs can be undone" {
  was = Enrollment { ..an_enrollment(), is_withdrawn: true }
  expect broken_by_saving(with_visit(was, 8), was: was)
    == "someone who is withdrawn isn't checked in"
  expect broken_by_saving(Enrollment { ..with_visit_undone(), is_withdrawn: true }, was: was)
    is none
}

test "a visit outside its window is marked, and has a reason" {
  (day, was_offered, note) = (each(8, closed_day), each(true, false), each("", " ", "Flu"))
  var changed = with_visit(an_enrollment(), day)
  changed.visits[1].was_offered = was_offered
  changed.history[1].note = note
  is_allowed = if day == closed_day { not was_offered and note == "Flu" } else { was_offered }
  rule: Text? = if is_allowed {
    none
  } else {
    "a visit outside its window is marked, and has a reason"
  }

  expect broken_by_saving(changed) == rule
}

test "someone who is withdrawn has no booking" {
  left = with_line(Enrollment { ..an_enrollment(), is_withdrawn: true }, :withdrew)
  was = each(left, Enrollment { ..an_enrollment(), booked: march(12) })
  expect broken_by_saving(Enrollment { ..left, booked: march(12) }, was: was)
    == "someone who is withdrawn has no booking"
}

test "only a day that's on offer is booked" {
  rule = "only a day that's on offer is booked"
  expect broken_by_saving(Enrollment { ..an_enrollment(), booked: march(each(10, 31)) }) is none
  expect broken_by_saving(Enrollment { ..an_enrollment(), booked: march(9) }) == rule
}

test "a booking that has lapsed doesn't stop other changes" {
  was = Enrollment { ..an_enrollment(), booked: march(9) }
  renamed = Enrollment { ..was, contact: Contact { code: "P1", name: "Annie" } }
  expect broken_by_saving(with_line(renamed, :edited), was: was) is none
}

test "a check-in, an undo or a withdrawal drops a booking" {
  was = Enrollment { ..an_enrollment(), booked: march(12) }
  withdrawn = with_line(Enrollment { ..was, is_withdrawn: true }, :withdrew)
  changed = each(with_visit(was, 8), with_visit_undone(), withdrawn)
  expect broken_by_saving(Enrollment { ..changed, booked: none }, was: was) is none
  kept = each(
    Enrollment { ..changed, booked: march(12) },
    Enrollment { ..changed, booked: none, lapsed: march(12) },
  )
  expect broken_by_saving(kept, was: was)
    == if kept.is_withdrawn and kept.booked is not none {
      "someone who is withdrawn has no booking"
    } else {
      "a check-in, an undo or a withdrawal drops a booking"
    }
}

// Ann's enrollment, once a withdrawal has dropped her booking for the 12th.
fn with_booking_set_aside() -> Enrollment {
  with_line(Enrollment { ..an_enrollment(), is_withdrawn: true, set_aside: march(12) }, :withdrew)
}

test "only the booking that a withdrawal dropped is set aside" {
  (booked, left) = (Enrollment { ..an_enrollment(), booked: march(12) }, with_booking_set_aside())
  expect broken_by_saving(left, was: booked) is none
  expect broken_by_saving(with_line(left, :withdrew), was: left) is none
  (was, changed) = each(
    (an_enrollment(), left),
    (booked, Enrollment { ..left, set_aside: march(13) }),
    (booked, Enrollment { ..left, is_withdrawn: false }),
    (left, with_line(Enrollment { ..left, set_aside: march(13) }, :withdrew)),
    (left, with_line(Enrollment { ..left, is_withdrawn: false }, :reinstated)),
    (left, with_line(Enrollment { ..left, visits: [] }, :undid(0, march(5)))),
  )

  expect broken_by_saving(changed, was: was)
    == "only the booking that a withdrawal dropped is set aside"
}

test "reinstating someone only books the day that was set aside, and for the same session" {
  rule = "reinstating someone only books the day that was set aside"
  left = with_booking_set_aside()
  back = with_line(Enrollment { ..left, is_withdrawn: false, set_aside: none }, :reinstated)
  booked = Enrollment { ..back, booked: march(12) }
  expect broken_by_saving(back, was: left) is none and broken_by_saving(booked, was: left) is none
  expect broken_by_saving(booked, was: Enrollment {
    ..left,
    set_aside: each(none, some(march(13))),
  }) == rule

  expect broken_by_saving(Enrollment { ..back, lapsed: march(12) }, was: left) == rule
  undone =
    with_line(Enrollment { ..booked, visits: [], history: left.history }, :undid(0, march(5)))
  expect broken_by_saving(undone, was: left)
    == "a check-in, an undo or a withdrawal drops a booking"
}

test "no change of rules gives anyone a booking" {
  var closed = a_study()
  closed.calendar.closed.push(march(12))
  day = each(12, 13)
  anns = Enrollment { ..an_enrollment(), booked: march(day) }
  rule: Text? = if day == 12 { "no change of rules gives anyone a booking" } else { none }
  line = line_for(:reopened([march(12)]))
  expect rule_broken(:lead, db => amend(edit db, a_study(), line), anns, closed) == rule
}

fn a_limited_study() -> Study { Study { ..a_study(), limit: 1 } }

fn holding(take enrollment: Enrollment, days: [Int], booked: Int? = none) -> Enrollment {
  Enrollment {
    ..enrollment,
    held: days.map(day => march(day)),
    booked: booked.map(day => march(day)),
  }
}

fn broken_with_limit(make_edit: fn(edit State), anns: Enrollment = an_enrollment()) -> Text? {
  rule_broken(:lead, make_edit, anns, a_limited_study())
}

test "held days are a way to finish" {
  rule = "held days are a way to finish"
  right = each(holding(an_enrollment(), [12]), holding(an_enrollment(), [12], booked: 12))
  expect broken_with_limit(db => db.put_enrollment("anns", right)) is none
  expect broken_by_saving(right) == rule
  (id, wrong) = each(
    ("anns", holding(an_enrollment(), [12, 13])),
    ("anns", holding(an_enrollment(), [12], booked: 13)),
    ("anns", holding(an_enrollment(), [], booked: 13)),
    (
      "anns",
      holding(Enrollment { ..with_line(an_enrollment(), :withdrew), is_withdrawn: true }, [12]),
    ),
    ("cys", holding(cys_enrollment(), [12, 13])),
    ("cys", holding(cys_enrollment(), [13, 12], booked: 13)),
  )

  expect broken_with_limit(db => db.put_enrollment(id, wrong)) == rule
}

test "no change of rules leaves held days that aren't a way to finish" {
  var closed = a_limited_study()
  closed.calendar.closed.push(march(12))
  (amended, change) =
    each((closed, RuleChange.closed([march(12)])), (a_study(), RuleChange.limit(1, none)))
  expect broken_with_limit(
    db => amend(edit db, amended, line_for(change)),
    holding(an_enrollment(), [12]),
  ) == "held days are a way to finish"
}

test "nobody gets a place on a day that's full for them, by itself or with a change of rules" {
  (day, is_amended) = (each(13, 14), each(false, true))
  rule: Text? = if day == 13 { "nobody gets a place on a day that's full for them" } else { none }
  var shorter = a_limited_study()
  shorter.calendar.last_day = march(30)
  broken = rule_broken(
    :lead,
    db => {
      if is_amended {
        amend(edit db, shorter, line_for(:last_day(march(31), march(30))))
      }

      db.put_enrollment("anns", holding(an_enrollment(), [day]))
    },
    study: a_limited_study(),
    cys: holding(cys_enrollment(), [12, 13], booked: 12),
  )

  expect broken == rule
}

test "a full day isn't booked, and a visit on one is marked and has a reason" {
  anns = holding(an_enrollment(), [10])
  booked = holding(cys_enrollment(), [10, 12], booked: 10)
  expect broken_with_limit(db => db.put_enrollment("cys", booked), anns)
    == "only a day that's on offer is booked"
  var came = with_visit(cys_enrollment(), 10)
  expect broken_with_limit(db => db.put_enrollment("cys", came), anns)
    == "a visit outside its window is marked, and has a reason"
  came.visits[0].was_offered = false
  came.history[0].note = "Came a long way"
  expect broken_with_limit(db => db.put_enrollment("cys", came), anns) is none
}

test "any change to a record but a booking or a hold is a new revision" {
  changed = each(
    Enrollment { ..an_enrollment(), is_withdrawn: true },
    Enrollment { ..an_enrollment(), contact: Contact { code: "P1", name: "Annie" } },
  )

  expect broken_by_saving(changed)
    == "any change to a record but a booking or a hold is a new revision"
  expect broken_by_saving(with_line(changed, :edited)) is none
}

// No account has an address here. The scenes that enroll people show that the right one is allowed.
test "an enrollment belongs to the account that has its address" {
  rule = "an enrollment belongs to the account that has its address"
  expect rule_broken(:lead, db => db.enrollments.put("cys", Private("bo", cys_enrollment())))
    == rule
  expect rule_broken(:lead, db => db.enrollments.put("bos", Private("bo", a_newcomer()))) == rule
  moved = Contact { code: "P1", name: "Ann", email: "ann@elsewhere.example" }
  expect broken_by_saving(Enrollment { ..an_enrollment(), contact: moved }) == rule
}

test "an enrollment is in an open study, and only has its sessions" {
  rule = "an enrollment is in an open study, and only has its sessions"
  expect broken_by_adding(:lead, Enrollment { ..a_newcomer(), study_id: each("draft", "gone") })
    == rule
  finished = with_visit(an_enrollment(), 8)
  expect broken_by_saving(with_visit(finished, 9), was: finished) == rule
}

test "all that a participant can change is their own booking" {
  rule = "a participant can only change their own booking"
  booked = Enrollment { ..an_enrollment(), booked: march(12) }
  expect rule_broken(:participant, db => db.put_enrollment("anns", booked)) is none
  expect rule_broken(:participant, db => db.enrollments.put("anns", Private("bo", booked))) == rule
  expect rule_broken(:participant, db => db.enrollments.remove("anns")) == rule
  renamed = Enrollment { ..booked, contact: Contact { code: "P1", name: "Annie" } }
  expect rule_broken(:participant, db => db.put_enrollment("anns", renamed)) == rule
  for_cy = Enrollment { ..cys_enrollment(), booked: march(12) }
  expect rule_broken(:participant, db => db.put_enrollment("cys", for_cy)) == rule
}

test "only a lead researcher can erase a participant" {
  expect rule_broken(:assistant, db => db.enrollments.remove("cys"))
    == "only a lead researcher can erase someone"
  expect rule_broken(:lead, db => db.enrollments.remove("cys")) is none
}
