// Proves that participants see only their own dates, and which days are full for them. Nothing
// calls this code.
//
// Each proof takes two States that look alike to a user, and shows that a call is answered in the
// same way by both. They cover each export that takes a `User` and reads the State, so add one for
// any new export of that kind. access.tests fails until such an export is listed there too.
import calls { Edit }
import time { Date }
import server/backend { Now, User }
import ../share/protocol { Position }
import ./access
import ./access { OwnEnrollment }
import ./account
import ./enrollment { Enrollment }
import ./holds
import ./lab_time
import ./mine
import ./outlook { Outlook }
import ./state { State, Study, UserName, no_account }

// The user has the same name and the same dates in both, in studies that are the same. Anything
// else may differ: other people's enrollments, other studies, and what staff have noted on their
// own.
spec fn look_alike(a: State, b: State, user: User) -> Bool {
  user.id != no_account and a.names.row(user.id) == b.names.row(user.id) and every id: Text {
    match (owned(a, user, id), owned(b, user, id)) {
      (none, none) => true
      (some(in_a), some(in_b)) => has_same_dates(in_a, in_b)
        and identical(a.studies.row(in_a.study_id), b.studies.row(in_b.study_id))
      else => false
    }
  }
}

// The same days are full for the user in both, however many take those or any others, and whoever.
spec fn have_same_full_days(a: State, b: State, user: User, now: Moment) -> Bool {
  every id: Text {
    if owned(a, user, id) is some(in_a)
        and owned(b, user, id) is some(in_b)
        and a.studies.row(in_a.study_id) is some(study) {
      every day: Date {
        access.is_full(a, study, id, in_a, now, day) == access.is_full(b, study, id, in_b, now, day)
      }
    }
  }
}

// `read_own` claims that it opens a row just for its owner.
spec fn owned(db: State, user: User, id: Str) -> Enrollment? {
  access.read_own(user, try db.enrollments.row(id))
}

// This leaves out the history with its notes, who recorded each visit, and the contact details.
spec fn has_same_dates(a: Enrollment, b: Enrollment) -> Bool {
  a.study_id == b.study_id
    and a.visits.size == b.visits.size
    and (every i in 0..a.visits.size { a.visits[i].day == b.visits[i].day })
    and a.booked == b.booked
    and a.lapsed == b.lapsed
    and identical(a.held, b.held)
    and a.is_withdrawn == b.is_withdrawn
}

type Outcome<T, E> = replied(T) | refused(E)

fn outcome<T, E>(call: fn() -> T fails E) -> Outcome<T, E> {
  :replied(call() catch refusal { return :refused(refusal) })
}

pub fn outlooks_show_nothing_else(a: State, b: State, user: User, now: Now) -> ProofOnly<Bool>
    fails nothing {
  proved require look_alike(a, b, user) and have_same_full_days(a, b, user, now)
  claim result

  // Both find the same enrollments, in the same order.
  in_a = access.own_enrollments(a, user) catch _ { return proof_only(false) }
  in_b = access.own_enrollments(b, user) catch _ { return proof_only(false) }
  (keys_a, keys_b) = (in_a.map(own => access.sort_key(own)), in_b.map(own => access.sort_key(own)))
  prove every key in keys_a { keys_b.has(key) }
  prove every key in keys_b { keys_a.has(key) }
  proof same_members_sorted(keys_a, keys_b, (x, y) => x < y)

  // Each of those is shown in the same way.
  shown_a =
    in_a.map(own => Outlook(own.study, own.id, own.enrollment, now, mine.full_days(a, own, now)))
  shown_b =
    in_b.map(own => Outlook(own.study, own.id, own.enrollment, now, mine.full_days(b, own, now)))
  prove every i in 0..in_a.size {
    identical(mine.full_days(a, in_a[i], now), mine.full_days(b, in_b[i], now))
  } by {
    full_days_agree(a, b, user, now, in_a[i], in_b[i])
  }

  prove every i in 0..in_a.size { identical(shown_a[i], shown_b[i]) } by {
    outlook_has_only_dates(
      in_a[i].study,
      in_a[i].id,
      in_a[i].enrollment,
      in_b[i].enrollment,
      now,
      mine.full_days(a, in_a[i], now),
      shown_a[i],
      shown_b[i],
    )
  }

  first = outcome(() => mine.outlooks(user, a, now))
  second = outcome(() => mine.outlooks(user, b, now))
  proof_only(identical(first, second))
}

proof fn full_days_agree(
  a: State,
  b: State,
  user: User,
  now: Moment,
  in_a: OwnEnrollment,
  in_b: OwnEnrollment,
) {
  require look_alike(a, b, user) and have_same_full_days(a, b, user, now)
  require access.is_own(a, user, in_a) and access.is_own(b, user, in_b) and in_a.id == in_b.id
  require mine.full_days(a, in_a, now) returns _ and mine.full_days(b, in_b, now) returns _
  claim identical(mine.full_days(a, in_a, now), mine.full_days(b, in_b, now))

  prove identical(owned(a, user, in_a.id), some(in_a.enrollment))
  prove identical(owned(b, user, in_a.id), some(in_b.enrollment))
  prove identical(in_a.study, in_b.study)
  prove every day: Date {
    mine.full_days(a, in_a, now).has(day) == mine.full_days(b, in_b, now).has(day)
  }

  same_members_sorted(mine.full_days(a, in_a, now), mine.full_days(b, in_b, now), (x, y) => x < y)
}

proof fn outlook_has_only_dates(
  study: Study,
  id: Str,
  a: Enrollment,
  b: Enrollment,
  now: Moment,
  full: [Date],
  first: Outlook,
  second: Outlook,
) {
  require has_same_dates(a, b)
  require Outlook(study, id, a, now, full) returns _
    and identical(Outlook(study, id, a, now, full), first)
  require Outlook(study, id, b, now, full) returns _
    and identical(Outlook(study, id, b, now, full), second)
  claim identical(first, second)

  prove identical(a.attended(), b.attended())
  prove first.problem == second.problem
  prove first.status == second.status
  prove first.booked == second.booked
  prove every i in 0..first.sessions.size {
    identical(first.sessions[i].offered, second.sessions[i].offered)
  } by {
    prove every day: Date {
      first.sessions[i].offered.has(day) == second.sessions[i].offered.has(day)
    }

    same_members_sorted(first.sessions[i].offered, second.sessions[i].offered, (x, y) => x < y)
  }

  prove every i in 0..first.sessions.size { identical(first.sessions[i], second.sessions[i]) }
}

// They still look alike afterwards, so a run of calls can tell the two apart only by a day that
// comes to be full for them in one and not the other.
pub fn booking_shows_nothing_else(
  a: State,
  b: State,
  user: User,
  now: Now,
  id: Text,
  session: Position,
  day: Date?,
) -> ProofOnly<Bool> fails nothing {
  proved require look_alike(a, b, user) and have_same_full_days(a, b, user, now)
  claim result

  first = outcome(() => after_booking(copy a, user, now, id, session, day))
  second = outcome(() => after_booking(copy b, user, now, id, session, day))
  prove if owned(a, user, id) is some(in_a) and owned(b, user, id) is some(in_b) {
    identical(in_a.attended(), in_b.attended())
  }

  proof if access.own_enrollment(a, user, id) returns in_a
      and access.own_enrollment(b, user, id) returns in_b {
    full_days_agree(a, b, user, now, in_a, in_b)
    holds_have_only_dates(
      in_a.study,
      Enrollment { ..in_a.enrollment, booked: day, lapsed: none },
      Enrollment { ..in_b.enrollment, booked: day, lapsed: none },
      lab_time.today(in_a.study.calendar, now),
      mine.full_days(a, in_a, now),
    )
  }

  prove (first is :replied(_)) == (second is :replied(_))
  prove if first is :refused(x) and second is :refused(y) { identical(x, y) }
  (:replied(new_a), :replied(new_b)) =
    (first, second) else return proof_only(identical(first, second))
  prove every other: Text {
    other == id
      or (identical(owned(new_a, user, other), owned(a, user, other))
        and identical(owned(new_b, user, other), owned(b, user, other)))
  }

  spec held = owned(new_a, user, id)?.held else []
  prove owned(a, user, id) is some(was)
    and identical(
      owned(new_a, user, id),
      some(Enrollment { ..was, booked: day, lapsed: none, held }),
    )
  prove owned(b, user, id) is some(was)
    and identical(
      owned(new_b, user, id),
      some(Enrollment { ..was, booked: day, lapsed: none, held }),
    )
  prove identical(new_a.studies, a.studies) and identical(new_b.studies, b.studies)
  proof_only(look_alike(new_a, new_b, user))
}

proof fn holds_have_only_dates(
  study: Study,
  a: Enrollment,
  b: Enrollment,
  today: Date,
  full: [Date],
) {
  require has_same_dates(a, b)
  claim if a.visits.size <= study.protocol.sessions.size {
    if holds.afresh(study, a, today, full) returns first
        and holds.afresh(study, b, today, full) returns second {
      identical(first, second)
    }
  }

  prove identical(a.attended(), b.attended())
}

fn after_booking(
  take db: State,
  user: User,
  now: Now,
  id: Text,
  session: Position,
  day: Date?,
) -> State {
  claim if succeeds {
    access.own_enrollment(old db, user, id) returns own
      and identical(
        owned(result, user, id),
        some(Enrollment {
          ..own.enrollment,
          booked: day,
          lapsed: none,
          held: holds.afresh(
            own.study,
            Enrollment { ..own.enrollment, booked: day, lapsed: none },
            lab_time.today(own.study.calendar, now),
            mine.full_days(old db, own, now),
          ),
        }),
      )
  }

  mine.book(user, edit db, now, id, session, day)
  db
}

pub fn account_shows_nothing_else(
  edit a: State,
  edit b: State,
  user: User,
  change: Edit<UserName>,
) -> ProofOnly<Bool> fails nothing {
  proved require look_alike(a, b, user)
  claim result

  first =
    (outcome(() => account.me(user, a)), outcome(() => account.set_name(user, edit a, change)))
  second =
    (outcome(() => account.me(user, b)), outcome(() => account.set_name(user, edit b, change)))
  proof_only(identical(first, second) and look_alike(a, b, user))
}
