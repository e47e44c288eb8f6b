// Who may see and do what. Queries and mutations get their rows from these functions, and don't
// test the caller themselves.
import calls
import time { Date }
import server/backend { Staff, User }
import server/private_rows { Private }
import ./enrollment { Enrollment }
import ./lab_time
import ./places { Places }
import ./roles { Role }
import ./rule_changes { Amendment }
import ./state { State, Study, no_account }

pub fn check_is_lead(staff: Staff) {
  if staff.role < Role.lead.rank() { fail calls.forbidden("Only a lead researcher can do that.") }
}

// ## Studies
// All of the staff may see every study.

// Returns each study with its id, newest first.
pub fn studies(db: State, _: Staff) -> List<(Text, Study)> { db.studies.all().reversed().to_list() }

pub fn study(db: State, _: Staff, id: Str) -> Study {
  db.studies.get(id) else fail calls.not_found("There's no such study. It may have been deleted.")
}

pub fn study_to_change(db: State, staff: Staff, id: Str) -> Study {
  check_is_lead(staff)
  study(db, staff, id)
}

pub fn amendments_to(db: State, staff: Staff, id: Str) -> List<Amendment> {
  _ = study(db, staff, id)
  db.amendments.all().under(id).values()
}

// ## Enrollments, for staff
// They may see all of them.

// Returns each enrollment with its id, oldest first.
pub fn enrollments_in(db: State, staff: Staff, study_id: Str) -> List<(Text, Enrollment)> {
  claim every (id, found) in result { identical(row_in(db, staff, study_id, id), some(found)) }
  claim every id: Text {
    if row_in(db, staff, study_id, id) is not none { result.any(((other, _)) => other == id) }
  }

  db.enrollments
    .all_with_key(it => it.study, study_id)
    .to_list()
    .map(((id, stored)) => (id, read_as_staff(staff, stored)))
}

// The enrollment that has this id, if it's in that study.
pub spec fn row_in(db: State, staff: Staff, study_id: Str, id: Str) -> Enrollment? {
  found = read_as_staff(staff, try db.enrollments.row(id))
  if found.study_id == study_id { found } else { none }
}

pub fn enrollment(db: State, staff: Staff, id: Str) -> Enrollment {
  stored = db.enrollments.get(id) else fail calls.not_found("There's no such participant.")
  read_as_staff(staff, stored)
}

// Only the server can make a Staff, and only for a caller who is one.
pub fn read_as_staff(_: Staff, stored: Private<Enrollment>) -> Enrollment {
  stored.read(private_rows.read_as(stored.owner)) else panic("its owner can read a row")
}

// ## Enrollments, for participants
// Each may see their own, and the studies that those are in.

pub data OwnEnrollment { id: Text, enrollment: Enrollment, study: Study }

// Whether `own` is one of the user's saved enrollments, together with its study.
pub spec fn is_own(db: State, user: User, own: OwnEnrollment) -> Bool {
  db.enrollments.row(own.id) is some(stored)
    and stored.owner == user.id
    and identical(read_own(user, stored), some(own.enrollment))
    and identical(db.studies.row(own.enrollment.study_id), some(own.study))
}

// What an owner's enrollments are listed by, which depends on nobody else's.
pub fn sort_key(own: OwnEnrollment) -> (Text, Text) { (own.enrollment.study_id, own.id) }

pub fn own_enrollments(db: State, user: User) -> List<OwnEnrollment> {
  claim succeeds
  claim if succeeds {
    every own in result { is_own(db, user, own) }
  }

  claim if succeeds and user.id != no_account {
    every id: Text {
      if db.enrollments.row(id)?.owner == user.id { result.any(own => own.id == id) }
    }
  }

  claim if succeeds {
    every i in 1..result.size { sort_key(result[i - 1]) < sort_key(result[i]) }
  }

  // The index has each once, and in this order. The map and the sort let a proof know that.
  ids = db.enrollments.all_by(it => it.account).under(user.id).to_map().keys()
  ids.map(id => own_enrollment(db, user, id)).sorted_by(own => sort_key(own))
}

// Someone else's enrollment gets the same refusal as one that doesn't exist.
pub fn own_enrollment(db: State, user: User, id: Str) -> OwnEnrollment {
  claim succeeds == (db.enrollments.row(id)?.owner == user.id)
  claim if succeeds { result.id == id and is_own(db, user, result) }

  stored = db.enrollments.get(id) else fail calls.not_found()
  enrollment = read_own(user, stored) else fail calls.not_found()
  study = db.studies.get(enrollment.study_id) else panic("a study with participants stays")
  OwnEnrollment { id, enrollment, study }
}

pub fn read_own(user: User, stored: Private<Enrollment>) -> Enrollment? {
  claim (result is not none) == (stored.owner == user.id)

  stored.read(private_rows.read_as(user.id))
}

// ## Places
// Anyone may know which days are full for them.

// `enrollment` is the one that has this id, as it's saved or is about to be.
pub fn full_days(
  db: State,
  study: Study,
  id: Str,
  enrollment: Enrollment,
  now: Moment,
) -> List<Date> {
  claim every day: Date {
    result.has(day) == is_full(db, study, id, enrollment, now, day)
  }

  claim every i in 1..result.size { result[i - 1] < result[i] }

  if study.limit is none { return [] }
  today = lab_time.today(study.calendar, now)
  Places(study, others(db, enrollment.study_id, id), today).full_for(enrollment)
}

pub spec fn is_full(
  db: State,
  study: Study,
  id: Str,
  enrollment: Enrollment,
  now: Moment,
  day: Date,
) -> Bool {
  today = lab_time.today(study.calendar, now)
  places.is_full(study, others(db, enrollment.study_id, id), enrollment, today, day)
}

// These are private, so that only the full days come out of them.
fn everyone_in(db: State, study_id: Str) -> List<(Text, Enrollment)> {
  claim every (key, found) in result {
    found.study_id == study_id
      and db.enrollments.row(key) is some(stored)
      and identical(read_to_count(stored), found)
  }

  claim every key: Text {
    if db.enrollments.row(key) is some(stored) and read_to_count(stored).study_id == study_id {
      result.any(((other, _)) => other == key)
    }
  }

  claim every j in 0..result.size {
    every i in 0..j { result[i].0 != result[j].0 }
  }

  db.enrollments
    .all_with_key(it => it.study, study_id)
    .to_list()
    .map(((key, stored)) => (key, read_to_count(stored)))
}

fn others(db: State, study_id: Str, id: Str) -> List<(Text, Enrollment)> {
  everyone_in(db, study_id).filter(((key, _)) => key != id)
}

fn read_to_count(stored: Private<Enrollment>) -> Enrollment {
  stored.read(private_rows.read_as(stored.owner)) else panic("its owner can read a row")
}
