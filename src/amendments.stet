// A change to a study's gaps, calendar or limit applies to everyone who's already enrolled. So one
// that would hurt any of them is refused with a warning, until the lead researcher accepts that.
import calls
import time { DayNumber }
import server/backend { Staff, Tx }
import ../share/warnings { needs_accepting }
import ./access
import ./enrollment { Enrollment }
import ./lab_time
import ./rule_changes
import ./rule_changes { Amendment }
import ./serving
import ./situations
import ./standing
import ./state { State, Study }

// Saves a change to a study's rules, with a line in its history if it's open.
pub fn save(edit db: State, staff: Staff, tx: Tx, id: Str, amended: Study) {
  study = access.study(db, staff, id)
  changes = rule_changes.between(study, amended)
  if study.is_open and not changes.is_empty() {
    line = Amendment { at: tx.now, by: tx.user_id, changes }
    db.amendments.insert((id, db.amendments.count_under(id)), line)
  }

  save_people(edit db, staff, id, study, amended, tx.now)
  db.studies.put(id, amended)
}

fn save_people(edit db: State, staff: Staff, id: Str, study: Study, amended: Study, now: Moment) {
  claim keeps_records(old db, db, staff)

  enrolled = access.enrollments_in(db, staff, id)
  for at, (key, served) in serving.after_change(study, amended, enrolled, now) {
    invariant keeps_records(old db, db, staff)

    if served != enrolled[at].1 { db.put_enrollment(key, served) }
  }
}

spec fn keeps_records(before: State, after: State, staff: Staff) -> Bool {
  every key: Text {
    match (before.enrollments.row(key), after.enrollments.row(key)) {
      (none, none) => true
      (some(was), some(now)) => now.owner == was.owner
        and serving.keeps_record(access.read_as_staff(staff, was), access.read_as_staff(staff, now))
      else => false
    }
  }
}

// `accepted` is the warning that they were shown. If someone else is affected by now, it no longer
// matches, and they're warned again.
pub fn check_is_accepted(
  db: State,
  staff: Staff,
  id: Str,
  amended: Study,
  now: Moment,
  accepted: Str,
) {
  // A change that hurts nobody goes through, and any other needs a warning to have been accepted.
  claim if db.studies.has(id) and hurts_nobody(db, staff, id, amended, now) { succeeds }
  claim if succeeds and accepted.is_empty() { hurts_nobody(db, staff, id, amended, now) }

  warning = warning_for(db, staff, id, amended, now)
  if not warning.is_empty() and warning != accepted {
    fail calls.invalid(warning).with_code(needs_accepting)
  }
}

pub spec fn hurts_nobody(db: State, staff: Staff, id: Str, amended: Study, now: Moment) -> Bool {
  study = db.studies.row(id) else return true
  every key: Text {
    if access.row_in(db, staff, id, key) is some(enrollment) {
      not is_stranded(study, amended, enrollment, now)
        and not is_unbooked(study, amended, enrollment, now)
    }
  }
}

fn warning_for(db: State, staff: Staff, id: Str, amended: Study, now: Moment) -> Text {
  claim succeeds == db.studies.has(id)
  claim if succeeds {
    result.is_empty() == hurts_nobody(db, staff, id, amended, now)
  }

  enrolled = access.enrollments_in(db, staff, id)
  study = access.study(db, staff, id)
  Hurt { stranded, unbooked } = hurt_by(study, amended, enrolled, now)
  prove every (_, it) in enrolled {
    not is_stranded(study, amended, it, now) or stranded.has(label(it))
  }

  prove every (_, it) in enrolled {
    not is_unbooked(study, amended, it, now) or unbooked.has(label(it))
  }

  prove if stranded.is_empty() and unbooked.is_empty() { hurts_nobody(db, staff, id, amended, now) }
  prove if stranded.first() is some(code) {
    stranded.has(code) and not hurts_nobody(db, staff, id, amended, now)
  }

  prove if unbooked.first() is some(code) {
    unbooked.has(code) and not hurts_nobody(db, staff, id, amended, now)
  }

  var sentences = List<Text>()
  if not stranded.is_empty() {
    sentences.push("This would put {stranded.join(", ")} outside the rules.")
  }

  if not unbooked.is_empty() {
    sentences.push("{unbooked.join(", ")} would have to book another day.")
  }

  sentences.join(" ")
}

// What a warning calls someone.
fn label(enrollment: Enrollment) -> Text {
  code = enrollment.contact.code
  if enrollment.is_withdrawn { "{code} (withdrawn)" } else { code }
}

// Participants' labels.
data Hurt { stranded: List<Text> = [], unbooked: List<Text> = [] }

fn hurt_by(study: Study, amended: Study, enrolled: [(Text, Enrollment)], now: Moment) -> Hurt {
  claim every code: Text {
    result.stranded.has(code)
      == any (_, it) in enrolled { label(it) == code and is_stranded(study, amended, it, now) }
  }

  claim every code: Text {
    result.unbooked.has(code)
      == any (_, it) in enrolled { label(it) == code and is_unbooked(study, amended, it, now) }
  }

  (today, new_today) = (lab_time.today(study.calendar, now), lab_time.today(amended.calendar, now))
  var hurt = Hurt {}
  for at, (_, enrollment) in enrolled {
    invariant every code: Text {
      hurt.stranded.has(code) == any (_, it) in enrolled[..at] {
        label(it) == code and is_stranded(study, amended, it, now)
      }
    }

    invariant every code: Text {
      hurt.unbooked.has(code) == any (_, it) in enrolled[..at] {
        label(it) == code and is_unbooked(study, amended, it, now)
      }
    }

    attended = enrollment.attended()
    if not situations.can_finish(study, attended, today) { continue }
    if not situations.can_finish(amended, attended, new_today) {
      hurt.stranded.push(label(enrollment))
    } else if standing.booking_that_holds(study, enrollment, today, []) is not none
        and standing.booking_that_holds(amended, enrollment, new_today, []) is none {
      hurt.unbooked.push(label(enrollment))
    }
  }

  hurt
}

// They had finished within the rules, or still could, and the change ends that.
spec fn is_stranded(study: Study, amended: Study, enrollment: Enrollment, now: Moment) -> Bool {
  is_within_rules(study, enrollment, now) and not is_within_rules(amended, enrollment, now)
}

// They can still finish, but no longer by coming on the day that they've booked.
spec fn is_unbooked(study: Study, amended: Study, enrollment: Enrollment, now: Moment) -> Bool {
  is_within_rules(amended, enrollment, now)
    and has_booking(study, enrollment, now)
    and not has_booking(amended, enrollment, now)
}

// This doesn't ask whether they're withdrawn, since they may be reinstated.
spec fn is_within_rules(study: Study, enrollment: Enrollment, now: Moment) -> Bool {
  enrollment.visits.size <= study.protocol.sessions.size and any days: List<DayNumber> {
    situations.is_way_to_finish(
      study,
      enrollment.attended(),
      lab_time.today(study.calendar, now),
      days,
      [],
    )
  }
}

spec fn has_booking(study: Study, enrollment: Enrollment, now: Moment) -> Bool {
  enrollment.booked is some(day)
    and standing.may_come_next(study, enrollment, lab_time.today(study.calendar, now), day, [])
}
