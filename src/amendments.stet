// A change to a study's gaps, calendar or limit applies to everyone who's already enrolled. So one
// that would hurt any of them is refused with a warning, until the lead researcher accepts that.
import calls
import time { Date, DayNumber }
import server/backend { Staff, Tx }
import ../share/status { Status }
import ../share/warnings { needs_accepting }
import ./access
import ./enrollment { Enrollment }
import ./lab_time
import ./places { Places }
import ./rule_changes
import ./rule_changes { Amendment }
import ./serving
import ./situations
import ./standing
import ./state { State, Study }

// Saves a change to a study's rules, with a line in its history if it's open.
pub fn save(edit db: State, staff: Staff, tx: Tx, id: Str, amended: Study) {
  study = access.study(db, staff, id)
  changes = rule_changes.between(study, amended)
  if study.is_open and not changes.is_empty() {
    line = Amendment { at: tx.now, by: tx.user_id, changes }
    db.amendments.insert((id, db.amendments.count_under(id)), line)
  }

  save_people(edit db, staff, id, study, amended, tx.now)
  db.studies.put(id, amended)
}

fn save_people(edit db: State, staff: Staff, id: Str, study: Study, amended: Study, now: Moment) {
  claim keeps_records(old db, db, staff)

  enrolled = access.enrollments_in(db, staff, id)
  for at, (key, served) in serving.after_change(study, amended, enrolled, now) {
    invariant keeps_records(old db, db, staff)

    if served != enrolled[at].1 { db.put_enrollment(key, served) }
  }
}

spec fn keeps_records(before: State, after: State, staff: Staff) -> Bool {
  every key: Text {
    match (before.enrollments.row(key), after.enrollments.row(key)) {
      (none, none) => true
      (some(was), some(now)) => now.owner == was.owner
        and serving.keeps_record(access.read_as_staff(staff, was), access.read_as_staff(staff, now))
      else => false
    }
  }
}

// `accepted` is the warning that they were shown. If someone else is affected by now, it no longer
// matches, and they're warned again.
pub fn check_is_accepted(
  db: State,
  staff: Staff,
  id: Str,
  amended: Study,
  now: Moment,
  accepted: Str,
) {
  // A change that hurts nobody goes through, and any other needs a warning to have been accepted.
  claim if db.studies.has(id) and hurts_nobody(db, staff, id, amended, now) { succeeds }
  claim if succeeds and accepted.is_empty() { hurts_nobody(db, staff, id, amended, now) }

  warning = warning_for(db, staff, id, amended, now)
  if not warning.is_empty() and warning != accepted {
    fail calls.invalid(warning).with_code(needs_accepting)
  }
}

pub spec fn hurts_nobody(db: State, staff: Staff, id: Str, amended: Study, now: Moment) -> Bool {
  study = db.studies.row(id) else return true
  every fate in fates(study, amended, access.enrollments_in(db, staff, id), now) {
    harm(study, amended, fate, now) is none
  }
}

fn warning_for(db: State, staff: Staff, id: Str, amended: Study, now: Moment) -> Text {
  claim succeeds == db.studies.has(id)
  claim if succeeds {
    result.is_empty() == hurts_nobody(db, staff, id, amended, now)
  }

  study = access.study(db, staff, id)
  hurt =
    hurt_by(study, amended, fates(study, amended, access.enrollments_in(db, staff, id), now), now)
  var sentences = List<Text>()
  if named(hurt, :stranded) is some(names) {
    sentences.push("This would put {names} outside the rules.")
  }

  if named(hurt, :left_waiting) is some(names) {
    sentences.push("{names} would be left waiting for a place.")
  }

  if named(hurt, :unbooked) is some(names) {
    sentences.push("{names} would have to book another day.")
  }

  sentences.join(" ")
}

fn named(hurt: [(Text, Harm)], harm: Harm) -> Text? {
  claim (result is none) == every (_, it) in hurt { it != harm }

  labels = hurt.filter(((_, it)) => it == harm).map(((name, _)) => copy name)
  if labels.is_empty() { none } else { labels.join(", ") }
}

// What a warning calls someone.
fn label(enrollment: Enrollment) -> Text {
  code = enrollment.contact.code
  if enrollment.is_withdrawn { "{code} (withdrawn)" } else { code }
}

// Someone's record, with the days that are full for them.
data Seat { enrollment: Enrollment, full: List<Date> }

data Fate { before: Seat, after: Seat }

fn fates(study: Study, amended: Study, enrolled: [(Text, Enrollment)], now: Moment) -> List<Fate> {
  claim result.size == enrolled.size
    and every i in 0..result.size { identical(result[i].before.enrollment, enrolled[i].1) }

  served = serving.after_change(study, amended, enrolled, now)
  before = Places(study, enrolled, lab_time.today(study.calendar, now))
  after = Places(amended, served, lab_time.today(amended.calendar, now))
  List.filled_by(enrolled.size, i => Fate {
    before: Seat { enrollment: enrolled[i].1, full: before.full_for(enrolled[i].1) },
    after: Seat { enrollment: served[i].1, full: after.full_for(served[i].1) },
  })
}

type Harm = stranded | left_waiting | unbooked

// Returns the label of each person who would be hurt, and how.
fn hurt_by(study: Study, amended: Study, all: [Fate], now: Moment) -> List<(Text, Harm)> {
  claim every name: Text, how: Harm {
    result.has((name, how)) == any fate in all {
      label(fate.before.enrollment) == name and harm(study, amended, fate, now) == how
    }
  }

  (today, new_today) = (lab_time.today(study.calendar, now), lab_time.today(amended.calendar, now))
  all.filter_map(fate => {
    (label(fate.before.enrollment), try harm_on(study, amended, fate, today, new_today))
  })
}

fn harm_on(study: Study, amended: Study, fate: Fate, today: Date, new_today: Date) -> Harm? {
  Fate { before, after } = fate
  attended = before.enrollment.attended()
  if not situations.can_finish(study, attended, today) { return none }
  if not situations.can_finish(amended, attended, new_today) { return :stranded }
  if not after.full.is_empty()
      and standing.status(amended, after.enrollment, new_today, after.full) is :waiting
      and standing.status(study, before.enrollment, today, before.full) is :on_track {
    return :left_waiting
  }

  if standing.booking_that_holds(study, before.enrollment, today, before.full) is not none
      and standing.booking_that_holds(amended, after.enrollment, new_today, after.full) is none {
    return :unbooked
  }

  none
}

// Only the worst is given.
spec fn harm(study: Study, amended: Study, fate: Fate, now: Moment) -> Harm? {
  Fate { before, after } = fate
  if is_within_rules(study, before.enrollment, now)
      and not is_within_rules(amended, before.enrollment, now) {
    :stranded
  } else if status(study, before, now) is :on_track and status(amended, after, now) is :waiting {
    :left_waiting
  } else if has_booking(study, before, now) and not has_booking(amended, after, now) {
    :unbooked
  } else {
    none
  }
}

spec fn status(study: Study, seat: Seat, now: Moment) -> Status {
  standing.status(study, seat.enrollment, lab_time.today(study.calendar, now), seat.full)
}

// This doesn't ask whether they're withdrawn, since they may be reinstated.
spec fn is_within_rules(study: Study, enrollment: Enrollment, now: Moment) -> Bool {
  enrollment.visits.size <= study.protocol.sessions.size and any days: List<DayNumber> {
    situations.is_way_to_finish(
      study,
      enrollment.attended(),
      lab_time.today(study.calendar, now),
      days,
      [],
    )
  }
}

spec fn has_booking(study: Study, seat: Seat, now: Moment) -> Bool {
  seat.enrollment.booked is some(day)
    and standing.may_come_next(
      study,
      seat.enrollment,
      lab_time.today(study.calendar, now),
      day,
      seat.full,
    )
}
