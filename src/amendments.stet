// Saves each change to a study's gaps, calendar, limit or sessions' names, with its line in the
// history and what it does to people's bookings and held days.
//
// Such a change applies to everyone who's already enrolled. So this file also works out whom it
// would hurt, and refuses it with a warning until the lead researcher accepts that.
import calls
import time { Date, DayNumber }
import server/backend { Staff, Tx }
import server/private_rows { Private }
import ../share/warnings { needs_accepting }
import ./access
import ./enrollment { Enrollment }
import ./lab_time
import ./places { Places, is_full, takers }
import ./rule_changes
import ./rule_changes { Amendment }
import ./serving
import ./situations
import ./standing
import ./state { State, Study }

// ## Saving

// Saves a change to a study's rules, with a line in its history if it's open.
pub fn save(edit db: State, staff: Staff, tx: Tx, id: Str, amended: Study) {
  study = access.study(db, staff, id)
  changes = rule_changes.between(study, amended)
  if study.is_open and not changes.is_empty() {
    line = Amendment { at: tx.now, by: tx.user_id, changes }
    db.amendments.insert((id, db.amendments.count_under(id)), line)
  }

  save_people(edit db, staff, id, study, amended, tx.now)
  db.studies.put(id, amended)
}

fn save_people(edit db: State, staff: Staff, id: Str, study: Study, amended: Study, now: Moment) {
  claim keeps_rows(old db, db, staff)

  enrolled = access.enrollments_in(db, staff, id)
  for at, (key, served) in serving.after_change(study, amended, enrolled, now) {
    invariant keeps_rows(old db, db, staff)

    prove identical(access.row_in(old db, staff, id, key), some(enrolled[at].1))
    prove (old db).enrollments.row(key) is some(was)
      and keeps_row(staff, was, Private(was.owner, served))
    if served != enrolled[at].1 { db.put_enrollment(key, served) }
  }
}

spec fn keeps_rows(before: State, after: State, staff: Staff) -> Bool {
  every key: Text {
    identical(after.enrollments.row(key), before.enrollments.row(key))
      or (before.enrollments.row(key) is some(was)
        and after.enrollments.row(key) is some(now)
        and now.owner == was.owner
        and keeps_row(staff, was, now))
  }
}

spec fn keeps_row(staff: Staff, was: Private<Enrollment>, now: Private<Enrollment>) -> Bool {
  opaque

  serving.keeps_record(access.read_as_staff(staff, was), access.read_as_staff(staff, now))
}

// ## Warnings

// `accepted` is the warning that they were shown. If someone else is affected by now, it no longer
// matches, and they're warned again.
pub fn check_is_accepted(
  db: State,
  staff: Staff,
  id: Str,
  amended: Study,
  now: Moment,
  accepted: Str,
) {
  // A change that hurts nobody goes through, and any other needs a warning to have been accepted.
  claim if db.studies.has(id) and hurts_nobody(db, staff, id, amended, now) { succeeds }
  claim if succeeds and accepted.is_empty() { hurts_nobody(db, staff, id, amended, now) }

  warning = warning_for(db, staff, id, amended, now)
  if not warning.is_empty() and warning != accepted {
    fail calls.invalid(warning).with_code(needs_accepting)
  }
}

pub spec fn hurts_nobody(db: State, staff: Staff, id: Str, amended: Study, now: Moment) -> Bool {
  study = db.studies.row(id) else return true
  every fate in fates(study, amended, access.enrollments_in(db, staff, id), now) {
    harm(study, amended, fate) is none
  }
}

fn warning_for(db: State, staff: Staff, id: Str, amended: Study, now: Moment) -> Text {
  claim succeeds == db.studies.has(id)
  claim if succeeds {
    result.is_empty() == hurts_nobody(db, staff, id, amended, now)
  }

  study = access.study(db, staff, id)
  all = fates(study, amended, access.enrollments_in(db, staff, id), now)
  hurt = hurt_by(study, amended, all)
  var sentences = List<Text>()
  if named(hurt, :stranded) is some(names) {
    sentences.push("This would put {names} outside the rules.")
  }

  if named(hurt, :left_waiting) is some(names) {
    sentences.push("{names} would be left waiting for a place.")
  }

  if named(hurt, :unbooked) is some(names) {
    sentences.push("{names} would have to book another day.")
  }

  sentences.join(" ")
}

fn named(hurt: [(Text, Harm)], harm: Harm) -> Text? {
  claim (result is none) == every (_, it) in hurt { it != harm }

  labels = hurt.filter(((_, it)) => it == harm).map(((name, _)) => copy name)
  if labels.is_empty() { none } else { labels.join(", ") }
}

// What a warning calls someone.
fn label(enrollment: Enrollment) -> Text {
  code = enrollment.contact.code
  if enrollment.is_withdrawn { "{code} (withdrawn)" } else { code }
}

// How things stand for someone. `full` has the days that are full for them.
data Seat { today: Date, full: List<Date>, booked: Date? }

spec fn Seat.describes(
  self,
  study: Study,
  people: [(Text, Enrollment)],
  at: Size,
  now: Moment,
) -> Bool {
  @today == lab_time.today(study.calendar, now)
    and @booked == people[at].1.booked
    and every day: Date {
      @full.has(day) == is_full(study, people, people[at].1, @today, day)
    }
}

data Fate { enrollment: Enrollment, before: Seat, after: Seat }

fn fates(study: Study, amended: Study, enrolled: [(Text, Enrollment)], now: Moment) -> List<Fate> {
  claim result.size == enrolled.size
  claim if serving.after_change(study, amended, enrolled, now) returns changed {
    every i, fate in result {
      identical(fate.enrollment, enrolled[i].1)
        and fate.before.describes(study, enrolled, i, now)
        and fate.after.describes(amended, changed, i, now)
    }
  }

  claim if serving.is_no_stricter(study, amended) {
    every fate in result { harm(study, amended, fate) is none }
  }

  (today, new_today) = (lab_time.today(study.calendar, now), lab_time.today(amended.calendar, now))
  served = serving.after_change(study, amended, enrolled, now)
  (before, after) = (Places(study, enrolled, today), Places(amended, served, new_today))
  all = List.filled_by(enrolled.size, i => Fate {
    enrollment: enrolled[i].1,
    before: Seat { today, full: before.full_for(enrolled[i].1), booked: enrolled[i].1.booked },
    after: Seat { today: new_today, full: after.full_for(served[i].1), booked: served[i].1.booked },
  })

  prove if serving.is_no_stricter(study, amended) and study.limit is not none {
    every day: Date { takers(served, today, day) == takers(enrolled, today, day) }
  }

  prove if serving.is_no_stricter(study, amended) {
    every i in 0..all.size {
      every day: Date { all[i].after.full.has(day) == all[i].before.full.has(day) }
    }
  }

  prove every i in 0..all.size {
    if serving.is_no_stricter(study, amended) { harm(study, amended, all[i]) is none }
  } by {
    loosening_is_harmless(study, amended, all[i])
  }

  all
}

proof fn loosening_is_harmless(study: Study, amended: Study, fate: Fate) {
  require serving.is_no_stricter(study, amended) and fate.after.today == fate.before.today
  require every day: Date { fate.after.full.has(day) == fate.before.full.has(day) }
  require not has_booking(study, fate.enrollment, fate.before)
    or fate.after.booked == fate.before.booked
  claim harm(study, amended, fate) is none
}

type Harm = stranded | left_waiting | unbooked

// Returns the label of each person who would be hurt, and how.
fn hurt_by(study: Study, amended: Study, all: [Fate]) -> List<(Text, Harm)> {
  claim every (name, how) in result {
    any fate in all {
      label(fate.enrollment) == name and harm(study, amended, fate) == how
    }
  }

  claim every fate in all {
    if harm(study, amended, fate) is some(how) { result.has((label(fate.enrollment), how)) }
  }

  all.filter_map(fate => (label(fate.enrollment), try harm_to(study, amended, fate)))
}

fn harm_to(study: Study, amended: Study, fate: Fate) -> Harm? {
  claim result == harm(study, amended, fate)

  Fate { enrollment, before, after } = fate
  attended = enrollment.attended()
  if not situations.can_finish(study, attended, before.today) { return none }
  if not situations.can_finish(amended, attended, after.today) { return :stranded }
  if not after.full.is_empty()
      and standing.status(study, enrollment, before.today, before.full) is :on_track
      and not situations.can_finish(amended, attended, after.today, after.full) {
    return :left_waiting
  }

  day = try before.booked
  if after.booked == day
      and standing.is_on_offer(amended, enrollment, after.today, day, after.full) {
    return none
  }

  if standing.is_on_offer(study, enrollment, before.today, day, before.full) {
    :unbooked
  } else {
    none
  }
}

// Only the worst is given. Someone who is withdrawn can be stranded, since they may be reinstated.
spec fn harm(study: Study, amended: Study, fate: Fate) -> Harm? {
  opaque

  Fate { enrollment, before, after } = fate
  if has_way(study, enrollment, before.today, [])
      and not has_way(amended, enrollment, after.today, []) {
    :stranded
  } else if not enrollment.is_withdrawn
      and 0 < enrollment.visits.size < study.protocol.sessions.size
      and has_way(study, enrollment, before.today, before.full)
      and not has_way(amended, enrollment, after.today, after.full) {
    :left_waiting
  } else if has_booking(study, enrollment, before)
      and not (after.booked == before.booked and has_booking(amended, enrollment, after)) {
    :unbooked
  } else {
    none
  }
}

spec fn has_way(study: Study, enrollment: Enrollment, today: Date, full: [Date]) -> Bool {
  enrollment.visits.size <= study.protocol.sessions.size and any days: List<DayNumber> {
    situations.is_way_to_finish(study, enrollment.attended(), today, days, full)
  }
}

spec fn has_booking(study: Study, enrollment: Enrollment, seat: Seat) -> Bool {
  seat.booked is some(day) and standing.may_come_next(study, enrollment, seat.today, day, seat.full)
}
