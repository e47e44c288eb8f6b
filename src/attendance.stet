// How staff record the day that someone came, and take back a mistake.
import calls { Seen }
import time { Date }
import unicode
import server/backend { Now, Staff, Tx }
import ../share/protocol { Position }
import ./access
import ./account
import ./enrollment { Enrollment, Entry, Note, Visit }
import ./holds
import ./lab_time
import ./situations
import ./standing
import ./state { State, Study }

// What's recorded for the session. If someone else got there first, it isn't new, and `by` is them.
pub data CheckedIn { is_new: Bool, day: Date, by: Text }

// This names the session, and doesn't just take the next one. Otherwise a second assistant who
// checks in the same visit would record another.
export mutation check_in(
  staff: Staff,
  edit db: State,
  edit tx: Tx,
  id: Text,
  session: Position,
  day: Date,
  note: Note,
) -> CheckedIn {
  var enrollment = access.enrollment(db, staff, id)
  study = access.study(db, staff, enrollment.study_id)
  entry = Entry { at: tx.now, by: tx.user_id, event: :checked_in(session, day), note }
  today = lab_time.today(study.calendar, tx.now)
  is_new = record_once(edit enrollment, study, session, day, today, entry)
  visit = copy enrollment.visits[session]
  if is_new { holds.save_afresh(edit db, study, id, enrollment, tx.now) }
  CheckedIn { is_new, day: visit.day, by: account.name_of(db, visit.by) }
}

// Returns whether the visit is new. If so, `entry` goes in their history.
fn record_once(
  edit enrollment: Enrollment,
  study: Study,
  session: Position,
  day: Date,
  today: Date,
  entry: Entry,
) -> Bool {
  // A session that's already recorded is left as it is, and nothing is recorded in its place.
  claim if session < old enrollment.visits.size {
    succeeds and not result and identical(enrollment, old enrollment)
  }

  // Otherwise it's this session that's recorded, on this day.
  claim if succeeds and session >= old enrollment.visits.size {
    result and enrollment.visits.size == session + 1 and enrollment.visits[session].day == day
  }

  // Nobody who comes today, on a day that they're offered, is turned away.
  claim if day == today
      and session == old enrollment.visits.size
      and standing.may_come_next(study, old enrollment, today, day, []) {
    succeeds
  }

  if session < enrollment.visits.size { return false }
  check_can_attend(study, enrollment, session, day, today)
  was_offered = situations.is_offered(study, enrollment.attended(), day)
  if not was_offered and unicode.trim(entry.note).is_empty() {
    fail calls.invalid(
      "That day is outside their window. Say why, to record it anyway.",
      field: "note",
    )
  }

  enrollment.visits.push(Visit { day, by: entry.by, was_offered })
  enrollment.drop_booking()
  enrollment.history.push(entry)
  true
}

fn check_can_attend(
  study: Study,
  enrollment: Enrollment,
  session: Position,
  day: Date,
  today: Date,
) {
  claim succeeds
    == (not enrollment.is_withdrawn
      and session == enrollment.visits.size
      and session < study.protocol.sessions.size
      and (enrollment.visits.last()?.day else day) <= day <= today)

  (names, next) = (study.protocol.sessions, enrollment.visits.size)
  if enrollment.is_withdrawn { fail calls.invalid("They've withdrawn from this study.") }
  if session >= names.size { fail calls.invalid("There's no such session.") }
  if session != next {
    fail calls.invalid("They have to be checked in for {names[next]} first.")
  }

  if day > today {
    fail calls.invalid("That day hasn't come yet.", field: "day")
  }

  if enrollment.visits.last() is some(previous) and day < previous.day {
    fail calls.invalid("That's before they came for {names[next - 1]}.", field: "day")
  }
}

// What it would mean to record a visit. A `harmless` day wasn't offered, as when the lab opened
// specially, but leaves a way to finish.
pub type Preview = offered | harmless | breaks_rules | already_recorded | impossible

export query preview(
  staff: Staff,
  db: State,
  now: Now,
  id: Text,
  session: Position,
  day: Date,
) -> Preview {
  enrollment = access.enrollment(db, staff, id)
  if session < enrollment.visits.size { return :already_recorded }
  study = access.study(db, staff, enrollment.study_id)
  today = lab_time.today(study.calendar, now)
  check_can_attend(study, enrollment, session, day, today) catch _ { return :impossible }
  if situations.is_offered(study, enrollment.attended(), day) { return :offered }
  if situations.can_finish(study, enrollment.attended() + [day], today) {
    :harmless
  } else {
    :breaks_rules
  }
}

// Takes back their latest check-in. It names the session and the day, so that two people who undo
// the same mistake don't remove two visits.
export mutation undo(
  staff: Staff,
  edit db: State,
  edit tx: Tx,
  id: Text,
  seen: Seen<Int>,
  session: Position,
  day: Date,
) {
  var enrollment = access.enrollment(db, staff, id)
  if enrollment.visits.get(session)?.day != day {
    fail calls.invalid("That check-in has already been undone.")
  }

  if session + 1 < enrollment.visits.size {
    fail calls.invalid("They've been checked in for a later session. Undo that one first.")
  }

  seen.check_unchanged(enrollment.revision())
  _ = enrollment.visits.pop()
  enrollment.drop_booking()
  enrollment.history.push(Entry { at: tx.now, by: tx.user_id, event: :undid(session, day) })
  holds.save_afresh(edit db, access.study(db, staff, enrollment.study_id), id, enrollment, tx.now)
}
