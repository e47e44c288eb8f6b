// How staff record the day that someone came, and take back a mistake. verdicts.stet judges the
// day.
import calls { Seen }
import time { Date }
import unicode
import server/backend { Now, Staff, Tx }
import ../share/protocol { Position }
import ./access
import ./account
import ./enrollment { Enrollment, Entry, Note, Visit }
import ./holds
import ./lab_time
import ./standing
import ./state { State, Study }
import ./verdicts
import ./verdicts { Preview, Verdict }

// What's recorded for the session. If someone else got there first, it isn't new, and `by` is them.
pub data CheckedIn { is_new: Bool, day: Date, by: Text }

// This names the session, and doesn't just take the next one. Otherwise a second assistant who
// checks in the same visit would record another. Unless they chose `day`, it's only what their form
// took today to be.
export mutation check_in(
  staff: Staff,
  edit db: State,
  edit tx: Tx,
  id: Text,
  session: Position,
  day: Date,
  note: Note,
  is_day_chosen: Bool = false,
) -> CheckedIn {
  // It displaces nobody.
  claim db.enrollments.differs_only_at(old db.enrollments, id)
    and identical(db.studies, old db.studies)

  var enrollment = access.enrollment(db, staff, id)
  study = access.study(db, staff, enrollment.study_id)
  entry = Entry { at: tx.now, by: tx.user_id, event: :checked_in(session, day), note }
  today = lab_time.today(study.calendar, tx.now)
  if not is_day_chosen and day != today and session >= enrollment.visits.size {
    // This names no field, since a field's message goes when its date moves on.
    fail calls.invalid("The day has changed at the lab, so nothing was saved. Check the date.")
  }

  full = access.full_days(db, study, id, enrollment, tx.now)
  is_new = record_once(edit enrollment, study, session, day, today, full, entry)
  visit = copy enrollment.visits[session]
  if is_new { holds.save_afresh(edit db, study, id, enrollment, tx.now) }
  CheckedIn { is_new, day: visit.day, by: account.name_of(db, visit.by) }
}

// Takes back their latest check-in. It names the session and the day, so that two people who undo
// the same mistake don't remove two visits.
export mutation undo(
  staff: Staff,
  edit db: State,
  edit tx: Tx,
  id: Text,
  seen: Seen<Int>,
  session: Position,
  day: Date,
) {
  var enrollment = access.enrollment(db, staff, id)
  if enrollment.visits.get(session)?.day != day {
    fail calls.invalid("That check-in has already been undone.")
  }

  if session + 1 < enrollment.visits.size {
    fail calls.invalid("They've been checked in for a later session. Undo that one first.")
  }

  seen.check_unchanged(enrollment.revision())
  _ = enrollment.visits.pop()
  enrollment.forget_bookings()
  enrollment.history.push(Entry { at: tx.now, by: tx.user_id, event: :undid(session, day) })
  holds.save_afresh(edit db, access.study(db, staff, enrollment.study_id), id, enrollment, tx.now)
}

// Returns whether the visit is new. If so, `entry` goes in their history.
fn record_once(
  edit enrollment: Enrollment,
  study: Study,
  session: Position,
  day: Date,
  today: Date,
  full: [Date],
  entry: Entry,
) -> Bool {
  // A session that's already recorded is left as it is, and nothing is recorded in its place.
  claim if session < old enrollment.visits.size {
    succeeds and not result and identical(enrollment, old enrollment)
  }

  // Otherwise it's this session that's recorded, on this day.
  claim if succeeds and session >= old enrollment.visits.size {
    result and enrollment.visits.size == session + 1 and enrollment.visits[session].day == day
  }

  // It's marked as offered just when it was, and otherwise has a reason. Nothing else changes.
  claim if succeeds and result {
    spec was = old enrollment
    spec was_in_window = if day == today {
      standing.may_come_next(study, was, today, today, full)
    } else {
      standing.may_come_next(study, was, day, day, [])
    }

    not was.is_withdrawn
      and session == was.visits.size
      and (was.visits.last()?.day else day) <= day <= today
      and (was_in_window or not unicode.trim(entry.note).is_empty())
      and identical(enrollment.visits[..session], was.visits[..])
      and identical(enrollment.visits[session], Visit {
        day,
        by: entry.by,
        was_offered: was_in_window,
      })
      and enrollment.history.size == was.history.size + 1
      and identical(enrollment.history[..was.history.size], was.history[..])
      and identical(enrollment.history[was.history.size], entry)
      and identical(enrollment, Enrollment {
        ..was,
        visits: enrollment.visits,
        history: enrollment.history,
        booked: none,
        lapsed: none,
        set_aside: none,
      })
  }

  // Nobody who comes today, on a day that they're offered, is turned away.
  claim if day == today
      and session == old enrollment.visits.size
      and standing.may_come_next(study, old enrollment, today, day, full) {
    succeeds
  }

  // Nor is anyone who gives a reason, however full the day is.
  claim if verdicts.check_can_attend(study, old enrollment, session, day, today) returns _ {
    succeeds or unicode.trim(entry.note).is_empty()
  }

  if session < enrollment.visits.size { return false }
  verdicts.check_can_attend(study, enrollment, session, day, today)
  verdict = verdicts.within_window(study, enrollment, day, today, full)
  was_offered = verdict is some(:offered)
  if not was_offered and unicode.trim(entry.note).is_empty() {
    fail calls.invalid("{why_not_offered(verdict)} Say why, to record it anyway.", field: "note")
  }

  enrollment.visits.push(Visit { day, by: entry.by, was_offered })
  enrollment.forget_bookings()
  enrollment.history.push(entry)
  true
}

table why_not_offered(verdict: Verdict?) -> Str {
  some(:day_is_full)   => "Today is full."
  some(:no_room_later) => "Coming today leaves them no place for a later session."
  else                 => "That day is outside their window."
}

// ## What the check-in form asks
// These are in this file because a call's address is made from its file's name.

// The day at this participant's lab, which a form that's open follows.
export query lab_today(staff: Staff, db: State, now: Now, id: Text) -> Date {
  study = access.study(db, staff, access.enrollment(db, staff, id).study_id)
  lab_time.today(study.calendar, now)
}

export query preview(
  staff: Staff,
  db: State,
  now: Now,
  id: Text,
  session: Position,
  day: Date,
) -> Preview {
  verdicts.preview(staff, db, now, id, session, day)
}
