// How staff record the day that someone came, and take back a mistake.
import calls { Seen }
import time { Date, DayNumber }
import unicode
import server/backend { Now, Staff, Tx }
import ../share/protocol { Position }
import ./access
import ./account
import ./enrollment { Enrollment, Entry, Note, Visit }
import ./holds
import ./lab_time
import ./situations
import ./standing
import ./state { State, Study }

// What's recorded for the session. If someone else got there first, it isn't new, and `by` is them.
pub data CheckedIn { is_new: Bool, day: Date, by: Text }

// The day at this participant's lab, which a form that's open follows.
export query lab_today(staff: Staff, db: State, now: Now, id: Text) -> Date {
  study = access.study(db, staff, access.enrollment(db, staff, id).study_id)
  lab_time.today(study.calendar, now)
}

// This names the session, and doesn't just take the next one. Otherwise a second assistant who
// checks in the same visit would record another. Unless they chose `day`, it's only what their form
// took today to be.
export mutation check_in(
  staff: Staff,
  edit db: State,
  edit tx: Tx,
  id: Text,
  session: Position,
  day: Date,
  note: Note,
  is_day_chosen: Bool = false,
) -> CheckedIn {
  // It displaces nobody.
  claim db.enrollments.differs_only_at(old db.enrollments, id)
    and identical(db.studies, old db.studies)

  var enrollment = access.enrollment(db, staff, id)
  study = access.study(db, staff, enrollment.study_id)
  entry = Entry { at: tx.now, by: tx.user_id, event: :checked_in(session, day), note }
  today = lab_time.today(study.calendar, tx.now)
  if not is_day_chosen and day != today and session >= enrollment.visits.size {
    // This names no field, since a field's message goes when its date moves on.
    fail calls.invalid("The day has changed at the lab, so nothing was saved. Check the date.")
  }

  full = access.full_days(db, study, id, enrollment, tx.now)
  is_new = record_once(edit enrollment, study, session, day, today, full, entry)
  visit = copy enrollment.visits[session]
  if is_new { holds.save_afresh(edit db, study, id, enrollment, tx.now) }
  CheckedIn { is_new, day: visit.day, by: account.name_of(db, visit.by) }
}

// Returns whether the visit is new. If so, `entry` goes in their history.
fn record_once(
  edit enrollment: Enrollment,
  study: Study,
  session: Position,
  day: Date,
  today: Date,
  full: [Date],
  entry: Entry,
) -> Bool {
  // A session that's already recorded is left as it is, and nothing is recorded in its place.
  claim if session < old enrollment.visits.size {
    succeeds and not result and identical(enrollment, old enrollment)
  }

  // Otherwise it's this session that's recorded, on this day.
  claim if succeeds and session >= old enrollment.visits.size {
    result and enrollment.visits.size == session + 1 and enrollment.visits[session].day == day
  }

  // It's marked as offered just when it was, and otherwise has a reason. Nothing else changes.
  claim if succeeds and result {
    spec was = old enrollment
    spec was_in_window = if day == today {
      standing.may_come_next(study, was, today, today, full)
    } else {
      standing.may_come_next(study, was, day, day, [])
    }

    not was.is_withdrawn
      and session == was.visits.size
      and (was.visits.last()?.day else day) <= day <= today
      and (was_in_window or not unicode.trim(entry.note).is_empty())
      and identical(enrollment.visits[..session], was.visits[..])
      and identical(enrollment.visits[session], Visit {
        day,
        by: entry.by,
        was_offered: was_in_window,
      })
      and enrollment.history.size == was.history.size + 1
      and identical(enrollment.history[..was.history.size], was.history[..])
      and identical(enrollment.history[was.history.size], entry)
      and identical(enrollment, Enrollment {
        ..was,
        visits: enrollment.visits,
        history: enrollment.history,
        booked: none,
        lapsed: none,
        set_aside: none,
      })
  }

  // Nobody who comes today, on a day that they're offered, is turned away.
  claim if day == today
      and session == old enrollment.visits.size
      and standing.may_come_next(study, old enrollment, today, day, full) {
    succeeds
  }

  // Nor is anyone who gives a reason, however full the day is.
  claim if check_can_attend(study, old enrollment, session, day, today) returns _ {
    succeeds or unicode.trim(entry.note).is_empty()
  }

  if session < enrollment.visits.size { return false }
  check_can_attend(study, enrollment, session, day, today)
  offer = offer_of(study, enrollment, day, today, full)
  was_offered = offer is :offered
  if not was_offered and unicode.trim(entry.note).is_empty() {
    fail calls.invalid("{offer.why_not} Say why, to record it anyway.", field: "note")
  }

  enrollment.visits.push(Visit { day, by: entry.by, was_offered })
  enrollment.drop_booking()
  enrollment.history.push(entry)
  true
}

table Offer      | why_not: Str {
  offered        | ""
  outside_window | "That day is outside their window."
  day_is_full    | "Today is full."
  no_room_later  | "Coming today leaves them no place for a later session."
}

// Today is judged with places, and an earlier day without.
fn offer_of(study: Study, enrollment: Enrollment, day: Date, today: Date, full: [Date]) -> Offer {
  attended = enrollment.attended()
  if day != today {
    return if situations.is_offered(study, attended, day) { :offered } else { :outside_window }
  }

  if situations.is_offered(study, attended, today, full) { return :offered }
  if not situations.is_offered(study, attended, today) { return :outside_window }
  if full.has(day) { :day_is_full } else { :no_room_later }
}

fn check_can_attend(
  study: Study,
  enrollment: Enrollment,
  session: Position,
  day: Date,
  today: Date,
) {
  claim succeeds
    == (not enrollment.is_withdrawn
      and session == enrollment.visits.size
      and session < study.protocol.sessions.size
      and (enrollment.visits.last()?.day else day) <= day <= today)

  (names, next) = (study.protocol.sessions, enrollment.visits.size)
  if enrollment.is_withdrawn { fail calls.invalid("They've withdrawn from this study.") }
  if session >= names.size { fail calls.invalid("There's no such session.") }
  if session != next {
    fail calls.invalid("They have to be checked in for {names[next]} first.")
  }

  if day > today {
    fail calls.invalid("That day hasn't come yet.", field: "day")
  }

  if enrollment.visits.last() is some(previous) and day < previous.day {
    fail calls.invalid("That's before they came for {names[next - 1]}.", field: "day")
  }
}

// What it would mean to record a visit. Any day that keeps the rules may leave them waiting.
pub data Preview { verdict: Verdict, leaves_waiting: Bool = false }

pub type Verdict =
  | offered
  | harmless  // It wasn't offered, as when the lab opened specially, but leaves a way to finish.
  | was_harmless  // It left one at the time, so their later visits may just not be entered yet.
  | day_is_full  // This and the next weren't offered for lack of room.
  | no_room_later
  | breaks_rules
  | already_recorded
  | impossible

export query preview(
  staff: Staff,
  db: State,
  now: Now,
  id: Text,
  session: Position,
  day: Date,
) -> Preview {
  // It says that they'll be waiting just when their record would be, with this visit added.
  claim if access.enrollment(db, staff, id) returns was
      and db.studies.row(was.study_id) is some(study) {
    today = lab_time.today(study.calendar, now)
    succeeds
      and if check_can_attend(study, was, session, day, today) returns _ {
        every recorded: Enrollment {
          if adds_visit(was, recorded, day) {
            result.leaves_waiting == holds.waits(db, study, id, recorded, now)
          }
        }
      } else {
        not result.leaves_waiting
      }
  }

  enrollment = access.enrollment(db, staff, id)
  if session < enrollment.visits.size { return Preview { verdict: :already_recorded } }
  study = access.study(db, staff, enrollment.study_id)
  today = lab_time.today(study.calendar, now)
  check_can_attend(study, enrollment, session, day, today) catch _ {
    return Preview { verdict: :impossible }
  }

  full = access.full_days(db, study, id, enrollment, now)
  visited = Enrollment { ..enrollment, visits: enrollment.visits + [Visit { day, by: staff.id }] }
  prove every recorded: Enrollment {
    if adds_visit(enrollment, recorded, day) {
      holds.waits(db, study, id, recorded, now) == holds.waits(db, study, id, visited, now)
    }
  } by {
    holds.waiting_goes_by_days(db, study, id, recorded, visited, now)
  }

  Preview {
    verdict: verdict_on(study, enrollment, day, today, full),
    leaves_waiting: holds.is_waiting(db, study, id, visited, now),
  }
}

// Nothing else about a record bears on whether they're waiting.
spec fn adds_visit(was: Enrollment, now: Enrollment, day: Date) -> Bool {
  now.visits.size == was.visits.size + 1
    and now.visits[was.visits.size].day == day
    and (every i in 0..was.visits.size { now.visits[i].day == was.visits[i].day })
    and identical(now.held, was.held)
    and now.study_id == was.study_id
    and now.is_withdrawn == was.is_withdrawn
}

fn verdict_on(
  study: Study,
  enrollment: Enrollment,
  day: Date,
  today: Date,
  full: [Date],
) -> Verdict {
  require enrollment.visits.size < study.protocol.sessions.size and day <= today

  // It says that they won't finish just when, seen from the day of the visit, there's no way to.
  claim (result is :breaks_rules) == not any days: List<DayNumber> {
    situations.is_way_to_finish(study, enrollment.attended() + [day], day, days, [])
  }

  attended = enrollment.attended() + [day]
  match offer_of(study, enrollment, day, today, full) {
    :offered => :offered
    :day_is_full => :day_is_full
    :no_room_later => :no_room_later
    :outside_window if situations.can_finish(study, attended, today) => :harmless
    :outside_window if situations.can_finish(study, attended, day) => :was_harmless
    :outside_window => :breaks_rules
  }
}

// Nothing calls this. Its claims are about check_in, and would hide that function's code from the
// proofs in rules.stet if they stood there.
pub fn check_in_is_as_shown(
  staff: Staff,
  edit db: State,
  edit tx: Tx,
  id: Text,
  session: Position,
  day: Date,
  note: Note,
  is_day_chosen: Bool,
) {
  // No visit is saved for any day but the lab's today, unless the assistant chose that day.
  claim if succeeds {
    saved = access.enrollment(db, staff, id).visits
    every i in access.enrollment(old db, staff, id).visits.size..saved.size {
      saved[i].day == if is_day_chosen { day } else { lab_today(staff, old db, tx.now, id) }
    }
  }

  // The form says that they'll be waiting just when the record that's saved is. The others' places
  // are as they were, since a check-in displaces nobody.
  claim if succeeds
      and session >= access.enrollment(old db, staff, id).visits.size
      and preview(staff, old db, tx.now, id, session, day) returns shown {
    saved = access.enrollment(db, staff, id)
    shown.leaves_waiting
      == holds.waits(old db, access.study(db, staff, saved.study_id), id, saved, tx.now)
  }

  proof unfold check_in
  was = access.enrollment(db, staff, id)
  study = access.study(db, staff, was.study_id)
  if not check_in(staff, edit db, edit tx, id, session, day, note, is_day_chosen).is_new { return }

  // This is the record as it was just before its days were held afresh.
  after = access.enrollment(db, staff, id)
  spec recorded = Enrollment { ..after, held: was.held }
  prove adds_visit(was, recorded, day)
  prove check_can_attend(study, was, session, day, lab_time.today(study.calendar, tx.now)) returns _
  prove holds.waits(old db, study, id, after, tx.now)
    == holds.waits(old db, study, id, recorded, tx.now)
}

// Takes back their latest check-in. It names the session and the day, so that two people who undo
// the same mistake don't remove two visits.
export mutation undo(
  staff: Staff,
  edit db: State,
  edit tx: Tx,
  id: Text,
  seen: Seen<Int>,
  session: Position,
  day: Date,
) {
  var enrollment = access.enrollment(db, staff, id)
  if enrollment.visits.get(session)?.day != day {
    fail calls.invalid("That check-in has already been undone.")
  }

  if session + 1 < enrollment.visits.size {
    fail calls.invalid("They've been checked in for a later session. Undo that one first.")
  }

  seen.check_unchanged(enrollment.revision())
  _ = enrollment.visits.pop()
  enrollment.drop_booking()
  enrollment.history.push(Entry { at: tx.now, by: tx.user_id, event: :undid(session, day) })
  holds.save_afresh(edit db, access.study(db, staff, enrollment.study_id), id, enrollment, tx.now)
}
