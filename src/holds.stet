// In a study that has a limit, someone who has begun or booked holds a place for each session that
// they have left, so that they can finish whatever the others do.
import time { Date, DayNumber }
import server/private_rows { Private }
import ./access
import ./enrollment { Enrollment }
import ./lab_time
import ./places
import ./situations
import ./standing
import ./state { State, Study }

// Saves a change to someone's record, with their held days worked out afresh.
pub fn save_afresh(edit db: State, study: Study, id: Str, enrollment: Enrollment, now: Moment) {
  // Nobody else's days change.
  claim db.enrollments.differs_only_at(old db.enrollments, id)
  claim identical(db, State { ..old db, enrollments: db.enrollments })
  claim (old db).enrollments.row(id) is some(stored) and any days: List<Date> {
    identical(
      db.enrollments.row(id),
      some(Private(stored.owner, Enrollment { ..enrollment, held: days })),
    )
  }

  // That doesn't change whether someone who has begun is waiting.
  claim if not enrollment.visits.is_empty() and (old db).enrollments.row(id) is some(stored) {
    any days: List<Date> {
      saved = Enrollment { ..enrollment, held: days }
      identical(db.enrollments.row(id), some(Private(stored.owner, saved)))
        and waits(old db, study, id, saved, now) == waits(old db, study, id, enrollment, now)
    }
  }

  full = access.full_days(db, study, id, enrollment, now)
  held = afresh(study, enrollment, lab_time.today(study.calendar, now), full)
  proof holding_changes_no_wait(db, study, id, enrollment, now, full, held)
  db.put_enrollment(id, Enrollment { ..enrollment, held })
}

// `enrollment` is the one that has this id, as it's saved or would be.
pub fn is_waiting(db: State, study: Study, id: Str, enrollment: Enrollment, now: Moment) -> Bool {
  claim result == waits(db, study, id, enrollment, now)

  (full, today) =
    (access.full_days(db, study, id, enrollment, now), lab_time.today(study.calendar, now))
  proof full_days_are_avoided(study, enrollment.attended(), today, full)
  standing.status(study, enrollment, today, full) is :waiting
}

// They have a way to finish, but each has a day that's full for them.
pub spec fn waits(db: State, study: Study, id: Str, enrollment: Enrollment, now: Moment) -> Bool {
  opaque

  (attended, today) = (enrollment.attended(), lab_time.today(study.calendar, now))
  not enrollment.is_withdrawn
    and attended.size <= study.protocol.sessions.size
    and (any days: List<DayNumber> {
      situations.is_way_to_finish(study, attended, today, days, [])
    })
    and every days: List<DayNumber> {
      if situations.is_way_to_finish(study, attended, today, days, []) {
        any i in attended.size..days.size {
          access.is_full(db, study, id, enrollment, now, Date.from_day_number(days[i]))
        }
      }
    }
}

// Returns their booked day, if any, and the last day of each other window as it's shown.
pub fn afresh(study: Study, enrollment: Enrollment, today: Date, full: [Date]) -> List<Date> {
  require enrollment.visits.size <= study.protocol.sessions.size
  spec next = enrollment.visits.size
  spec booking = standing.booking_that_holds(study, enrollment, today, full)
  spec is_owed =
    study.limit is not none and not enrollment.is_withdrawn and (next > 0 or booking is not none)

  // Held days are a way to finish, which begins with their booking.
  claim if not result.is_empty() {
    is_owed
      and situations.is_plan(study, enrollment.attended(), today, result, full)
      and (booking is none or booking == result[0])
  }

  // If there's such a way, they get the latest.
  claim every days: List<DayNumber> {
    if is_owed
        and situations.is_way_to_finish(study, enrollment.attended(), today, days, full)
        and (if booking is some(day) { days[next] == day.day_number() }) {
      result.size == days.size - next
        and every i in 0..result.size { days[next + i] <= result[i].day_number() }
    }
  }

  // Nobody gets a hold on a day that's full for them.
  claim every day in result { day >= today and not full.has(day) }

  if study.limit is none or enrollment.is_withdrawn { return [] }
  attended = enrollment.attended()
  if standing.booking_that_holds(study, enrollment, today, full) is some(day) {
    rest = situations.last_days(study, attended + [day], today, full)
      else panic("a booking that holds leaves a way to finish")
    return [day] + rest
  }

  if attended.is_empty() { return [] }
  situations.last_days(study, attended, today, full) else []
}

// Held days that keep the rules are a way to finish, whatever `others` have booked or attended.
pub proof fn nobody_takes_held_days(
  study: Study,
  others: [(Text, Enrollment)],
  enrollment: Enrollment,
  today: Date,
  full: [Date],
) {
  require every day in full { places.is_full(study, others, enrollment, today, day) }
  require situations.is_plan(study, enrollment.attended(), today, enrollment.holds(today), [])
  claim situations.is_plan(study, enrollment.attended(), today, enrollment.holds(today), full)
}

// If they have a way to finish with room, they go on to hold one. If not, holding nothing gives
// them none.
proof fn holding_changes_no_wait(
  db: State,
  study: Study,
  id: Str,
  enrollment: Enrollment,
  now: Moment,
  full: [Date],
  held: List<Date>,
) {
  spec today = lab_time.today(study.calendar, now)
  spec attended = enrollment.attended()
  spec is_owed = study.limit is not none and not enrollment.is_withdrawn and attended.size > 0

  require attended.size <= study.protocol.sessions.size
  require every day: Date {
    full.has(day) == access.is_full(db, study, id, enrollment, now, day)
  }

  require held.is_empty() or situations.is_plan(study, attended, today, held, full)
  require every days: List<DayNumber> {
    if is_owed and situations.is_way_to_finish(study, attended, today, days, full) {
      held.size == days.size - attended.size
    }
  }

  claim if attended.size > 0 {
    waits(db, study, id, Enrollment { ..enrollment, held }, now)
      == waits(db, study, id, enrollment, now)
  }

  spec saved = Enrollment { ..enrollment, held }
  prove identical(saved.attended(), attended)
  full_days_are_avoided(study, attended, today, full)
  prove every days: List<DayNumber> {
    if situations.is_way_to_finish(study, attended, today, days, full) {
      situations.is_way_to_finish(study, attended, today, days, [])
        and (every i in attended.size..days.size {
          not access.is_full(db, study, id, enrollment, now, Date.from_day_number(days[i]))
        })
        and not waits(db, study, id, enrollment, now)
    }
  }

  prove every day in held { saved.takes(today, day) and not full.has(day) }
  prove if not held.is_empty() {
    not waits(db, study, id, saved, now) and not waits(db, study, id, enrollment, now)
  }
}

// Who recorded each visit, their history and their booking make no difference.
pub proof fn waiting_goes_by_days(
  db: State,
  study: Study,
  id: Str,
  a: Enrollment,
  b: Enrollment,
  now: Moment,
) {
  require a.visits.size == b.visits.size
    and every i in 0..a.visits.size { a.visits[i].day == b.visits[i].day }
  require identical(a.held, b.held)
    and a.study_id == b.study_id
    and a.is_withdrawn == b.is_withdrawn
  claim waits(db, study, id, a, now) == waits(db, study, id, b, now)

  prove identical(a.attended(), b.attended())
  prove every day: Date {
    access.is_full(db, study, id, a, now, day) == access.is_full(db, study, id, b, now, day)
  }
}

proof fn full_days_are_avoided(study: Study, attended: [Date], today: Date, full: [Date]) {
  claim if attended.size <= study.protocol.sessions.size {
    every days: List<DayNumber> {
      situations.is_way_to_finish(study, attended, today, days, full)
        == (situations.is_way_to_finish(study, attended, today, days, [])
          and every i in attended.size..days.size { not full.has(Date.from_day_number(days[i])) })
    }
  }
}
