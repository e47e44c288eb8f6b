// In a study that has a limit, someone who has begun or booked holds a place for each session that
// they have left, so that they can finish whatever the others do.
import time { Date, DayNumber }
import server/private_rows { Private }
import ./access
import ./enrollment { Enrollment }
import ./lab_time
import ./places
import ./situations
import ./standing
import ./state { State, Study }
import ./waiting

// Saves a change to someone's record, with their held days worked out afresh.
pub fn save_afresh(edit db: State, study: Study, id: Str, enrollment: Enrollment, now: Moment) {
  // Nobody else's days change.
  claim db.enrollments.differs_only_at(old db.enrollments, id)
  claim identical(db, State { ..old db, enrollments: db.enrollments })
  claim (old db).enrollments.row(id) is some(stored) and any days: List<Date> {
    identical(
      db.enrollments.row(id),
      some(Private(stored.owner, Enrollment { ..enrollment, held: days })),
    )
  }

  // That doesn't change whether someone who has begun is waiting.
  claim if not enrollment.visits.is_empty() and (old db).enrollments.row(id) is some(stored) {
    any days: List<Date> {
      saved = Enrollment { ..enrollment, held: days }
      identical(db.enrollments.row(id), some(Private(stored.owner, saved)))
        and waiting.waits(old db, study, id, saved, now)
          == waiting.waits(old db, study, id, enrollment, now)
    }
  }

  full = access.full_days(db, study, id, enrollment, now)
  held = afresh(study, enrollment, lab_time.today(study.calendar, now), full)
  proof waiting.holding_changes_no_wait(db, study, id, enrollment, now, full, held)
  db.put_enrollment(id, Enrollment { ..enrollment, held })
}

// Returns their booked day, if any, and the last day of each other window as it's shown.
pub fn afresh(study: Study, enrollment: Enrollment, today: Date, full: [Date]) -> List<Date> {
  require enrollment.visits.size <= study.protocol.sessions.size
  spec next = enrollment.visits.size
  spec booking = standing.valid_booking(study, enrollment, today, full)
  spec is_owed =
    study.limit is not none and not enrollment.is_withdrawn and (next > 0 or booking is not none)

  // Held days are a way to finish, which begins with their booking.
  claim if not result.is_empty() {
    is_owed
      and situations.is_plan(study, enrollment.attended(), today, result, full)
      and (booking is none or booking == result[0])
  }

  // If there's such a way, they get the latest.
  claim every days: List<DayNumber> {
    if is_owed
        and situations.is_way_to_finish(study, enrollment.attended(), today, days, full)
        and (if booking is some(day) { days[next] == day.day_number() }) {
      result.size == days.size - next
        and every i in 0..result.size { days[next + i] <= result[i].day_number() }
    }
  }

  // Nobody gets a hold on a day that's full for them.
  claim every day in result { day >= today and not full.has(day) }

  if study.limit is none or enrollment.is_withdrawn { return [] }
  attended = enrollment.attended()
  if standing.valid_booking(study, enrollment, today, full) is some(day) {
    rest = situations.last_days(study, attended + [day], today, full)
      else panic("a valid booking leaves a way to finish")
    return [day] + rest
  }

  if attended.is_empty() { return [] }
  situations.last_days(study, attended, today, full) else []
}

// Held days that keep the rules are a way to finish, whatever `others` have booked or attended.
pub proof fn nobody_takes_held_days(
  study: Study,
  others: [(Text, Enrollment)],
  enrollment: Enrollment,
  today: Date,
  full: [Date],
) {
  require every day in full { places.is_full(study, others, enrollment, today, day) }
  require situations.is_plan(study, enrollment.attended(), today, enrollment.holds(today), [])
  claim situations.is_plan(study, enrollment.attended(), today, enrollment.holds(today), full)
}
