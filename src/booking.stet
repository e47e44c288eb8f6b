// A booking tells the lab which day of their window someone means to come on. It doesn't narrow the
// window, so they can still come on any other day of it.
import calls
import time { Date }
import ./enrollment { Enrollment }
import ./holds
import ./lab_time
import ./standing
import ./state { Study }

// Returns the enrollment with `day` booked, or with no booking if that's none, and with its held
// days worked out afresh.
pub fn with_booking(
  study: Study,
  enrollment: Enrollment,
  session: Int,
  day: Date?,
  now: Moment,
  full: [Date],
) -> Enrollment {
  spec lab_day = lab_time.today(study.calendar, now)

  // Any day of their next session's window can be booked, and no other.
  claim succeeds
    == (session == enrollment.visits.size
      and if day is some(chosen) {
        standing.may_come_next(study, enrollment, lab_day, chosen, full)
      })

  claim if succeeds {
    identical(result, Enrollment { ..enrollment, booked: day, lapsed: none, held: result.held })
      and identical(
        result.held,
        holds.afresh(study, Enrollment { ..enrollment, booked: day, lapsed: none }, lab_day, full),
      )
  }

  // This is the test that `State.rules` makes of a new booking.
  claim if succeeds and day is some(chosen) {
    standing.is_on_offer(study, result, lab_day, chosen, full)
  }

  // Nobody is booked for a day that has passed, into a lab that's closed, or for a full day.
  claim if succeeds and result.booked is some(chosen) {
    chosen >= lab_day and study.calendar.is_open_on(chosen) and not full.has(chosen)
  }

  if session != enrollment.visits.size { fail calls.invalid("That's no longer the next session.") }
  today = lab_time.today(study.calendar, now)
  if day is some(chosen) and not standing.is_on_offer(study, enrollment, today, chosen, full) {
    fail calls.invalid("That day isn't on offer. Choose one of the marked days.")
  }

  booked = Enrollment { ..enrollment, booked: day, lapsed: none }
  Enrollment { ..booked, held: holds.afresh(study, booked, today, full) }
}
