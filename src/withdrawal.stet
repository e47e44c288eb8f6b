// A withdrawal sets someone's booking aside, and reinstating them gives it back. `full` has the
// days that are full for them.
import time { Date }
import ./enrollment { Enrollment }
import ./standing
import ./state { Study }

// A booking that has lapsed isn't set aside, since it mustn't come back.
pub fn withdraw(edit enrollment: Enrollment, study: Study, today: Date, full: [Date]) {
  claim identical(enrollment, Enrollment {
    ..old enrollment,
    is_withdrawn: true,
    booked: none,
    lapsed: none,
    set_aside: standing.valid_booking(study, old enrollment, today, full),
  })

  booked = standing.valid_booking(study, enrollment, today, full)
  enrollment.forget_bookings()
  (enrollment.is_withdrawn, enrollment.set_aside) = (true, booked)
}

// They held nothing while they were away, so their day may have filled, or the rules changed.
pub fn reinstate(edit enrollment: Enrollment, study: Study, today: Date, full: [Date]) {
  claim identical(enrollment, Enrollment {
    ..old enrollment,
    is_withdrawn: false,
    booked: enrollment.booked,
    lapsed: none,
    set_aside: none,
  })

  // This is the test that `State.rules` makes of a new booking.
  claim if enrollment.booked is some(day) {
    standing.is_on_offer(study, enrollment, today, day, full)
  }

  // They get the day back just when it's in their next window.
  claim every day: Date {
    (enrollment.booked == day)
      == (old enrollment.set_aside == day
        and standing.may_come_next(study, enrollment, today, day, full))
  }

  // Nobody is booked for a day that has passed, into a lab that's closed, or for a full day.
  claim if enrollment.booked is some(day) {
    day >= today and study.calendar.is_open_on(day) and not full.has(day)
  }

  set_aside = enrollment.set_aside
  enrollment.forget_bookings()
  enrollment.is_withdrawn = false
  if set_aside is some(day) and standing.is_on_offer(study, enrollment, today, day, full) {
    enrollment.booked = day
  }
}
