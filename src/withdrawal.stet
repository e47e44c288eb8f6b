// A withdrawal sets someone's booking aside, and reinstating them gives it back. `full` has the
// days that are full for them.
import time { Date }
import ./enrollment { Enrollment }
import ./standing
import ./state { Study }

// A booking that has lapsed isn't set aside, since it mustn't come back.
pub fn withdraw(edit enrollment: Enrollment, study: Study, today: Date, full: [Date]) {
  booked = standing.booking_that_holds(study, enrollment, today, full)
  enrollment.drop_booking()
  (enrollment.is_withdrawn, enrollment.set_aside) = (true, booked)
}

// They held nothing while they were away, so their day may have filled, or the rules changed.
pub fn reinstate(edit enrollment: Enrollment, study: Study, today: Date, full: [Date]) {
  set_aside = enrollment.set_aside
  enrollment.drop_booking()
  enrollment.is_withdrawn = false
  if set_aside is some(day) and standing.is_on_offer(study, enrollment, today, day, full) {
    enrollment.booked = day
  }
}
