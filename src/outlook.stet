// One participant's sessions, with the days that they came on and the days that they still can.
// This is all that a participant is sent about a study.
import time { Date }
import ../share/status { Status }
import ./enrollment { Enrollment }
import ./lab_time
import ./situations
import ./standing
import ./standing { Problem }
import ./state { Study }

// If the next session is booked, the later ones offer only the days that go with that booking.
pub data SessionOutlook { name: Text, attended: Date?, offered: List<Date> }

pub data Outlook {
  key id: Text,  // the enrollment's
  title: Text,
  directions: Text,
  today: Date,
  status: Status,
  problem: Problem?,
  next: Int,  // how many sessions they've attended, and so the position of the next one
  booked: Date?,
  lapsed_booking: Date?,  // a booked day that has passed, or that the rules no longer allow
  sessions: List<SessionOutlook>,
}

pub fn Outlook.new(study: Study, id: Str, enrollment: Enrollment, now: Moment) -> Outlook {
  today = lab_time.today(study.calendar, now)
  booked = standing.booking_that_holds(study, enrollment, today)
  Outlook {
    id,
    title: study.details.title,
    directions: study.details.directions,
    today,
    status: standing.status(study, enrollment, today),
    problem: standing.problem(study, enrollment, today),
    next: enrollment.visits.size,
    booked,
    lapsed_booking: if booked is none { enrollment.booked } else { none },
    sessions: List.filled_by(study.protocol.sessions.size, session => SessionOutlook {
      name: study.protocol.sessions[session],
      attended: enrollment.visits.get(session)?.day,
      offered: if booked is some(day) and session > enrollment.visits.size {
        situations.window(study, enrollment.attended() + [day], today, session)
      } else {
        standing.offered_days(study, enrollment, today, session)
      },
    }),
  }
}
