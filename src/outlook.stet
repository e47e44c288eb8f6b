// One participant's sessions, with the days that they came on and the days that they still can.
// This is all that a participant is sent about a study.
import time { Date }
import ../share/status { Status }
import ./enrollment { Enrollment }
import ./lab_time
import ./standing
import ./standing { Problem }
import ./state { Study }

pub data SessionOutlook { name: Text, attended: Date?, offered: List<Date> }

pub data Outlook {
  key id: Text,  // the enrollment's
  title: Text,
  directions: Text,
  today: Date,
  status: Status,
  problem: Problem?,
  next: Int,  // how many sessions they've attended, and so the position of the next one
  sessions: List<SessionOutlook>,
}

pub fn Outlook.new(study: Study, id: Str, enrollment: Enrollment, now: Moment) -> Outlook {
  today = lab_time.today(study.calendar, now)
  names = study.protocol.sessions
  Outlook {
    id,
    title: study.details.title,
    directions: study.details.directions,
    today,
    status: standing.status(study, enrollment, today),
    problem: standing.problem(study, enrollment, today),
    next: enrollment.visits.size,
    sessions: List.filled_by(names.size, session => SessionOutlook {
      name: names[session],
      attended: enrollment.visits.get(session)?.day,
      offered: standing.offered_days(study, enrollment, today, session),
    }),
  }
}
