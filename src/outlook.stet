// One participant's sessions, with the days that they came on and the days that they still can.
// This is all that a participant is sent about a study.
import time { Date, DayNumber }
import ../share/status { Status }
import ./enrollment { Enrollment }
import ./lab_time
import ./situations
import ./standing
import ./standing { Problem }
import ./state { Study }

// If the next session is booked, the later ones offer only the days that go with that booking.
pub data SessionOutlook { name: Text, attended: Date?, offered: List<Date> }

pub data Outlook {
  key id: Text,  // the enrollment's
  title: Text,
  directions: Text,
  today: Date,
  status: Status,
  problem: Problem?,
  next: Int,  // how many sessions they've attended, and so the position of the next one
  booked: Date?,
  lapsed_booking: Date?,  // a booked day that has passed, or that a change of rules ended
  held: List<Date>,       // a day for each remaining session, or none
  sessions: List<SessionOutlook>,
}

// Whether this shows the enrollment as it stands on the day that it is at the lab.
pub spec fn Outlook.shows(
  self,
  study: Study,
  enrollment: Enrollment,
  now: Moment,
  full: [Date],
) -> Bool {
  opaque

  @today == lab_time.today(study.calendar, now)
    and @status == standing.status(study, enrollment, @today, full)
    and @next == enrollment.visits.size
    and @booked == standing.valid_booking(study, enrollment, @today, full)
    and @held == enrollment.holds(@today)
    and @sessions.size == study.protocol.sessions.size
    and every i in 0..@sessions.size {
      @sessions[i].name == study.protocol.sessions[i]
        and @sessions[i].attended == enrollment.visits.get(i)?.day
        and every day: Date {
          @sessions[i].offered.has(day)
            == is_shown(study, enrollment, @today, @booked, i, day, full)
        }
    }
}

// A booking leaves its own session's window whole, and narrows the later ones to go with it.
spec fn is_shown(
  study: Study,
  enrollment: Enrollment,
  today: Date,
  booked: Date?,
  session: Size,
  day: Date,
  full: [Date],
) -> Bool {
  next = enrollment.visits.size
  if booked is some(booked_day) and session > next {
    any days: List<DayNumber> {
      situations.is_way_to_finish(study, enrollment.attended(), today, days, full)
        and days[next] == booked_day.day_number()
        and days[session] == day.day_number()
    }
  } else {
    standing.may_come(study, enrollment, today, session, day, full)
  }
}

// `full` has the days that are full for them.
pub fn Outlook.new(
  study: Study,
  id: Str,
  enrollment: Enrollment,
  now: Moment,
  full: [Date],
) -> Outlook {
  claim result.id == id and result.shows(study, enrollment, now, full)

  claim every session in result.sessions { session.offered.strictly_sorted((a, b) => a < b) }

  // Booked or not, nobody is shown a day that would leave them unable to finish.
  claim every i in 0..result.sessions.size {
    every day in result.sessions[i].offered {
      standing.may_come(study, enrollment, result.today, i, day, full)
    }
  }

  // Someone who is told that they can go on is shown a day for every session that's left.
  claim if result.status.is_active() {
    every i in result.next..result.sessions.size { not result.sessions[i].offered.is_empty() }
  }

  today = lab_time.today(study.calendar, now)
  booked = standing.valid_booking(study, enrollment, today, full)
  Outlook {
    id,
    title: study.details.title,
    directions: study.details.directions,
    today,
    status: standing.status(study, enrollment, today, full),
    problem: standing.problem(study, enrollment, today),
    next: enrollment.visits.size,
    booked,
    lapsed_booking: if booked is none { enrollment.booked else enrollment.lapsed } else { none },
    held: enrollment.holds(today),
    sessions: List.filled_by(study.protocol.sessions.size, session => SessionOutlook {
      name: study.protocol.sessions[session],
      attended: enrollment.visits.get(session)?.day,
      offered: days_to_show(study, enrollment, today, booked, session, full),
    }),
  }
}

fn days_to_show(
  study: Study,
  enrollment: Enrollment,
  today: Date,
  booked: Date?,
  session: Size,
  full: [Date],
) -> List<Date> {
  proved require session < study.protocol.sessions.size
  proved require if booked is some(day) {
    standing.may_come_next(study, enrollment, today, day, full)
  }

  claim every day: Date {
    result.has(day) == is_shown(study, enrollment, today, booked, session, day, full)
  }

  claim every i in 1..result.size { result[i - 1] < result[i] }
  claim if not enrollment.is_withdrawn and session >= enrollment.visits.size {
    every days: List<DayNumber> {
      if situations.is_way_to_finish(study, enrollment.attended(), today, days, full) {
        not result.is_empty()
      }
    }
  }

  if booked is some(day) and session > enrollment.visits.size {
    situations.window(study, enrollment.attended() + [day], today, session, full)
  } else {
    standing.offered_days(study, enrollment, today, session, full)
  }
}
