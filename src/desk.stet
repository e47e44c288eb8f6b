// The front desk's day: who can come, who has come, and who is next, across every study.
import fields
import time { Date }
import server/backend { Now, Staff }
import ../share/status { Urgency }
import ./access
import ./cohort { Cohort }
import ./enrollment { Enrollment }
import ./standing
import ./state { State, Study }

// One person and one of their sessions. `today` is the day at that study's lab.
pub data Slot {
  key id: Text,  // the enrollment's
  code: Text,
  name: Text,
  study: Text,
  session: Int,
  session_name: Text,
  today: Date,
}

pub data Due { slot: Slot, urgency: Urgency, last_day: Date, booked: Date? }
pub Due is fields.Fields

// `day` is the one that they've booked, or else the first of their window.
pub data Upcoming { slot: Slot, day: Date, is_booked: Bool }

// Today's places in a study that has a limit.
pub data StudyCount { key id: Text, title: Text, taken: Int, limit: Int }

// `waiting` has those who have begun, and are waiting for a place.
pub data Desk {
  due: List<Due> = [],
  arrived: List<Slot> = [],
  upcoming: List<Upcoming> = [],
  waiting: List<Slot> = [],
  counts: List<StudyCount> = [],
}

const days_ahead = 7

export query today(staff: Staff, db: State, now: Now) -> Desk {
  var desk = Desk {}
  for (study_id, study) in access.studies(db, staff) {
    cohort = Cohort(db, staff, study_id, study, now)
    if study.is_open and study.limit is some(limit) {
      desk.counts.push(StudyCount {
        id: study_id,
        title: study.details.title,
        taken: cohort.places.taken_on(cohort.today),
        limit,
      })
    }

    cohort.for_each((id, enrollment, full) => desk.add(study, id, enrollment, cohort.today, full))
  }

  desk.due.sort_by(due => (Int(due.urgency), due.last_day.day_number()))
  desk.upcoming.sort_by(upcoming => (upcoming.day.day_number(), not upcoming.is_booked))
  desk
}

fn Desk.add(edit self, study: Study, id: Str, enrollment: Enrollment, day: Date, full: [Date]) {
  // Someone is listed as due just when their window has today.
  claim if standing.may_come_next(study, enrollment, day, day, full) {
    @due.size == old @due.size + 1 and @due.last()?.slot.id == id
  } else {
    identical(@due, old @due)
  }

  for session, visit in enrollment.visits {
    if visit.day == day { @arrived.push(slot_for(study, id, enrollment, session, day)) }
  }

  next = enrollment.visits.size
  (first_day, last_day) = standing.next_ends(study, enrollment, day, full) else {
    if next > 0
        and not full.is_empty()
        and standing.status(study, enrollment, day, full) is :waiting {
      @waiting.push(slot_for(study, id, enrollment, next, day))
    }

    return
  }

  slot = slot_for(study, id, enrollment, next, day)
  booked = standing.valid_booking(study, enrollment, day, full)
  if first_day == day {
    urgency = urgency_of(last_day == day, booked == day, has_begun: next > 0)
    @due.push(Due { slot, urgency, last_day, booked })
  }

  // Someone who hasn't begun has no reason to come on their first day, unless they've booked it.
  expected = booked else first_day
  if 0 < time.days_between(day, expected) <= days_ahead and (next > 0 or booked is not none) {
    @upcoming.push(Upcoming { slot, day: expected, is_booked: booked is not none })
  }
}

table urgency_of(is_last_day: Bool, is_booked_today: Bool, has_begun: Bool) -> Urgency {
  true | _    | _    => :last_day
  _    | true | _    => :booked
  _    | _    | true => :in_window
  _    | _    | _    => :can_start
}

fn slot_for(study: Study, id: Str, enrollment: Enrollment, session: Size, day: Date) -> Slot {
  Slot {
    id,
    code: enrollment.contact.code,
    name: enrollment.contact.name,
    study: study.details.title,
    session,
    session_name: study.protocol.sessions[session],
    today: day,
  }
}
