// What a participant can do for themselves.
import time { Date }
import server/backend { Now, User }
import server/private_rows { Private }
import ../share/protocol { Position }
import ./access
import ./access { OwnEnrollment }
import ./booking
import ./outlook { Outlook }
import ./state { State, no_account }

// Studies that they still have to come back for are first.
export query outlooks(user: User, db: State, now: Now) -> List<Outlook> {
  claim if succeeds {
    every outlook in result {
      db.enrollments.row(outlook.id) is some(stored)
        and access.read_own(user, stored) is some(enrollment)
        and db.studies.row(enrollment.study_id) is some(study)
        and outlook.shows(
          study,
          enrollment,
          now,
          access.full_days(db, study, outlook.id, enrollment, now),
        )
    }
  }

  claim if succeeds and user.id != no_account {
    every id: Text {
      if db.enrollments.row(id)?.owner == user.id { result.any(outlook => outlook.id == id) }
    }
  }

  access.own_enrollments(db, user)
    .map(own => Outlook(own.study, own.id, own.enrollment, now, full_days(db, own, now)))
    .sorted_by(outlook => not outlook.status.is_active())
}

export mutation book(
  user: User,
  edit db: State,
  now: Now,
  id: Text,
  session: Position,
  day: Date?,
) {
  // Their own enrollment gets the booking that `with_booking` allows, and nothing else changes.
  claim if access.own_enrollment(old db, user, id) returns own {
    if booking.with_booking(
      own.study,
      own.enrollment,
      session,
      day,
      now,
      full_days(old db, own, now),
    ) returns booked {
      succeeds and identical(db.enrollments.row(id), some(Private(user.id, booked)))
    } else {
      fails
    }
  } else {
    fails
  }

  claim db.enrollments.differs_only_at(old db.enrollments, id)
  claim identical(db.studies, old db.studies) and identical(db.names, old db.names)

  own = access.own_enrollment(db, user, id)
  full = full_days(db, own, now)
  db.put_enrollment(id, booking.with_booking(own.study, own.enrollment, session, day, now, full))
}

pub fn full_days(db: State, own: OwnEnrollment, now: Moment) -> List<Date> {
  access.full_days(db, own.study, own.id, own.enrollment, now)
}
