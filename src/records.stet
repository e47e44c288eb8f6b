// One participant's whole record, as staff see it.
import time { Date }
import server/backend { Now, Staff }
import server/http
import server/members { Members }
import server/private_rows { Private }
import ../share/protocol { Position }
import ./access
import ./account
import ./account { Author }
import ./booking
import ./enrollment { Contact, Event }
import ./outlook { Outlook }
import ./state { State, database }

pub data HistoryLine { at: Moment, by: Author, event: Event, note: Text }

pub data Record {
  study_id: Text,
  revision: Int,
  contact: Contact,
  outlook: Outlook,
  history: List<HistoryLine>,
}

// The accounts' addresses aren't in the State, and a query that's given the State can't read them.
export query get(staff: Staff, request: http.Request, now: Now, id: Text) -> Record {
  accounts = database.members()
  database.read(request, db => record(staff, db, accounts, now, id))
}

fn record(staff: Staff, db: State, accounts: Members, now: Now, id: Str) -> Record {
  claim if succeeds {
    db.enrollments.row(id).map(stored => access.read_as_staff(staff, stored)) is some(saved)
      and db.studies.row(result.study_id) is some(study)
      and result.study_id == saved.study_id
      and result.outlook.shows(study, saved, now, access.full_days(db, study, id, saved, now))
  }

  enrollment = access.enrollment(db, staff, id)
  study = access.study(db, staff, enrollment.study_id)
  Record {
    study_id: enrollment.study_id,
    revision: enrollment.revision(),
    contact: enrollment.contact,
    outlook: Outlook(study, id, enrollment, now, access.full_days(db, study, id, enrollment, now)),
    history: enrollment.history.map(entry => HistoryLine {
      at: entry.at,
      by: account.author(db, accounts, entry.by),
      event: entry.event,
      note: entry.note,
    }),
  }
}

export mutation book(
  staff: Staff,
  edit db: State,
  now: Now,
  id: Text,
  session: Position,
  day: Date?,
) {
  // They get the booking that `with_booking` allows.
  claim if succeeds {
    (old db).enrollments.row(id) is some(stored)
      and access.enrollment(old db, staff, id) returns was
      and db.studies.row(was.study_id) is some(rules)
      and booking.with_booking(
        rules,
        was,
        session,
        day,
        now,
        access.full_days(old db, rules, id, was, now),
      ) returns booked
      and identical(db.enrollments.row(id), some(Private(stored.owner, booked)))
  }

  // Nobody else's days change.
  claim db.enrollments.differs_only_at(old db.enrollments, id)
    and identical(db.studies, old db.studies)

  enrollment = access.enrollment(db, staff, id)
  study = access.study(db, staff, enrollment.study_id)
  full = access.full_days(db, study, id, enrollment, now)
  db.put_enrollment(id, booking.with_booking(study, enrollment, session, day, now, full))
}
