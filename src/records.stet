// One participant's whole record, as staff see it.
import time { Date }
import server/backend { Now, Staff }
import ../share/protocol { Position }
import ./access
import ./account
import ./booking
import ./enrollment { Contact, Event }
import ./outlook { Outlook }
import ./state { State }

// `by` is a name.
pub data HistoryLine { at: Moment, by: Text, event: Event, note: Text }

pub data Record {
  study_id: Text,
  revision: Int,
  contact: Contact,
  outlook: Outlook,
  history: List<HistoryLine>,
}

export query get(staff: Staff, db: State, now: Now, id: Text) -> Record {
  claim if succeeds {
    db.enrollments.row(id) is some(stored)
      and db.studies.row(result.study_id) is some(study)
      and result.study_id == access.read_as_staff(staff, stored).study_id
      and result.outlook.shows(study, access.read_as_staff(staff, stored), now)
  }

  enrollment = access.enrollment(db, staff, id)
  Record {
    study_id: enrollment.study_id,
    revision: enrollment.revision(),
    contact: enrollment.contact,
    outlook: Outlook(access.study(db, staff, enrollment.study_id), id, enrollment, now),
    history: enrollment.history.map(entry => HistoryLine {
      at: entry.at,
      by: account.name_of(db, entry.by),
      event: entry.event,
      note: entry.note,
    }),
  }
}

export mutation book(
  staff: Staff,
  edit db: State,
  now: Now,
  id: Text,
  session: Position,
  day: Date?,
) {
  enrollment = access.enrollment(db, staff, id)
  study = access.study(db, staff, enrollment.study_id)
  db.put_enrollment(id, booking.with_booking(study, enrollment, session, day, now))
}
