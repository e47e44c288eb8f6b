// Claims about what two mutations save. Nothing calls this code.
//
// Each function only calls its mutation. If its claims stood on the mutation itself, they would
// hide that code from the proofs of the rules on each save.
import calls { Edit }
import time { Date }
import server/backend { Staff, Tx }
import ../share/protocol { Position }
import ../share/study { DayChanges, UsualDays }
import ./access
import ./amendments
import ./attendance
import ./enrollment { Enrollment, Note }
import ./lab_time
import ./roles { Role }
import ./state { State, Study }
import ./studies
import ./verdicts
import ./waiting

pub fn check_in_is_as_shown(
  staff: Staff,
  edit db: State,
  edit tx: Tx,
  id: Text,
  session: Position,
  day: Date,
  note: Note,
  is_day_chosen: Bool,
) {
  // No visit is saved for any day but the lab's today, unless the assistant chose that day.
  claim if succeeds {
    saved = access.enrollment(db, staff, id).visits
    every i in access.enrollment(old db, staff, id).visits.size..saved.size {
      saved[i].day
        == if is_day_chosen { day } else { attendance.lab_today(staff, old db, tx.now, id) }
    }
  }

  // The form says that they'll be waiting just when the record that's saved is. The others' places
  // are as they were, since a check-in displaces nobody.
  claim if succeeds
      and session >= access.enrollment(old db, staff, id).visits.size
      and attendance.preview(staff, old db, tx.now, id, session, day) returns shown {
    saved = access.enrollment(db, staff, id)
    shown.leaves_waiting
      == waiting.waits(old db, access.study(db, staff, saved.study_id), id, saved, tx.now)
  }

  proof unfold attendance.check_in
  was = access.enrollment(db, staff, id)
  study = access.study(db, staff, was.study_id)
  if not attendance.check_in(
    staff,
    edit db,
    edit tx,
    id,
    session,
    day,
    note,
    is_day_chosen,
  ).is_new {
    return
  }

  // This is the record as it was just before its days were held afresh.
  after = access.enrollment(db, staff, id)
  spec recorded = Enrollment { ..after, held: was.held }
  prove verdicts.adds_visit(was, recorded, day)
  prove verdicts.check_can_attend(
    study,
    was,
    session,
    day,
    lab_time.today(study.calendar, tx.now),
  ) returns _
  prove waiting.waits(old db, study, id, after, tx.now)
    == waiting.waits(old db, study, id, recorded, tx.now)
}

pub fn set_calendar_saves_as_sent(
  staff: Staff,
  edit db: State,
  edit tx: Tx,
  id: Text,
  days: DayChanges,
  change: Edit<UsualDays>,
  accepted_warning: Text,
) {
  // A lead's change is saved if the calendar that results is valid, unless it would hurt someone.
  claim if staff.role >= Role.lead.rank() and (old db).studies.row(id) is some(was) {
    if change.over(was.calendar.usual_days()) returns usual
        and usual.with_closed(days.over(was.calendar.closed)) returns sent
        and studies.check_calendar(sent) returns _ {
      if succeeds {
        identical(db.studies.row(id), some(Study { ..was, calendar: sent }))
      } else {
        not amendments.hurts_nobody(old db, staff, id, Study { ..was, calendar: sent }, tx.now)
      }
    }
  }

  // It closes and reopens the days that this lead changed, and every other stays as it was saved.
  claim if succeeds {
    (old db).studies.row(id) is some(was)
      and db.studies.row(id) is some(saved)
      and every day: Date {
        saved.calendar.closed.has(day)
          == (days.closed.has(day) or (was.calendar.closed.has(day) and not days.reopened.has(day)))
      }
  }

  _ = studies.set_calendar(staff, edit db, edit tx, id, days, change, accepted_warning)
}
