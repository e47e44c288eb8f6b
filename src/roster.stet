// Everyone in a study, as staff see them.
import fields
import time { Date }
import server/backend { Now, Staff }
import ../share/status { Status }
import ./access
import ./cohort { Cohort }
import ./enrollment { Enrollment }
import ./standing
import ./standing { Problem }
import ./state { State, Study, code_key }

pub data RosterRow {
  key id: Text,
  code: Text,
  name: Text,
  status: Status,
  problem: Problem?,
  attended: List<Date>,
  next: Text,                // the next session's name, if there is one
  offered_soon: List<Date>,  // the part of its window that's in the next two weeks
  booked: Date?,
  lacks_holds: Bool,  // They're on track in a limited study, but hold nothing.
  first_day: Date?,   // the start of its window
  last_day: Date?,    // and the end
}

pub RosterRow is fields.Fields

// `next_code` is an ID to suggest for the next person who's enrolled.
pub data Roster { rows: List<RosterRow>, next_code: Text }

export query of_study(staff: Staff, db: State, now: Now, study_id: Text) -> Roster {
  study = access.study(db, staff, study_id)
  cohort = Cohort(db, staff, study_id, study, now)
  rows = cohort.map((id, enrollment, full) => row(study, id, enrollment, cohort.today, full))
  Roster { next_code: free_code_after(db, study_id, rows.last()?.code else "P000"), rows }
}

pub fn row(study: Study, id: Str, enrollment: Enrollment, today: Date, full: [Date]) -> RosterRow {
  claim result.id == id and result.status == standing.status(study, enrollment, today, full)
  claim every day in result.offered_soon {
    standing.may_come_next(study, enrollment, today, day, full)
  }

  claim every day: Date {
    if standing.may_come_next(study, enrollment, today, day, full)
        and today.plus_days(13) is some(last)
        and day <= last {
      result.offered_soon.has(day)
    }
  }

  claim result.first_day == standing.next_ends(study, enrollment, today, full)?.0
  claim result.last_day == standing.next_ends(study, enrollment, today, full)?.1

  next = enrollment.visits.size
  status = standing.status(study, enrollment, today, full)
  ends = standing.next_ends(study, enrollment, today, full)
  last_day = ends?.1

  // A day after the window's end is slow to rule out, since that may search the whole calendar.
  two_weeks = today.through(today.plus_days(13) else today)
  candidates = two_weeks.filter(day => last_day is some(last) and day <= last)
  RosterRow {
    id,
    code: enrollment.contact.code,
    name: enrollment.contact.name,
    status,
    problem: standing.problem(study, enrollment, today),
    attended: enrollment.attended(),
    next: study.protocol.sessions.get(next) else "",
    offered_soon: candidates.filter(
      day => standing.is_on_offer(study, enrollment, today, day, full)
    ),
    booked: standing.valid_booking(study, enrollment, today, full),
    lacks_holds: study.limit is not none
      and status is :on_track
      and enrollment.holds(today).is_empty(),
    first_day: ends?.0,
    last_day,
  }
}

// Counts on from `latest`, past any ID that's in use in the study or was erased from it.
fn free_code_after(db: State, study_id: Str, latest: Str) -> Text {
  var code = code_after(latest)
  while not code.is_empty() {
    key = code_key(study_id, code)
    if db.enrollments.count_by(it => it.code, key) == 0 and not db.erased_codes.has(key) { break }
    code = code_after(code)
  }

  code
}

// Adds 1 to the number that a code ends with. Returns "" if it doesn't end with one.
fn code_after(code: Str) -> Text {
  start = code.bytes.find_last_where(byte => not byte.is_digit()).map(at => at + 1) else 0
  number = code[start..].to_int()?.checked_add(1) else return ""
  "{code[..start]}{number.zero_pad(code.size - start)}"
}

expect code_after("P009") == "P010" and code_after("99") == "100" and code_after("É-1") == "É-2"
expect code_after("pilot") == "" and code_after("Zoé") == ""
