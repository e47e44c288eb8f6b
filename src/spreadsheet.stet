// A study's visits as a CSV file, for analysis. It has participants' IDs, and not their names.
import csv
import time
import server/backend { Now, Staff }
import ./access
import ./cohort { Cohort }
import ./enrollment { Enrollment }
import ./standing
import ./state { State }

const headings: List<Text> = [
  "participant", "status", "session", "date", "days_since_first", "was_offered",
]

// There's a row for each participant and session. One that wasn't attended has no date.
export query of_study(staff: Staff, db: State, now: Now, study_id: Text) -> Text {
  study = access.study(db, staff, study_id)
  cohort = Cohort(db, staff, study_id, study, now)
  var sheet = csv.Writer.for_people(',')  // This puts a ' before whatever could run as a formula.
  sheet.write_row(headings)
  cohort.for_each((_, enrollment, full) => {
    status = standing.status(study, enrollment, cohort.today, full)
    for session, name in study.protocol.sessions {
      about: List<Text> = [masked(enrollment.contact.code), status.name, masked(name)]
      sheet.write_row(about + visit_cells(enrollment, session))
    }
  })

  // Without this mark at the start, Excel misreads letters that aren't ASCII.
  "\u{feff}{unmasked(sheet.take_text())}"
}

// The writer would also double a ' that looks like one of its own, as in '007. So each that was
// typed goes through it behind a letter, which is never where the writer puts one.
fn masked(cell: Str) -> Text { cell.replace("'", "x'") }

fn unmasked(text: Str) -> Text { text.replace("x'", "'") }

fn visit_cells(enrollment: Enrollment, session: Int) -> List<Text> {
  visit = enrollment.visits.get(session) else return ["", "", ""]
  days_since_first = time.days_between(enrollment.visits[0].day, visit.day)
  ["{visit.day}", "{days_since_first}", if visit.was_offered { "yes" } else { "no" }]
}
