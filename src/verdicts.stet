// What it would mean to record a visit on some day. The check-in form shows this, and a check-in
// goes by it. `full` has the days that are full for the person.
import calls
import time { Date, DayNumber }
import server/backend { Now, Staff }
import ../share/protocol { Position }
import ./access
import ./enrollment { Enrollment, Visit }
import ./lab_time
import ./situations
import ./state { State, Study }
import ./waiting

pub type Verdict =
  | offered
  | harmless  // It wasn't offered, as when the lab opened specially, but leaves a way to finish.
  | was_harmless  // It left one at the time, so their later visits may just not be entered yet.
  | day_is_full  // This and the next weren't offered for lack of room.
  | no_room_later
  | breaks_rules
  | already_recorded
  | impossible

// Any day that keeps the rules may leave them waiting.
pub data Preview { verdict: Verdict, leaves_waiting: Bool = false }

pub fn preview(
  staff: Staff,
  db: State,
  now: Now,
  id: Str,
  session: Position,
  day: Date,
) -> Preview {
  // It says that they'll be waiting just when their record would be, with this visit added.
  claim if access.enrollment(db, staff, id) returns was
      and db.studies.row(was.study_id) is some(study) {
    today = lab_time.today(study.calendar, now)
    succeeds
      and if check_can_attend(study, was, session, day, today) returns _ {
        every recorded: Enrollment {
          if adds_visit(was, recorded, day) {
            result.leaves_waiting == waiting.waits(db, study, id, recorded, now)
          }
        }
      } else {
        not result.leaves_waiting
      }
  }

  enrollment = access.enrollment(db, staff, id)
  if session < enrollment.visits.size { return Preview { verdict: :already_recorded } }
  study = access.study(db, staff, enrollment.study_id)
  today = lab_time.today(study.calendar, now)
  check_can_attend(study, enrollment, session, day, today) catch _ {
    return Preview { verdict: :impossible }
  }

  full = access.full_days(db, study, id, enrollment, now)
  visited = Enrollment { ..enrollment, visits: enrollment.visits + [Visit { day, by: staff.id }] }
  prove every recorded: Enrollment {
    if adds_visit(enrollment, recorded, day) {
      waiting.waits(db, study, id, recorded, now) == waiting.waits(db, study, id, visited, now)
    }
  } by {
    waiting.waiting_goes_by_days(db, study, id, recorded, visited, now)
  }

  Preview {
    verdict: verdict_on(study, enrollment, day, today, full),
    leaves_waiting: waiting.is_waiting(db, study, id, visited, now),
  }
}

// Nothing else about a record bears on whether they're waiting.
pub spec fn adds_visit(was: Enrollment, now: Enrollment, day: Date) -> Bool {
  now.visits.size == was.visits.size + 1
    and now.visits[was.visits.size].day == day
    and (every i in 0..was.visits.size { now.visits[i].day == was.visits[i].day })
    and identical(now.held, was.held)
    and now.study_id == was.study_id
    and now.is_withdrawn == was.is_withdrawn
}

fn verdict_on(
  study: Study,
  enrollment: Enrollment,
  day: Date,
  today: Date,
  full: [Date],
) -> Verdict {
  require enrollment.visits.size < study.protocol.sessions.size and day <= today

  // It says that they won't finish just when, seen from the day of the visit, there's no way to.
  claim (result is :breaks_rules) == not any days: List<DayNumber> {
    situations.is_way_to_finish(study, enrollment.attended() + [day], day, days, [])
  }

  if within_window(study, enrollment, day, today, full) is some(verdict) { return verdict }
  attended = enrollment.attended() + [day]
  if situations.can_finish(study, attended, today) { return :harmless }
  if situations.can_finish(study, attended, day) { :was_harmless } else { :breaks_rules }
}

// The verdict on a day that the rules alone would offer, and none for any other. A check-in needs
// no more than this. Today is judged with places, and an earlier day without.
pub fn within_window(
  study: Study,
  enrollment: Enrollment,
  day: Date,
  today: Date,
  full: [Date],
) -> Verdict? {
  attended = enrollment.attended()
  if day != today {
    return if situations.is_offered(study, attended, day) { :offered } else { none }
  }

  if situations.is_offered(study, attended, today, full) { return :offered }
  if not situations.is_offered(study, attended, today) { return none }
  if full.has(day) { :day_is_full } else { :no_room_later }
}

// Refuses a visit that can't be recorded, whatever the reason that's given for it.
pub fn check_can_attend(
  study: Study,
  enrollment: Enrollment,
  session: Position,
  day: Date,
  today: Date,
) {
  claim succeeds
    == (not enrollment.is_withdrawn
      and session == enrollment.visits.size
      and session < study.protocol.sessions.size
      and (enrollment.visits.last()?.day else day) <= day <= today)

  (names, next) = (study.protocol.sessions, enrollment.visits.size)
  if enrollment.is_withdrawn { fail calls.invalid("They've withdrawn from this study.") }
  if session >= names.size { fail calls.invalid("There's no such session.") }
  if session != next {
    fail calls.invalid("They have to be checked in for {names[next]} first.")
  }

  if day > today {
    fail calls.invalid("That day hasn't come yet.", field: "day")
  }

  if enrollment.visits.last() is some(previous) and day < previous.day {
    fail calls.invalid("That's before they came for {names[next - 1]}.", field: "day")
  }
}
