// Whether a participant can still finish within the rules, and if not, why. `full` has the days
// that are full for them.
import time { Date, DayNumber }
import ../share/protocol { Gap }
import ../share/status { Status }
import ./enrollment { Enrollment }
import ./situations
import ./state { Study }

pub fn status(study: Study, enrollment: Enrollment, today: Date, full: [Date]) -> Status {
  // Someone is shown as within the rules just when there's a way for them to finish within them.
  claim if not enrollment.is_withdrawn {
    (result is :on_track | :not_started | :waiting | :finished) == any days: List<DayNumber> {
      situations.is_way_to_finish(study, enrollment.attended(), today, days, [])
    }
  }

  // Of those, they're waiting just when every way has a full day.
  claim if not enrollment.is_withdrawn {
    (result is :on_track | :not_started | :finished) == any days: List<DayNumber> {
      situations.is_way_to_finish(study, enrollment.attended(), today, days, full)
    }
  }

  claim (result is :withdrawn) == enrollment.is_withdrawn

  // Nobody is shown as finished while they have a session left, or as not started once they've
  // come.
  claim if not enrollment.is_withdrawn {
    (result is :finished | :finished_outside)
      == (enrollment.visits.size == study.protocol.sessions.size)
  }

  claim if result is :on_track | :not_started {
    (result is :not_started) == enrollment.visits.is_empty()
  }

  if enrollment.is_withdrawn { return :withdrawn }
  (attended, done) = (enrollment.attended(), enrollment.visits.size)
  is_possible = situations.can_finish(study, attended, today, full)
  if not is_possible and not full.is_empty() and situations.can_finish(study, attended, today) {
    return :waiting
  }

  status_of(is_possible, has_begun: done > 0, has_ended: done == study.protocol.sessions.size)
}

table status_of(is_possible: Bool, has_begun: Bool, has_ended: Bool) -> Status {
  true  | _     | true  => :finished
  false | _     | true  => :finished_outside
  true  | true  | false => :on_track
  true  | false | false => :not_started
  false | _     | false => :cannot_finish
}

// Whether `day` belongs in their window for `session`. The claims about what's shown and booked all
// rest on this.
pub spec fn may_come(
  study: Study,
  enrollment: Enrollment,
  today: Date,
  session: Size,
  day: Date,
  full: [Date],
) -> Bool {
  not enrollment.is_withdrawn
    and enrollment.visits.size <= session < study.protocol.sessions.size
    and situations.can_come(study, enrollment.attended(), today, session, day, full)
}

pub spec fn may_come_next(
  study: Study,
  enrollment: Enrollment,
  today: Date,
  day: Date,
  full: [Date],
) -> Bool {
  may_come(study, enrollment, today, enrollment.visits.size, day, full)
}

// The days on which they can come to `session`. There are none once they've attended it.
pub fn offered_days(
  study: Study,
  enrollment: Enrollment,
  today: Date,
  session: Size,
  full: [Date],
) -> List<Date> {
  claim every day: Date {
    result.has(day) == may_come(study, enrollment, today, session, day, full)
  }

  claim every day in result {
    day >= today and study.calendar.is_open_on(day) and not full.has(day)
  }

  claim every i in 1..result.size { result[i - 1] < result[i] }

  if enrollment.is_withdrawn { return [] }
  if not (enrollment.visits.size <= session < study.protocol.sessions.size) { return [] }
  situations.window(study, enrollment.attended(), today, session, full)
}

// The first and last days on which they can come to their next session.
pub fn next_ends(study: Study, enrollment: Enrollment, today: Date, full: [Date]) -> (Date, Date)? {
  claim if result is some((first, last)) {
    may_come_next(study, enrollment, today, first, full)
      and may_come_next(study, enrollment, today, last, full)
  }

  claim every day: Date {
    if may_come_next(study, enrollment, today, day, full) {
      result is some((first, last)) and first <= day <= last
    }
  }

  if has_next(study, enrollment) {
    situations.next_ends(study, enrollment.attended(), today, full)
  } else {
    none
  }
}

// Whether they can come to their next session on `day`.
pub fn is_on_offer(
  study: Study,
  enrollment: Enrollment,
  today: Date,
  day: Date,
  full: [Date],
) -> Bool {
  claim result == may_come_next(study, enrollment, today, day, full)

  has_next(study, enrollment)
    and day >= today
    and situations.is_offered(study, enrollment.attended(), day, full)
}

fn has_next(study: Study, enrollment: Enrollment) -> Bool {
  not enrollment.is_withdrawn and enrollment.visits.size < study.protocol.sessions.size
}

// Their booked day, unless it has lapsed, as it does once it has left the window.
pub fn valid_booking(study: Study, enrollment: Enrollment, today: Date, full: [Date]) -> Date? {
  claim result
    == if enrollment.booked is some(day) and may_come_next(study, enrollment, today, day, full) {
      some(day)
    } else {
      none
    }

  day = try enrollment.booked
  if is_on_offer(study, enrollment, today, day, full) { day } else { none }
}

pub type Problem =
  | broke_gap(BrokenGap)
  | missed(MissedWindow)
  | no_days_left  // No gap is broken yet, but the days that they came on leave no way to go on.

pub data BrokenGap { from: Text, to: Text, days_apart: Int, least: Int, most: Int? }
pub data MissedWindow { session: Text, last_day: Date }

// Returns none if they have kept the rules, and can go on keeping them, or if they've withdrawn.
pub fn problem(study: Study, enrollment: Enrollment, today: Date) -> Problem? {
  claim (result is none)
    == (enrollment.is_withdrawn or any days: List<DayNumber> {
      situations.is_way_to_finish(study, enrollment.attended(), today, days, [])
    })

  attended = enrollment.attended()
  if enrollment.is_withdrawn or situations.can_finish(study, attended, today) { return none }
  if first_broken(study, attended) is some(found) { return :broke_gap(found) }

  // This is the window that they had before any of it went by.
  (_, last_day) =
    next_ends(study, enrollment, study.calendar.first_day, []) else return :no_days_left
  :missed(MissedWindow { session: study.protocol.sessions[attended.size], last_day })
}

fn first_broken(study: Study, attended: [Date]) -> BrokenGap? {
  for gap in study.protocol.gaps {
    if broken(study, gap, attended) is some(found) { return found }
  }

  none
}

fn broken(study: Study, gap: Gap, attended: [Date]) -> BrokenGap? {
  days_apart = time.days_between(try attended.get(gap.from), try attended.get(gap.to))
  if gap.least <= days_apart <= (gap.most else days_apart) { return none }
  names = study.protocol.sessions
  BrokenGap {
    from: names[gap.from],
    to: names[gap.to],
    days_apart,
    least: gap.least,
    most: gap.most,
  }
}
