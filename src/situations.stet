// Windows for a study as it's saved. This turns its dates into the day numbers that windows.stet
// works in, and back, and claims that nothing is lost on the way.
//
// `full` has the days that are full for the person. With none, the rules alone decide.
import time { Date, DayNumber }
import ../share/study { Calendar }
import ./schedule { OpenDays, Situation }
import ./state { Study }
import ./windows

// Whether `days` is a way to finish `study` within its rules, for someone who has come on the days
// in `attended`. It has a day for each session.
pub spec fn is_way_to_finish(
  study: Study,
  attended: [Date],
  today: Date,
  days: [DayNumber],
  full: [Date],
) -> Bool {
  days.size == study.protocol.sessions.size
    and (every i in 0..attended.size { days[i] == attended[i].day_number() })
    and (every i in attended.size..days.size {
      days[i] >= today.day_number() and is_free(study, full, Date.from_day_number(days[i]))
    })
    and (every i in 1..days.size { days[i - 1] <= days[i] })
    and every gap in study.protocol.gaps {
      days[gap.to] - days[gap.from] >= gap.least
        and if gap.most is some(most) { days[gap.to] - days[gap.from] <= most }
    }
}

spec fn is_free(study: Study, full: [Date], day: Date) -> Bool {
  study.calendar.is_open_on(day) and not full.has(day)
}

// Whether they could come to `session` on `day`, and still finish within the rules.
pub spec fn can_come(
  study: Study,
  attended: [Date],
  today: Date,
  session: Size,
  day: Date,
  full: [Date],
) -> Bool {
  any days: List<DayNumber> {
    is_way_to_finish(study, attended, today, days, full) and days[session] == day.day_number()
  }
}

pub fn can_finish(study: Study, attended: [Date], today: Date, full: [Date] = []) -> Bool {
  require attended.size <= study.protocol.sessions.size
  claim result == any days: List<DayNumber> { is_way_to_finish(study, attended, today, days, full) }

  windows.can_finish(situation(study, attended, today, full))
}

pub fn window(
  study: Study,
  attended: [Date],
  today: Date,
  session: Size,
  full: [Date],
) -> List<Date> {
  require attended.size <= session < study.protocol.sessions.size

  // Any day that's offered leaves all of the remaining sessions possible.
  claim every day in result {
    any days: List<DayNumber> {
      is_way_to_finish(study, attended, today, days, full) and days[session] == day.day_number()
    }
  }

  // No such day is held back.
  claim every days: List<DayNumber> {
    if is_way_to_finish(study, attended, today, days, full) {
      result.has(Date.from_day_number(days[session]))
    }
  }

  // Nobody is offered a day that has passed, one on which the lab is closed, or a full one.
  claim every day in result {
    day >= today and study.calendar.is_open_on(day) and not full.has(day)
  }

  // The page takes the first and last of them, and joins those in between into runs.
  claim every i in 1..result.size { result[i - 1] < result[i] }

  windows.window(situation(study, attended, today, full), session)
    .map(day => Date.from_day_number(day))
}

// Returns the first and last days of their next session's window.
pub fn next_ends(study: Study, attended: [Date], today: Date, full: [Date] = []) -> (Date, Date)? {
  require attended.size < study.protocol.sessions.size
  spec next = attended.size
  claim if result is some((first, last)) {
    can_come(study, attended, today, next, first, full)
      and can_come(study, attended, today, next, last, full)
  }

  claim every day: Date {
    if can_come(study, attended, today, next, day, full) {
      result is some((first, last)) and first <= day <= last
    }
  }

  (first, last) = try windows.ends(situation(study, attended, today, full), attended.size)
  (Date.from_day_number(first), Date.from_day_number(last))
}

// Whether `day` is in their next session's window, or was when that day began.
pub fn is_offered(study: Study, attended: [Date], day: Date, full: [Date] = []) -> Bool {
  require attended.size < study.protocol.sessions.size
  claim result == any days: List<DayNumber> {
    is_way_to_finish(study, attended, day, days, full) and days[attended.size] == day.day_number()
  }

  windows.is_offered(situation(study, attended, day, full), attended.size, day.day_number())
}

// Whether coming on the days in `planned`, one for each remaining session, is a way to finish.
pub spec fn is_plan(
  study: Study,
  attended: [Date],
  today: Date,
  planned: [Date],
  full: [Date],
) -> Bool {
  attended.size + planned.size == study.protocol.sessions.size and any days: List<DayNumber> {
    is_way_to_finish(study, attended, today, days, full)
      and every i in 0..planned.size { days[attended.size + i] == planned[i].day_number() }
  }
}

// The same, by the rules alone.
pub fn keeps_rules(study: Study, attended: [Date], today: Date, planned: [Date]) -> Bool {
  claim result == is_plan(study, attended, today, planned, [])

  attended.size + planned.size == study.protocol.sessions.size
    and planned.all(day => day >= today and study.calendar.is_open_on(day))
    and can_finish(study, attended + planned, today)
}

// Returns the last day of each remaining session's window. Together they're a way to finish.
pub fn last_days(study: Study, attended: [Date], today: Date, full: [Date]) -> List<Date>? {
  require attended.size <= study.protocol.sessions.size
  claim if result is some(found) { is_plan(study, attended, today, found, full) }
  claim every days: List<DayNumber> {
    if is_way_to_finish(study, attended, today, days, full) {
      result is some(found)
        and every i in 0..found.size { days[attended.size + i] <= found[i].day_number() }
    }
  }

  latest = try situation(study, attended, today, full).latest()
  latest[attended.size..].map(day => Date.from_day_number(day))
}

fn situation(study: Study, attended: [Date], today: Date, full: [Date]) -> Situation {
  require attended.size <= study.protocol.sessions.size
  claim result.session_count == study.protocol.sessions.size
    and result.attended.size == attended.size
  claim every days: List<DayNumber> {
    result.is_finished_by(days) == is_way_to_finish(study, attended, today, days, full)
  }

  Situation {
    session_count: study.protocol.sessions.size,
    gaps: study.protocol.gaps,
    open: open_days(study.calendar, full),
    attended: attended.map(day => day.day_number()),
    today: today.day_number(),
  }
}

fn open_days(calendar: Calendar, full: [Date]) -> OpenDays {
  claim every day: DayNumber {
    result.has(day)
      == (calendar.is_open_on(Date.from_day_number(day))
        and not full.has(Date.from_day_number(day)))
  }

  OpenDays(
    calendar.first_day.day_number(),
    calendar.last_day.day_number(),
    calendar.weekdays.map(weekday => weekday.number),
    calendar.closed.map(day => Int(day.day_number())) + full.map(day => Int(day.day_number())),
  )
}
