// Turns a study and someone's dates into the day numbers that windows are worked out in, and back.
import time { Date }
import ./schedule { OpenDays, Situation }
import ./state { Study }
import ./windows

pub fn situation(study: Study, attended: [Date], today: Date) -> Situation {
  calendar = study.calendar
  Situation {
    session_count: study.protocol.sessions.size,
    gaps: study.protocol.gaps,
    open: OpenDays {
      first: calendar.first_day.day_number(),
      last: calendar.last_day.day_number(),
      weekdays: calendar.weekdays.map(weekday => weekday.number),
      closed: calendar.closed.map(day => Int(day.day_number())),
    },
    attended: attended.map(day => day.day_number()),
    today: today.day_number(),
  }
}

pub fn can_finish(study: Study, attended: [Date], today: Date) -> Bool {
  windows.can_finish(situation(study, attended, today))
}

pub fn window(study: Study, attended: [Date], today: Date, session: Size) -> List<Date> {
  // Nobody is offered a day that has passed, or one on which the lab is closed.
  claim if session >= attended.size {
    every day in result { day >= today and study.calendar.is_open_on(day) }
  }

  windows.window(situation(study, attended, today), session).map(day => Date.from_day_number(day))
}

// Whether `day` is in their next session's window, or was when that day began.
pub fn is_offered(study: Study, attended: [Date], day: Date) -> Bool {
  windows.is_offered(situation(study, attended, day), attended.size, day.day_number())
}
