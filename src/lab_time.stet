// What day it is at a study's lab. The server's own clock, and a participant's, may say otherwise.
import calls
import time { Date }
import tzdata
import ../share/study { Calendar, max_days }

pub fn today(calendar: Calendar, now: Moment) -> Date {
  zone = tzdata.load(calendar.zone) else panic("a zone is checked before it's saved")
  zone.to_local(now).date
}

pub fn check_calendar(calendar: Calendar) {
  length = time.days_between(calendar.first_day, calendar.last_day)
  if length < 0 {
    fail calls.invalid("The last day can't be before the first.", field: "last_day")
  }

  if length > max_days {
    fail calls.invalid("A study can run for up to five years.", field: "last_day")
  }

  if calendar.weekdays.is_empty() { fail calls.invalid("Choose at least one day of the week.") }
  if calendar.closed.size > max_days or calendar.weekdays.size > 7 {
    fail calls.invalid("That's more days than a study can have.")
  }

  if tzdata.load(calendar.zone) is none {
    fail calls.invalid("Choose a time zone from the list.", field: "zone")
  }
}
