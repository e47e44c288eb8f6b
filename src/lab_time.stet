// What day it is at a study's lab. The server's own clock, and a participant's, may say otherwise.
import time { Date }
import tzdata
import ../share/study { Calendar }

pub fn today(calendar: Calendar, now: Moment) -> Date {
  zone = tzdata.load(calendar.zone) else panic("a zone is checked before it's saved")
  zone.to_local(now).date
}
