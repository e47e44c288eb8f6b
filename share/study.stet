// How a study describes itself, and the days on which it sees participants.
import time { Date }
import ./lists { without }

// A form shows the message that follows each `where`.
pub type Title = Text
  where not it.is_blank() and it.char_count() <= 100, "Enter a title of up to 100 characters."

pub type Directions = Text where it.char_count() <= 1_000, "Keep this to 1,000 characters."

// `directions` tells participants where to come, and whom to ask.
pub data Details { title: Title, directions: Directions = "" }

// How many people a study can see in a day.
pub type Limit = Int where 1 <= it <= 500, "Enter a number from 1 to 500, or leave this blank."

// Five years. A window is worked out a day at a time, so this limits the work.
pub const max_days = 1_827

// `number` is as `Date.weekday` gives it.
pub table Weekday | number: Int | label: Str {
  monday          | 1           | "Mon"
  tuesday         | 2           | "Tue"
  wednesday       | 3           | "Wed"
  thursday        | 4           | "Thu"
  friday          | 5           | "Fri"
  saturday        | 6           | "Sat"
  sunday          | 7           | "Sun"
}

// `zone` is the lab's time zone, which decides when one day ends and the next begins. `closed` has
// single days, such as holidays.
pub data Calendar {
  first_day: Date,
  last_day: Date,
  zone: Text,
  weekdays: List<Weekday> = Weekday.all,
  closed: List<Date> = [],
}

pub fn Calendar.is_open_on(self, day: Date) -> Bool {
  @first_day <= day <= @last_day
    and @weekdays.any(weekday => weekday.number == day.weekday())
    and not @closed.has(day)
}

// A calendar, apart from its closed days.
pub data UsualDays { first_day: Date, last_day: Date, zone: Text, weekdays: List<Weekday> }

pub fn Calendar.usual_days(self) -> UsualDays {
  UsualDays { first_day: @first_day, last_day: @last_day, zone: @zone, weekdays: @weekdays }
}

pub fn UsualDays.with_closed(self, closed: [Date]) -> Calendar {
  Calendar { first_day: @first_day, last_day: @last_day, zone: @zone, weekdays: @weekdays, closed }
}

// The single days that one lead has changed. A save has these, and never all the closed days, so
// that it can't undo what another lead has done to the rest.
pub data DayChanges { closed: List<Date> = [], reopened: List<Date> = [] }

pub fn DayChanges.between(was: [Date], now: [Date]) -> DayChanges {
  DayChanges { closed: without(now, was), reopened: without(was, now) }
}

// The changes that would take these back.
pub fn DayChanges.undone(self) -> DayChanges { DayChanges { closed: @reopened, reopened: @closed } }

// Returns the days that are closed once these changes are made.
pub fn DayChanges.over(self, closed: [Date]) -> List<Date> {
  claim every day: Date {
    result.has(day) == (@closed.has(day) or (closed.has(day) and not @reopened.has(day)))
  }

  Set.of(without(closed, @reopened) + @closed).keys()
}
