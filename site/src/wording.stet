// How the screens put days and problems into words.
import locale
import time { Date }
import ../../share/protocol { day_count, days_text }
import ../../src/standing { Problem }

// Such as "Thu, Mar 4". It has the year too, unless that's this year.
pub fn day_text(day: Date, today: Date) -> Text {
  style = if day.year == today.year { locale.date(day, :month_and_day) } else { locale.date(day) }
  "{locale.date(day, :short_weekday)}, {style}"
}

// Such as "3 of 4", or just "3" if there's no limit.
pub fn count_text(taken: Int, limit: Int?) -> Text {
  if limit is some(places) { "{taken} of {places}" } else { "{taken}" }
}

// `tone` is the class that colors a day or a badge.
pub table Fullness | label: Str | tone: Literal {
  has_room         | ""         | ""
  full             | "Full"     | "warning"
  overfull         | "Overfull" | "danger"
}

pub fn fullness(taken: Int, limit: Int?) -> Fullness {
  places = limit else return :has_room
  if taken < places { :has_room } else if taken == places { :full } else { :overfull }
}

pub fn problem_text(problem: Problem, today: Date) -> Text {
  match problem {
    :broke_gap(gap) => "{gap.to} was {day_count(gap.days_apart)} after {gap.from}, and had to be {days_text(gap.least, gap.most)}."
    :missed(window) => "The last day for {window.session} was {day_text(window.last_day, today)}."
    :no_days_left => "No open days fit the sessions that are left."
  }
}
