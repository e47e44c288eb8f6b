// One participant's past week and next two, as a row of small squares.
import locale
import time { Date }
import ../../share/study { Calendar, Weekday }
import ../../src/roster { RosterRow }
import ./wording { day_text }

fn strip_days(today: Date) -> List<Date> {
  (today.plus_days(-7) else today).through(today.plus_days(13) else today)
}

// The row's other cells say the same in words, so a screen reader skips this.
pub view DayStrip(row: RosterRow, calendar: Calendar, today: Date) {
  <div class="strip" aria-hidden="true">
    for day in strip_days(today) key day.day_number() {
      visit = row.attended.find_last_where(it => it == day)
      <span
        class.attended={visit is not none}
        class.offered={row.offered_soon.has(day)}
        class.booked={row.booked == day}
        class.shut={not calendar.is_open_on(day)}
        class.today={day == today}
        data-tip={day_text(day, today)}
      >
        if visit is some(session) { {session + 1} }
      </span>
    }
  </div>
}

pub view StripHeading(today: Date) {
  live days = strip_days(today)

  <div class="strip heading" role="img" aria-label="The past week and the next two">
    for at, day in @days key day.day_number() {
      // A month's name is wider than a day, so one that ends with the first day is pushed left.
      <span class.today={day == today} class.ends-month={at == 0 and @days[1].day == 1}>
        <span class="month-name">
          if at == 0 or day.day == 1 { {locale.date(day, :short_month)} }
        </span>
        <span class="weekday">{Weekday.all[day.weekday() - 1].label[..2]}</span>
        <span class="date">{day.day}</span>
      </span>
    }
  </div>
}

pub view StripKey() {
  <p class="key">
    <span class="strip"><span class="attended">"1"</span></span>"Session attended"
    <span class="strip"><span class="offered"></span></span>"Window for the next one"
    <span class="strip"><span class="booked"></span></span>"Booked"
    <span class="strip"><span class="shut"></span></span>"Lab closed"
  </p>
}
