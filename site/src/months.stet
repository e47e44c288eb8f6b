// Two months side by side, with buttons to move through the year. The caller draws each day.
import icons { Icon }
import locale
import time { Date, YearMonth }
import ../../share/study { Weekday }

// It begins at the month that has `start`.
pub view Months(start: Date, today: Date, day: view(Date)) {
  var shift = 0
  live first = start.year_month().plus_months(@shift) else start.year_month()

  <div class="months">
    <button
      type="button"
      class="ghost icon earlier"
      aria-label="Earlier month"
      on.click={@shift -= 1}
    >
      <Icon name={icons.chevron_left}/>
    </button>
    <button type="button" class="ghost icon later" aria-label="Later month" on.click={@shift += 1}>
      <Icon name={icons.chevron_right}/>
    </button>
    for month in @first.through(@first.plus_months(1) else @first) key month.month {
      <div class="month">
        <h3>{locale.date(month.first_day(), :month_and_year)}</h3>
        for weekday in Weekday.all {
          <span class="weekday" aria-hidden="true">{weekday.label}</span>
        }
        for date in month.first_day().through(month.last_day()) key date.day_number() {
          <div style.grid-column-start={date.weekday()} aria-current={if date == today { "date" }}>
            day(date)
          </div>
        }
      </div>
    }
  </div>
}
