// One participant's sessions, as a list and on a calendar. They and the staff see the same one.
import icons { Icon }
import locale
import time { Date }
import ../../share/protocol { day_count }
import ../../share/runs { runs_of }
import ../../src/outlook { Outlook, SessionOutlook }
import ./months { Months }
import ./wording { day_text }

// `on.book` is given the day that's chosen for the next session, or none to cancel the booking.
pub view Journey(outlook: Outlook, on.book: Date?) {
  <div class="sidebar-columns journey">
    <ol class="steps">
      for position, session in outlook.sessions key position {
        <Step
          outlook={outlook}
          position={position}
          session={session}
          on.cancel_booking={await on.book(none)}
        />
      }
    </ol>
    <div class="stack">
      if outlook.lapsed_booking is some(day) and outlook.status.is_active() {
        <p class="alert warning">
          "The booking for {day_text(day, outlook.today)} no longer holds. Choose another day."
        </p>
      }
      <Months start={first_day_to_show(outlook)} today={outlook.today} key={outlook.next}>
        view day(date) {
          <JourneyDay outlook={outlook} date={date} on.book={await on.book(date)}/>
        }
      </Months>
      <p class="key">
        <span class="swatch attended"></span>"Attended"
        if outlook.status.is_active() {
          <span class="swatch offered"></span>"Click to book"
          <span class="swatch booked"></span>"Booked"
          if outlook.next + 1 < outlook.sessions.size {
            <span class="swatch later"></span>"Later sessions"
          }
        }
        if not outlook.held.is_empty() { <span class="swatch held"></span>"Place held" }
      </p>
      if outlook.held.first() is some(day) {
        <small class="muted">
          "The held places lapse if {day_text(day, outlook.today)} passes without a visit. Other days may fill up."
        </small>
      }
    </div>
  </div>
}

// The calendar opens on the next window, or else on the first visit.
fn first_day_to_show(outlook: Outlook) -> Date {
  outlook.sessions.get(outlook.next)?.offered.first()
    else outlook.sessions[0].attended
    else outlook.today
}

view Step(outlook: Outlook, position: Int, session: SessionOutlook, on.cancel_booking) {
  live is_next = position == outlook.next and outlook.status.is_active()
  live booked = if @is_next { outlook.booked } else { none }

  <li class.next={@is_next}>
    if session.attended is none {
      <span class="session-number">{position + 1}</span>
    } else {
      <span class="session-number done"><Icon name={icons.check}/></span>
    }
    <div class="step">
      <h3>{session.name}</h3>
      if session.attended is some(day) {
        <p class="muted">"Attended {day_text(day, outlook.today)}"</p>
      } else if outlook.status is :waiting {
        <p class="muted">"Waiting for a place."</p>
      } else if session.offered.is_empty() {
        <p class="muted">"No days are offered."</p>
      } else {
        <OfferedDays name={session.name} days={session.offered} today={outlook.today}/>
        if not @is_next {
          <small>{proviso(outlook, position)}</small>
        } else if @booked is some(day) {
          <p>
            "Booked for {day_text(day, outlook.today)}. "
            <button
              class="link"
              aria-label="Cancel the booking"
              on.click={await on.cancel_booking()}
            >
              "Cancel"
            </button>
          </p>
        }
        if outlook.held.get(position - outlook.next) is some(day) and day != @booked {
          <p class="hold">
            <span class="swatch held"></span>"A place is held on {day_text(day, outlook.today)}."
          </p>
        }
      }
    </div>
  </li>
}

// What a later session's days depend on.
fn proviso(outlook: Outlook, position: Int) -> Text {
  narrows = "This may narrow after {outlook.sessions[position - 1].name}."
  day = outlook.booked else return narrows
  assumed = "If {outlook.sessions[outlook.next].name} is on {day_text(day, outlook.today)}."
  if position == outlook.next + 1 { assumed } else { "{assumed} {narrows}" }
}

const most_runs_shown = 3

// A window isn't written as one span from its first day to its last, since it may have holes.
view OfferedDays(name: Str, days: [Date], today: Date) {
  var is_expanded = false
  live runs = runs_of(days)
  live shown = @runs[..if @is_expanded { @runs.size } else { min(@runs.size, most_runs_shown) }]
  live rest = days.filter(day => @shown.all(run => run.last < day))

  <ul class="runs">
    for run in @shown key run.first.day_number() {
      <li>
        {day_text(run.first, today)}
        if run.last != run.first { " – {day_text(run.last, today)}" }
      </li>
    }
  </ul>
  if @rest.last() is some(last) {
    <small>
      "And {day_count(@rest.size)} after that, of which the last is {day_text(last, today)}."
    </small>
  }
  if @runs.size > most_runs_shown {
    label = if @is_expanded { "Show fewer days" } else { "Show all days" }
    <div>
      <button
        class="link"
        aria-label="{label} for {name}"
        aria-expanded={@is_expanded}
        on.click={@is_expanded = not @is_expanded}
      >
        {label}
      </button>
    </div>
  }
}

view JourneyDay(outlook: Outlook, date: Date, on.book) {
  live attended = outlook.sessions.filter(session => session.attended == date)
  live offered = outlook.sessions.find_where(session => session.offered.has(date))

  if @offered is some(position) and position == outlook.next {
    <button
      class="day offered"
      class.booked={outlook.booked == date}
      class.held={outlook.held.has(date)}
      aria-label="Book {locale.date(date, :full)}"
      aria-pressed={outlook.booked == date}
      on.click={await on.book()}
    >
      {date.day}
    </button>
  } else if not @attended.is_empty() {
    <span class="day attended" data-tip={locale.list(@attended.map(session => session.name))}>
      {date.day}
    </span>
  } else if @offered is some(position) {
    <span
      class="day later"
      class.held={outlook.held.has(date)}
      data-tip={outlook.sessions[position].name}
    >
      {date.day}
    </span>
  } else {
    <span class="day" class.closed={date < outlook.today}>{date.day}</span>
  }
}
