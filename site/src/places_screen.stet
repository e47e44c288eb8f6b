// A calendar of a study's places, and who takes them on the day that's chosen.
import locale
import time { Date }
import ../../src/calendars { Place }
import ../../src/studies { ShownStudy }
import ./months { Months }
import ./study_frame { StudyFrame }
import ./wording { count_text, day_text, fullness }

view PlacesScreen(id: Text) at "/studies/{id}/places" in StudyFrame {
  live study = await Server.studies.get(id)
  live counts = await Server.calendars.counts(id)
  live taken = Map.of(@counts, it => (it.day, it.taken))
  live start = min(max(@study.today, @study.calendar.first_day), @study.calendar.last_day)
  var chosen: Date? = none
  live shown = @chosen else @start

  if @study.limit is none {
    <p class="muted">
      "This study has no limit, so nothing is held. Each day counts those who attended or have booked."
    </p>
  }
  <div class="places">
    <section class="card stack">
      <Months start={@start} today={@study.today}>
        view day(date) {
          <PlacesDay
            study={@study}
            date={date}
            taken={@taken.get(date) else 0}
            is_chosen={date == @shown}
            on.choose={@chosen = date}
          />
        }
      </Months>
      <p class="key">
        "Click a day to see who takes its places."
        if @study.limit is none {
          <span><span class="swatch taken"></span>"Attended or booked"</span>
        } else {
          <span><span class="swatch taken"></span>"Some places taken"</span>
          <span><span class="swatch full"></span>"Full"</span>
          <span><span class="swatch overfull"></span>"Overfull"</span>
        }
      </p>
    </section>
    <Takers study={@study} date={@shown}/>
  </div>
}

view PlacesDay(study: ShownStudy, date: Date, taken: Int, is_chosen: Bool, on.choose) {
  live state = fullness(taken, study.limit)
  live count = count_text(taken, study.limit)

  if taken == 0 and not study.calendar.is_open_on(date) {
    <span class="day closed">{date.day}</span>
  } else {
    <button
      class="day counted is-{@state.name}"
      class.is-empty={taken == 0}
      aria-label="Places on {locale.date(date, :full)}"
      aria-description="{@count} {@state.label}"
      aria-pressed={is_chosen}
      on.click={on.choose()}
    >
      <span>{date.day}</span><small>{@count}</small>
    </button>
  }
}

table place_label(place: Place) -> Str {
  :attended => "Attended"
  :booked   => "Booked"
  :held     => "Held"
}

view Takers(study: ShownStudy, date: Date) {
  live found = Server.calendars.takers(study.id, date)

  <section class="card stack takers" aria-live="polite">
    <h2>{day_text(date, study.today)}</h2>
    if @found is some(takers) {
      state = fullness(takers.size, study.limit)
      if study.limit is not none {
        <p class="row">
          <span>{count_text(takers.size, study.limit)}</span>
          if state is not :has_room { <span class="badge {state.tone}">{state.label}</span> }
        </p>
      }
      if takers.is_empty() { <p class="muted">"Nobody has a place on this day."</p> }
      <ul class="list">
        for taker in takers {
          <li>
            <div>
              <a href="/participants/{taker.id}">{taker.name}</a><small>{taker.code}</small>
            </div>
            <span class="badge">{place_label(taker.place)}</span>
          </li>
        }
      </ul>
    }
  </section>
}
