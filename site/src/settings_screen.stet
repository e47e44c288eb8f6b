// The days on which a study sees participants, how many it can see, and how it describes itself.
import calls { Edit }
import editing { Draft }
import locale
import widgets/toasts
import ../../share/study { DayChanges, Limit, UsualDays, Weekday }
import ../../src/account
import ../../src/studies { ShownStudy }
import ./amending { SaveFooter, warning_from }
import ./layout { Field }
import ./months { Months }
import ./study_frame { StudyFrame }
import ./zone_field { ZoneField }

view SettingsScreen(id: Text) at "/studies/{id}/settings" in StudyFrame {
  live study = await Server.studies.get(id)
  live me = await Server.account.me()

  <div class="sidebar-columns">
    <div class="stack">
      <DetailsForm study={@study} may_change={@me.is_lead}/>
      <LimitForm study={@study} may_change={@me.is_lead}/>
    </div>
    <CalendarForm study={@study} may_change={@me.is_lead}/>
  </div>
}

view DetailsForm(study: ShownStudy, may_change: Bool) {
  var draft = Draft.of(study.details)

  <form
    class="card"
    edits={edit @draft}
    key={study.id}
    on.submit={
      await Server.studies.set_details(study.id, form)
      toasts.show("The details are saved.", kind: :success)
    }
  >
    <h2>"Details"</h2>
    <Field label="Title" value={edit @draft.title} required disabled={not may_change}/>
    <label>
      "Directions for participants"
      <textarea
        placeholder="Where to come, at what hours, and whom to ask"
        value={edit @draft.directions}
        disabled={not may_change}
      ></textarea>
    </label>
    if may_change { <footer><button>"Save details"</button></footer> }
  </form>
}

view LimitForm(study: ShownStudy, may_change: Bool) {
  var draft = Draft.of(study.limit)
  var warning = ""

  fn save(change: Edit<Limit?>) {
    @warning = await warning_from(() => await Server.studies.set_limit(study.id, change, @warning))
    if @warning.is_empty() { toasts.show("The limit is saved.", kind: :success) }
  }

  <form
    class="card"
    edits={edit @draft}
    key={study.id}
    on.submit={await save(form)}
    on.input={@warning = ""}
  >
    <h2>"Limit"</h2>
    <Field
      label="Places a day"
      hint="Leave this blank for no limit. With one, everyone who has begun or booked holds a place for each session that they have left."
      inputmode="numeric"
      value={edit @draft}
      disabled={not may_change}
    />
    if may_change { <SaveFooter label="Save limit" warning={@warning}/> }
  </form>
}

view CalendarForm(study: ShownStudy, may_change: Bool) {
  var draft = Draft.of(study.calendar.usual_days())
  var warning = ""
  live typed = (@draft.value() else study.calendar.usual_days()).with_closed([])

  // The closed days aren't in the form's draft, which would take any two changes to a list for a
  // clash. Nor can a handler just note each click, since after a reload the page only puts back
  // what a field is tied to. So this lead's clicks are how the boxes differ from `before_clicks`.
  var boxes = Draft.of(study.calendar.closed)
  var before_clicks = study.calendar.closed
  live clicks = DayChanges.between(@before_clicks, @boxes.value() else panic("each box has a date"))

  // Both lists follow what's saved, apart from the clicked days, on which they go on differing. So
  // a click still counts if another lead makes the same change, and a second click still takes it
  // back.
  task follow_saved_days {
    restart on study.calendar.closed, @clicks

    (mine, saved) = (@clicks, study.calendar.closed)
    @boxes.set(mine.over(saved))
    @before_clicks = mine.undone().over(saved)
  }

  fn save(change: Edit<UsualDays>) {
    @warning = await warning_from(
      () => await Server.studies.set_calendar(study.id, @clicks, change, @warning)
    )
    if not @warning.is_empty() { return }
    @before_clicks = @clicks.over(@before_clicks)  // Now that they're saved, there are none.
    toasts.show("The calendar is saved.", kind: :success)
  }

  <form
    class="card"
    edits={edit @draft}
    key={study.id}
    on.submit={await save(form)}
    on.input={@warning = ""}
  >
    <h2>"Calendar"</h2>
    <fieldset class="calendar-dates" disabled={not may_change}>
      <Field label="First day" type="date" value={edit @draft.first_day} required/>
      <Field label="Last day" type="date" value={edit @draft.last_day} required/>
      <ZoneField zone={@draft.zone.text()} on.set={@draft.zone.set(value)}/>
    </fieldset>
    <fieldset class="weekdays" disabled={not may_change}>
      <legend>"Open on"</legend>
      for weekday in Weekday.all {
        <label>
          <input type="checkbox" value={weekday} checked={edit @draft.weekdays}/>
          {weekday.label}
        </label>
      }
    </fieldset>
    <Months start={max(study.today, @typed.first_day)} today={study.today}>
      view day(date) {
        if @typed.is_open_on(date) {
          <label class="day closable">
            <input
              type="checkbox"
              aria-label="Closed on {locale.date(date, :full)}"
              value={date}
              checked={edit @boxes}
              disabled={not may_change}
            />
            {date.day}
          </label>
        } else {
          <span class="day closed">{date.day}</span>
        }
      }
    </Months>
    if may_change {
      <p class="muted">
        "Click a day to close it, as for a holiday. Windows skip the closed days."
      </p>
      <SaveFooter label="Save calendar" warning={@warning}/>
    }
  </form>
}
