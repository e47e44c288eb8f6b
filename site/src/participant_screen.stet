// One participant, as staff see them.
import icons { Icon }
import time
import widgets/dialog
import widgets/menus
import ../../src/attendance
import ../../src/outlook { Outlook }
import ../../src/records { Record }
import ./check_in { Arrival, CheckInDialog }
import ./history { History }
import ./journey { Journey }
import ./shell { Shell }
import ./wording { day_text, problem_text }

view ParticipantScreen(id: Text) at "/participants/{id}" in Shell {
  live record = await Server.records.get(id)
  live outlook = @record.outlook
  var arrival: Arrival? = none

  <title>{@record.contact.code}</title>
  <header>
    <hgroup>
      <h1>{@record.contact.name}</h1>
      <p>
        <span class="badge {@outlook.status.tone}">{@outlook.status.label}</span>
        " {@record.contact.code} in "
        <a href="/studies/{@record.study_id}">{@outlook.title}</a>
        " · {if @record.contact.email.is_empty() { "No account" } else { @record.contact.email }}"
      </p>
    </hgroup>
    <div class="row">
      if next_arrival(@record) is some(next) {
        <button class="primary" on.click={@arrival = next}>
          "Check in for {next.session_name}"
        </button>
      }
      <MoreMenu record={@record}/>
    </div>
  </header>
  if @outlook.problem is some(problem) {
    <p class="alert danger">{problem_text(problem, @outlook.today)}</p>
  }
  <div class="card">
    <Journey outlook={@outlook} on.book={await Server.records.book(id, @outlook.next, value)}/>
  </div>
  <History record={@record}/>
  if @arrival is some(chosen) {
    <CheckInDialog arrival={chosen} on.close={@arrival = none}/>
  }
}

fn next_arrival(record: Record) -> Arrival? {
  Outlook { id, next, sessions, today, .. } = record.outlook
  Arrival {
    id,
    name: record.contact.name,
    session: next,
    session_name: (try sessions.get(next)).name,
    today,
  }
}

view MoreMenu(record: Record) {
  live outlook = record.outlook

  action undo(session: Int, day: time.Date) {
    skip if running

    name = @outlook.sessions[session].name
    detail =
      "It's recorded for {day_text(day, @outlook.today)}. The history will show that you undid it."
    if await dialog.confirm(
      "Undo the check-in for {name}?",
      detail,
      accept: "Undo",
      is_destructive: true,
    ) {
      await Server.attendance.undo(@outlook.id, session, day)
    }
  }

  <menus.Menu class="icon" aria-label="More about this participant">
    view label() { <Icon name={icons.ellipsis}/> }
    if @outlook.sessions.get(@outlook.next - 1)?.attended is some(day) {
      <menus.MenuItem on.click={undo(@outlook.next - 1, day)}>
        "Undo the last check-in"
      </menus.MenuItem>
    }
  </menus.Menu>
}
