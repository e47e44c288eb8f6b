// One participant, as staff see them.
import ../../src/account
import ../../src/outlook { Outlook }
import ../../src/records { Record }
import ./check_in { Arrival, CheckInDialog }
import ./history { History }
import ./journey { Journey }
import ./participant_menu { ParticipantMenu }
import ./shell { Shell }
import ./wording { problem_text }

view ParticipantScreen(id: Text) at "/participants/{id}" in Shell {
  live record = await Server.records.get(id)
  live me = await Server.account.me()
  live outlook = @record.outlook
  var arrival: Arrival? = none

  <title>{@record.contact.code}</title>
  <header>
    <hgroup>
      <h1>{@record.contact.name}</h1>
      <p>
        <span class="badge {@outlook.status.tone}">{@outlook.status.label}</span>
        " {@record.contact.code} in "
        <a href="/studies/{@record.study_id}">{@outlook.title}</a>
        " · {if @record.contact.email.is_empty() { "No account" } else { @record.contact.email }}"
      </p>
    </hgroup>
    <div class="row">
      if next_arrival(@record) is some(next) {
        <button class="primary wraps" on.click={@arrival = next}>
          "Check in for {next.session_name}"
        </button>
      }
      <ParticipantMenu record={@record} may_erase={@me.is_lead}/>
    </div>
  </header>
  if @outlook.problem is some(problem) {
    <p class="alert danger">{problem_text(problem, @outlook.today)}</p>
  }
  <div class="card">
    <Journey outlook={@outlook} on.book={await Server.records.book(id, @outlook.next, value)}/>
  </div>
  <History record={@record}/>
  if @arrival is some(chosen) {
    <CheckInDialog arrival={chosen} on.close={@arrival = none}/>
  }
}

fn next_arrival(record: Record) -> Arrival? {
  Outlook { id, next, sessions, status, today, .. } = record.outlook
  if status is :withdrawn { return none }
  Arrival {
    id,
    name: record.contact.name,
    session: next,
    session_name: (try sessions.get(next)).name,
    today,
  }
}
