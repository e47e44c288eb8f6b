// What staff have done to a participant's record, newest first.
import locale
import ../../src/account { Author }
import ../../src/enrollment { Event }
import ../../src/outlook { Outlook }
import ../../src/records { Record }
import ./wording { day_text }

pub view History(record: Record) {
  <section class="card stack">
    <h2>"History"</h2>
    <ol class="list history">
      for i, line in record.history.reversed() key i {
        <li>
          <div>
            <p><Byline author={line.by}/>" {event_text(line.event, record.outlook)}"</p>
            if not line.note.is_blank() { <small>"“{line.note}”"</small> }
          </div>
          <span class="muted">{locale.date_time(line.at)}</span>
        </li>
      }
    </ol>
  </section>
}

// <bdi> stops a name that's written from right to left from reordering the address.
pub view Byline(author: Author) {
  <bdi>{author.name}</bdi> " " <span class="address muted">"({author.email})"</span>
}

fn event_text(event: Event, outlook: Outlook) -> Text {
  match event {
    :enrolled => "enrolled them."
    :edited => "changed their details."
    :withdrew => "withdrew them."
    :reinstated => "reinstated them."
    :reinstated_with_booking(day) =>
      "reinstated them, with their booking for {day_text(day, outlook.today)}."
    :checked_in(session, day) =>
      "recorded {outlook.sessions[session].name} on {day_text(day, outlook.today)}."
    :undid(session, day) =>
      "undid {outlook.sessions[session].name} on {day_text(day, outlook.today)}."
  }
}
