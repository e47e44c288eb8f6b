// What the tests share. A scene starts on Monday, March 1, 2027, just after 09:00 UTC.
import calls { CallError, CallErrorKind, Edit, ExportCall, Seen }
import test_tabs { BrowserTab, css }
import time { Date }
import zone
import server/scenarios { TestClient }
import ../share/protocol { Days, Position, Protocol }
import ../share/status { Status }
import ../share/study { Calendar, DayChanges, Limit, UsualDays }
import ./attendance
import ./enrollment { Contact }
import ./participants
import ./protocols
import ./records
import ./studies

pub fn march(day: Int) -> Date { Date.of(2027, 3, day) else panic("March has no such day") }

// Sends a call, and returns none if it went through. Any error has to be of this kind.
pub fn error_from<T: Owned>(
  client: TestClient,
  call: ExportCall<T>,
  kind: CallErrorKind = :invalid,
) -> CallError? {
  _ = client.send(call) catch error {
    expect error.kind == kind
    return error
  }

  none
}

// What the person is told, for a call that should be refused.
pub fn refusal<T: Owned>(
  client: TestClient,
  call: ExportCall<T>,
  kind: CallErrorKind = :invalid,
) -> Text {
  error_from(client, call, kind)?.message else "It wasn't refused."
}

// Drafts a study that runs through March, and returns its id. Recall is 2 to 4 days after Learning,
// and Retest is 3 to 5 days after Recall and 8 to 10 after Learning. Together, those put Recall 3
// or 4 days after Learning, and Retest 8 or 9.
pub fn drafted_study(lead: TestClient, title: Str = "Word pairs", zone: Str = "UTC") -> Text {
  id = lead.send(Server.studies.create(title, march(1), march(31), zone))
  lead.send(Server.protocols.rename_session(id, seen_protocol(lead, id), 0, "Learning"))
  lead.send(Server.protocols.rename_session(id, seen_protocol(lead, id), 1, "Recall"))
  lead.send(Server.protocols.add_session(id, "Retest"))
  lead.send(setting_gap(lead, id, 0, 1, 2, 4))
  lead.send(setting_gap(lead, id, 1, 2, 3, 5))
  lead.send(setting_gap(lead, id, 0, 2, 8, 10))
  id
}

pub fn opened_study(lead: TestClient, title: Str = "Word pairs", zone: Str = "UTC") -> Text {
  id = drafted_study(lead, title, zone)
  lead.send(Server.studies.open(id, seen_protocol(lead, id)))
  id
}

// Enrolls someone, with their name as their ID, and returns the enrollment's id.
pub fn enrolled(staff: TestClient, study_id: Str, name: Str, email: Str = "") -> Text {
  staff.send(Server.participants.enroll(study_id, Contact { code: name, name, email }))
}

// Records a visit on a day in March that was in its window.
pub fn attend(staff: TestClient, id: Str, session: Position, day: Int) {
  expect staff.send(
    Server.attendance.check_in(id, session, march(day), "", is_day_chosen: true)
  ).is_new
}

// Enrolls someone, and records that they came on these days in March, in their windows or not.
pub fn came_on(staff: TestClient, study_id: Str, name: Str, days: [Int], email: Str = "") -> Text {
  id = enrolled(staff, study_id, name, email)
  for session, day in days {
    _ = staff.send(
      Server.attendance.check_in(id, session, march(day), "As it happened", is_day_chosen: true)
    )
  }

  id
}

pub fn seen_record(staff: TestClient, id: Str) -> Seen<Int> {
  Seen.of(staff.send(Server.records.get(id)).revision)
}

pub fn set_withdrawn(staff: TestClient, id: Str, is_withdrawn: Bool, note: Str = "") {
  staff.send(Server.participants.set_withdrawn(id, seen_record(staff, id), is_withdrawn, note))
}

pub fn erase(lead: TestClient, id: Str) {
  lead.send(Server.participants.erase(id, seen_record(lead, id)))
}

pub fn undoing(staff: TestClient, id: Str, session: Position, day: Date) -> ExportCall<()> {
  Server.attendance.undo(id, seen_record(staff, id), session, day)
}

// Skips to the same time on a later day.
pub fn skip_days(count: Int) { scenarios.move_clock(24h * count) }

pub fn seen_protocol(staff: TestClient, id: Str) -> Seen<Protocol> {
  Seen.of(staff.send(Server.studies.get(id)).protocol)
}

pub fn setting_gap(
  staff: TestClient,
  id: Str,
  from: Position,
  to: Position,
  least: Days,
  most: Days?,
) -> ExportCall<()> {
  Server.protocols.set_gap(id, seen_protocol(staff, id), from, to, least, most)
}

// What the form sends, from a lead who was shown `was` and made it into `now`.
pub fn setting_calendar(
  id: Str,
  was: Calendar,
  now: Calendar,
  accepted_warning: Str = "",
) -> ExportCall<UsualDays> {
  Server.studies.set_calendar(
    id,
    DayChanges.between(was.closed, now.closed),
    Edit.of(was.usual_days(), now.usual_days()),
    accepted_warning: accepted_warning,
  )
}

// Makes these days in March the only ones that are closed.
pub fn close_days(lead: TestClient, id: Str, days: [Int], accepted_warning: Str = "") {
  was = lead.send(Server.studies.get(id)).calendar
  now = Calendar { ..was, closed: days.map(day => march(day)) }
  _ = lead.send(setting_calendar(id, was, now, accepted_warning))
}

pub fn setting_limit(
  staff: TestClient,
  id: Str,
  limit: Limit?,
  accepted_warning: Str = "",
) -> ExportCall<Limit?> {
  change = Edit.of(staff.send(Server.studies.get(id)).limit, limit)
  Server.studies.set_limit(id, change, accepted_warning: accepted_warning)
}

// The study of `opened_study`, with this many places a day.
pub fn limited_study(lead: TestClient, limit: Limit = 1, title: Str = "Word pairs") -> Text {
  id = opened_study(lead, title)
  _ = lead.send(setting_limit(lead, id, limit))
  id
}

// The days in March that someone holds.
pub fn held(staff: TestClient, id: Str) -> List<Int> {
  staff.send(Server.records.get(id)).outlook.held.map(day => Int(day.day))
}

pub fn days_attended(staff: TestClient, id: Str) -> List<Int> {
  sessions = staff.send(Server.records.get(id)).outlook.sessions
  sessions.filter_map(session => session.attended).map(day => Int(day.day))
}

pub fn status_of(staff: TestClient, id: Str) -> Status {
  staff.send(Server.records.get(id)).outlook.status
}

// Books a day in March for someone's next session, or with none, cancels their booking.
pub fn book(staff: TestClient, id: Str, day: Int?) {
  next = staff.send(Server.records.get(id)).outlook.next
  staff.send(Server.records.book(id, next, day.map(it => march(it))))
}

// The day in March that someone has booked.
pub fn booked(staff: TestClient, id: Str) -> Int? {
  staff.send(Server.records.get(id)).outlook.booked.map(day => Int(day.day))
}

// The days in March that someone is shown for a session.
pub fn offered(staff: TestClient, id: Str, session: Int) -> List<Int> {
  staff.send(Server.records.get(id)).outlook.sessions[session].offered.map(day => Int(day.day))
}

pub fn days(first: Int, last: Int) -> List<Int> { List.filled_by(last - first + 1, i => first + i) }

// What a study's calendar of places says about a day in March: its count, and then who takes them.
pub fn places_on(tab: BrowserTab, day: Int) -> List<Text> {
  tab.click("Places on {zone.format("%A, %B %-d, %Y", march(day).start_of_day())}")
  tab.texts(css(".day[aria-pressed=true] small")) + tab.texts(css(".takers a, .takers .badge"))
}
