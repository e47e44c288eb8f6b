// Takes drawn runs of steps on the real server and on a slow model of NOTES.md, and compares them
// after each one. The model tries every schedule, and calls none of the app's code.
//
// A day here is a date in March 2027, and day 0 is the last of February.
import calls { CallError, Edit, ExportCall }
import random
import time { Date }
import server/scenarios { TestClient }
import ../share/status { Status }
import ../share/study { Calendar, Weekday }
import ../share/warnings { needs_accepting }
import ./account { joined, signed_in }
import ./attendance
import ./desk
import ./helpers { enrolled, march, seen_protocol, undoing }
import ./main { play }
import ./mine
import ./protocols
import ./records
import ./roster
import ./studies
import ./study_history

// None of these has summer time.
table Zone | place: Str           | hours_ahead: Int {
  utc      | "UTC"                | 0
  west     | "Pacific/Honolulu"   | -10
  east     | "Pacific/Kiritimati" | 14
}

table Pair  | from: Int | to: Int {
  first_two | 0         | 1
  last_two  | 1         | 2
  outer     | 0         | 2
}

data Limits { least: Int, most: Int? }

// `hour` counts from the start of March in UTC.
data Lab {
  gaps: Map<Pair, Limits> = Map(),
  closed: List<Int> = [],
  closed_weekday: Int? = none,  // its position in `week`
  last_day: Int = 14,
  zone: Zone = :utc,
  hour: Int = 9,
}

data Person {
  id: Text,
  code: Text,
  visits: List<Int> = [],
  booked: Int? = none,
  is_booking_ended: Bool = false,  // by a change of rules, or before one
  has_left: Bool = false,
}

const session_count = 3

// March 1 is a Monday.
const week: List<Weekday> = [:monday, :tuesday, :wednesday, :thursday, :friday, :saturday, :sunday]

fn date(day: Int) -> Date { march(1).plus_days(day - 1) else panic("it's near March") }

fn Lab.today(self) -> Int { (@hour + @zone.hours_ahead).floor_div(24) + 1 }

fn Lab.keeps_gaps(self, days: [Int]) -> Bool {
  @gaps.all((pair, gap) => gap.least <= days[pair.to] - days[pair.from] <= (gap.most else 999))
}

// Every way to take the sessions in order, beginning with `start` and going on with `free_days`.
fn schedules(start: List<Int>, free_days: [Int]) -> List<List<Int>> {
  if start.size == session_count { return [start] }
  free_days
    .filter(day => day >= (start.last() else 0))
    .flat_map(day => schedules(start + [day], free_days))
}

fn days_through(last: Int) -> List<Int> { List.filled_by(last, i => i + 1) }

fn Lab.gaps_agree(self) -> Bool {
  schedules([1], days_through(20)).any(days => @keeps_gaps(days))
}

fn Lab.ways_to_finish(self, person: Person, from_day: Int) -> List<List<Int>> {
  if person.has_left { return [] }
  free_days = days_through(@last_day)
    .filter(day => day >= from_day and not @closed.has(day) and @closed_weekday != (day - 1) % 7)
  schedules(person.visits, free_days).filter(days => @keeps_gaps(days))
}

fn Lab.can_finish(self, person: Person) -> Bool { not @ways_to_finish(person, @today()).is_empty() }

fn window_in(ways: [List<Int>], session: Int) -> List<Int> {
  days_through(31).filter(day => ways.any(days => days.get(session) == day))
}

fn Lab.next_window(self, person: Person) -> List<Int> {
  window_in(@ways_to_finish(person, @today()), person.visits.size)
}

fn Lab.booking(self, person: Person) -> Int? {
  day = try person.booked
  if not person.is_booking_ended and @next_window(person).has(day) { day } else { none }
}

fn Lab.status(self, person: Person) -> Status {
  if person.has_left { return :withdrawn }
  match (@can_finish(person), person.visits.size) {
    (true, 0) => :not_started
    (true, 3) => :finished
    (true, _) => :on_track
    (false, 3) => :finished_outside
    (false, _) => :cannot_finish
  }
}

fn warning(before: Lab, after: Lab, people: [Person]) -> Text {
  stranded = people.filter(it => {
    reinstated = Person { ..it, has_left: false }
    before.can_finish(reinstated) and not after.can_finish(reinstated)
  })

  unbooked = people.filter(it => {
    after.can_finish(it) and before.booking(it) is not none and after.booking(it) is none
  })

  var sentences = List<Text>()
  if not stranded.is_empty() {
    names = stranded.map(it => if it.has_left { "{it.code} (withdrawn)" } else { copy it.code })
    sentences.push("This would put {names.join(", ")} outside the rules.")
  }

  if not unbooked.is_empty() {
    sentences.push("{unbooked.map(it => copy it.code).join(", ")} would have to book another day.")
  }

  sentences.join(" ")
}

// ## The server beside the model

// The first of the people has the account `pat`, and the others have none.
data World {
  lead: TestClient,
  pat: TestClient,
  study: Text,
  lab: Lab = Lab {},
  people: List<Person>,
  change_count: Int = 0,
  rng: random.Rng,
}

fn World.new(seed: u32) -> World {
  (lead, pat) = (signed_in("admin"), joined("pat"))
  study = lead.send(Server.studies.create("Drawn", march(1), march(14), "UTC"))
  lead.send(Server.protocols.add_session(study, "Session 3"))
  lead.send(Server.studies.open(study, seen_protocol(lead, study)))
  people = [("P1", "pat@example.com"), ("P2", ""), ("P3", "")].map(((code, email)) => Person {
    id: enrolled(lead, study, code, email),
    code,
  })

  World { lead, pat, study, people, rng: random.new(seed) }
}

fn refusal_of<T: Owned>(client: TestClient, call: ExportCall<T>) -> CallError? {
  _ = client.send(call) catch error {
    expect error.kind is :invalid
    return error
  }

  none
}

// Makes a change to the rules, which has to warn of just the people whom it hurts. A warning is
// accepted about two times in three.
fn World.amend<T: Owned>(edit self, amended: Lab, change: fn(Str) -> ExportCall<T>) {
  refusal = refusal_of(@lead, change(""))
  if not amended.gaps_agree() {
    expect refusal?.message.starts_with("That contradicts the other gaps") == true
    return
  }

  expected = warning(@lab, amended, @people)
  expect (refusal?.message else "") == expected
  if refusal is some(error) {
    expect error.code == needs_accepting
    if @rng.below(3) == 0 { return }
    _ = @lead.send(change(expected))
  }

  for edit person in @people {
    person.is_booking_ended = @lab.booking(person) is none or amended.booking(person) is none
  }

  if amended != @lab { @change_count += 1 }
  @lab = amended
}

fn World.change_a_gap(edit self) {
  (pair, study, seen) = (Pair.all[@rng.below(3)], copy @study, seen_protocol(@lead, @study))
  var amended = copy @lab
  if @rng.below(4) == 0 {
    _ = amended.gaps.swap_remove(pair)
    return @amend(amended, _ => Server.protocols.remove_gap(study, seen, pair.from, pair.to))
  }

  least = @rng.below(5)
  most: Int? = if @rng.below(4) == 0 { none } else { least + @rng.below(5) }
  amended.gaps[pair] = Limits { least, most }
  @amend(amended, accepted => {
    Server.protocols.set_gap(
      study,
      seen,
      pair.from,
      pair.to,
      least,
      most,
      accepted_warning: accepted,
    )
  })
}

// Booked days are closed and opened more often than others.
fn World.change_the_calendar(edit self) {
  var amended = copy @lab
  match @rng.below(6) {
    0 => amended.zone = Zone.all[@rng.below(3)]
    1 => amended.last_day = 10 + @rng.below(9)
    2 => amended.closed_weekday = if @rng.below(3) == 0 { none } else { @rng.below(7) }
    else => {
      day = @people[@rng.below(3)].booked else @lab.today() + @rng.below(6)
      if amended.closed.has(day) {
        amended.closed.retain(it => it != day)
      } else {
        amended.closed.push(day)
      }
    }
  }

  (study, was) = (copy @study, @lead.send(Server.studies.get(@study)).calendar)
  change = Edit.of(was, amended.calendar())
  @amend(
    amended,
    accepted => Server.studies.set_calendar(study, change, accepted_warning: accepted),
  )
}

fn Lab.calendar(self) -> Calendar {
  Calendar {
    first_day: march(1),
    last_day: date(@last_day),
    zone: @zone.place,
    weekdays: week.filter(day => @closed_weekday != week.find(day)),
    closed: @closed.map(day => date(day)),
  }
}

fn World.book(edit self) {
  who = @rng.below(3)
  edit person = @people[who]
  day: Int? = if @rng.below(8) == 0 { none } else { @lab.today() - 1 + @rng.below(7) }
  (id, next, chosen) = (copy person.id, person.visits.size, day.map(it => date(it)))
  refusal = if who == 0 {
    refusal_of(@pat, Server.mine.book(id, next, chosen))
  } else {
    refusal_of(@lead, Server.records.book(id, next, chosen))
  }

  is_allowed = day.map(it => @lab.next_window(person).has(it)) else true
  expect (refusal is none) == is_allowed
  if is_allowed { (person.booked, person.is_booking_ended) = (day, false) }
}

fn World.check_in(edit self) {
  edit person = @people[@rng.below(3)]
  (day, next) = (@lab.today() + [-2, -1, 0, 0, 0, 1][@rng.below(6)], person.visits.size)
  note = if @rng.below(4) == 0 { "A reason" } else { "" }
  was_offered = window_in(@lab.ways_to_finish(person, day), next).has(day)
  is_allowed = not person.has_left
    and next < session_count
    and (person.visits.last() else day) <= day <= @lab.today()
    and (was_offered or note != "")

  refusal = refusal_of(@lead, Server.attendance.check_in(person.id, next, date(day), note))
  expect (refusal is none) == is_allowed
  if not is_allowed { return }
  person.visits.push(day)
  person.booked = none
}

fn World.undo(edit self) {
  edit person = @people[@rng.below(3)]
  day = person.visits.pop() else return
  @lead.send(undoing(@lead, person.id, person.visits.size, date(day)))
  person.booked = none
}

fn World.set_withdrawn(edit self) {
  edit person = @people[@rng.below(3)]
  has_left = @rng.below(3) == 0
  helpers.set_withdrawn(@lead, person.id, has_left)
  if has_left != person.has_left { (person.has_left, person.booked) = (has_left, none) }
}

fn World.let_time_pass(edit self) {
  hours = 1 + @rng.below(30)
  scenarios.move_clock(1h * hours)
  @lab.hour += hours
}

fn World.compare(self) {
  study = @lead.send(Server.studies.get(@study))
  expect study.today == date(@lab.today()) and study.calendar == @lab.calendar()
  expect study.protocol.gaps
      .map(it => (Int(it.from), Int(it.to), Int(it.least), Int(it.most else -1)))
      .sorted()
    == @lab.gaps.map((pair, it) => (pair.from, pair.to, it.least, it.most else -1)).sorted()

  expect @lead.send(Server.study_history.lines(@study)).size == @change_count

  rows = @lead.send(Server.roster.of_study(@study)).rows
  due = @lead.send(Server.desk.today()).due
  for i, person in @people {
    outlook = @lead.send(Server.records.get(person.id)).outlook
    if i == 0 { expect @pat.send(Server.mine.outlooks()) == [outlook] }
    (ways, next, booked) =
      (@lab.ways_to_finish(person, @lab.today()), person.visits.size, @lab.booking(person))
    expect outlook.status == @lab.status(person) and outlook.booked == booked.map(day => date(day))
    expect outlook.lapsed_booking
      == if booked is none { person.booked.map(day => date(day)) } else { none }
    expect (outlook.problem is none) == (person.has_left or not ways.is_empty())
    for session, shown in outlook.sessions {
      fitting = ways.filter(days => session == next or booked is none or days[next] == booked)
      expected = if session < next { List<Int>() } else { window_in(fitting, session) }
      expect shown.offered == expected.map(day => date(day))
      expect shown.attended == person.visits.get(session).map(day => date(day))
    }

    window = window_in(ways, next).map(day => date(day))
    expect (rows[i].status, rows[i].booked, rows[i].last_day)
      == (outlook.status, outlook.booked, window.last())
    expect rows[i].offered_soon == window.filter(day => day < date(@lab.today() + 14))
    expect due.filter(it => it.slot.id == person.id).map(it => it.last_day)
      == if window.has(study.today) { [window[window.size - 1]] } else { List<Date>() }
  }
}

test "the server agrees with a model that tries every schedule" (seed: u32) with scenarios {
  set_time_limit(5m)
  play(() => {
    var world = World(seed)
    for _ in 0..60 {
      match world.rng.below(20) {
        0..=3 => world.change_a_gap()
        4..=7 => world.change_the_calendar()
        8..=11 => world.book()
        12..=14 => world.check_in()
        15 => world.undo()
        16 => world.set_withdrawn()
        else => world.let_time_pass()
      }

      world.compare()
    }
  })
}
