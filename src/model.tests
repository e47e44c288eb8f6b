// Takes drawn runs of steps on the real server and on a slow model of NOTES.md, and compares them
// after each one. The model tries every schedule, and calls none of the app's code.
//
// A day here is a date in March 2027, and day 0 is the last of February.
import calls { ExportCall }
import random
import time { Date }
import zone
import server/scenarios { TestClient }
import ../share/status { Status }
import ../share/study { Calendar, Weekday }
import ../share/warnings { needs_accepting }
import ./account { joined, signed_in }
import ./attendance
import ./calendars
import ./desk
import ./enrollment { Event }
import ./helpers {
  book, enrolled, error_from, march, seen_protocol, set_withdrawn, setting_calendar, setting_limit,
  undoing,
}
import ./main { play }
import ./mine
import ./protocols
import ./records
import ./roster
import ./studies
import ./study_history

// None of these has summer time.
table Zone | place: Str           | hours_ahead: Int {
  utc      | "UTC"                | 0
  west     | "Pacific/Honolulu"   | -10
  east     | "Pacific/Kiritimati" | 14
}

table Pair  | from: Int | to: Int {
  first_two | 0         | 1
  last_two  | 1         | 2
  outer     | 0         | 2
}

// How many days apart a pair of sessions may be.
data GapSize { least: Int, most: Int? }

// `hour` counts from the start of March in UTC.
data Lab {
  gaps: Map<Pair, GapSize> = Map(),
  closed: List<Int> = [],
  closed_weekday: Int? = none,  // its position in `week`
  last_day: Int = 14,
  zone: Zone = :utc,
  limit: Int? = none,
  hour: Int = 9,
}

data Person {
  id: Text,
  code: Text,
  visits: List<Int> = [],
  booked: Int? = none,
  is_booking_ended: Bool = false,  // by a change of rules, or before one
  has_left: Bool = false,
  held: List<Int> = [],
  dropped: Int? = none,  // by their latest withdrawal
}

const session_count = 3

// March 1 is a Monday.
const week: List<Weekday> = [:monday, :tuesday, :wednesday, :thursday, :friday, :saturday, :sunday]

fn date(day: Int) -> Date { march(1).plus_days(day - 1) else panic("it's near March") }

fn Lab.today(self) -> Int { (@hour + @zone.hours_ahead).floor_div(24) + 1 }

fn Lab.keeps_gaps(self, days: [Int]) -> Bool {
  @gaps.all((pair, gap) => gap.least <= days[pair.to] - days[pair.from] <= (gap.most else 999))
}

// Every way to take the sessions in order, beginning with `start` and going on with `free_days`.
fn schedules(start: List<Int>, free_days: [Int]) -> List<List<Int>> {
  if start.size == session_count { return [start] }
  free_days
    .filter(day => day >= (start.last() else 0))
    .flat_map(day => schedules(start + [day], free_days))
}

fn days_through(last: Int) -> List<Int> { List.filled_by(last, i => i + 1) }

fn Lab.gaps_agree(self) -> Bool {
  schedules([1], days_through(20)).any(days => @keeps_gaps(days))
}

// `full` has the days that are full for them.
fn Lab.ways_to_finish(self, person: Person, from_day: Int, full: [Int] = []) -> List<List<Int>> {
  if person.has_left { return [] }
  free_days = days_through(@last_day)
    .filter(day => day >= from_day and not @closed.has(day) and @closed_weekday != (day - 1) % 7)
    .filter(day => not full.has(day))
  schedules(person.visits, free_days).filter(days => @keeps_gaps(days))
}

fn Lab.can_finish(self, person: Person) -> Bool { not @ways_to_finish(person, @today()).is_empty() }

fn Person.takes(self, day: Int) -> Bool { @visits.has(day) or @held.has(day) }

fn Lab.full_for(self, person: Person, people: [Person]) -> List<Int> {
  limit = @limit else return []
  days_through(31).filter(day => {
    not person.takes(day) and people.count(it => it.id != person.id and it.takes(day)) >= limit
  })
}

fn Lab.ways_with_room(self, person: Person, people: [Person]) -> List<List<Int>> {
  @ways_to_finish(person, @today(), @full_for(person, people))
}

fn window_in(ways: [List<Int>], session: Int) -> List<Int> {
  days_through(31).filter(day => ways.any(days => days.get(session) == day))
}

fn Lab.next_window(self, person: Person, people: [Person]) -> List<Int> {
  window_in(@ways_with_room(person, people), person.visits.size)
}

fn Lab.booking(self, person: Person, people: [Person]) -> Int? {
  day = try person.booked
  if not person.is_booking_ended and @next_window(person, people).has(day) { day } else { none }
}

// What's shown for each session.
fn Lab.windows(self, person: Person, people: [Person]) -> List<List<Int>> {
  (ways, next, booked) =
    (@ways_with_room(person, people), person.visits.size, @booking(person, people))
  List.filled_by(session_count, session => {
    fitting = ways.filter(days => session == next or booked is none or days[next] == booked)
    if session < next { List<Int>() } else { window_in(fitting, session) }
  })
}

fn Lab.hold_afresh(self, edit people: List<Person>, who: Int) {
  person = copy people[who]
  var held = @windows(person, people).filter_map(window => window.last())
  booked = @booking(person, people)
  if booked is some(day) { held[0] = day }
  is_owed = @limit is not none and (booked is not none or not person.visits.is_empty())
  people[who].held = if is_owed { held } else { [] }
}

fn Lab.status(self, person: Person, people: [Person]) -> Status {
  if person.has_left { return :withdrawn }
  if @can_finish(person) and @ways_with_room(person, people).is_empty() { return :waiting }
  match (@can_finish(person), person.visits.size) {
    (true, 0) => :not_started
    (true, 3) => :finished
    (true, _) => :on_track
    (false, 3) => :finished_outside
    (false, _) => :cannot_finish
  }
}

// Returns everyone as they'd be after a change of rules.
fn served(before: Lab, after: Lab, were: [Person]) -> List<Person> {
  var people = were.map(it => Person { ..it, is_booking_ended: before.booking(it, were) is none })
  var queue = List<Int>()
  for who, it in were {
    is_kept = if it.held.is_empty() {
      after.limit == before.limit
    } else {
      after.limit is not none and after.ways_to_finish(it, after.today()).has(it.visits + it.held)
    }

    if is_kept { continue }
    people[who].held = []
    queue.push(who)
  }

  var rest = List<Int>()
  for who in queue {
    if after.booking(people[who], people) is none {
      people[who].is_booking_ended = true
      rest.push(who)
    } else {
      after.hold_afresh(edit people, who)
    }
  }

  for who in rest { after.hold_afresh(edit people, who) }
  people.map(it => Person { ..it, is_booking_ended: after.booking(it, people) is none })
}

fn warning(before: Lab, after: Lab, were: [Person], people: [Person]) -> Text {
  var stranded = List<Text>(), waiting = List<Text>(), unbooked = List<Text>()
  for who, was in were {
    (reinstated, now) = (Person { ..was, has_left: false }, people[who])
    if before.can_finish(reinstated) and not after.can_finish(reinstated) {
      stranded.push(if was.has_left { "{was.code} (withdrawn)" } else { copy was.code })
    } else if before.status(was, were) is :on_track and after.status(now, people) is :waiting {
      waiting.push(was.code)
    } else if before.booking(was, were) is not none and after.booking(now, people) is none {
      unbooked.push(was.code)
    }
  }

  var sentences = List<Text>()
  if not stranded.is_empty() {
    sentences.push("This would put {stranded.join(", ")} outside the rules.")
  }

  if not waiting.is_empty() {
    sentences.push("{waiting.join(", ")} would be left waiting for a place.")
  }

  if not unbooked.is_empty() {
    sentences.push("{unbooked.join(", ")} would have to book another day.")
  }

  sentences.join(" ")
}

// ## The server beside the model

// The first of the people has the account `pat`, and the others have none.
data World {
  lead: TestClient,
  pat: TestClient,
  study: Text,
  lab: Lab = Lab {},
  people: List<Person>,
  change_count: Int = 0,
  rng: random.Rng,
}

fn World.new(seed: u32, people_count: Size) -> World {
  (lead, pat) = (signed_in("admin"), joined("pat"))
  study = lead.send(Server.studies.create("Drawn", march(1), march(14), "UTC"))
  lead.send(Server.protocols.add_session(study, "Session 3"))
  lead.send(Server.studies.open(study, seen_protocol(lead, study)))
  people = List.filled_by(people_count, who => Person {
    id: enrolled(lead, study, "P{who + 1}", if who == 0 { "pat@example.com" } else { "" }),
    code: "P{who + 1}",
  })

  World { lead, pat, study, people, rng: random.new(seed) }
}

fn World.someone(edit self) -> Int { @rng.below(@people.size) }

// Makes a change to the rules, which has to warn of just the people whom it hurts. A warning is
// accepted about two times in three.
fn World.amend<T: Owned>(edit self, amended: Lab, change: fn(Str) -> ExportCall<T>) {
  refusal = error_from(@lead, change(""))
  if not amended.gaps_agree() {
    expect refusal?.message.starts_with("That contradicts the other gaps") == true
    return
  }

  people = served(@lab, amended, @people)
  expected = warning(@lab, amended, @people, people)
  expect (refusal?.message else "") == expected
  if refusal is some(error) {
    expect error.code == needs_accepting
    if @rng.below(3) == 0 { return }
    _ = @lead.send(change(expected))
  }

  @people = people
  if amended != @lab { @change_count += 1 }
  @lab = amended
}

fn World.change_a_gap(edit self) {
  (pair, study, seen) = (Pair.all[@rng.below(3)], copy @study, seen_protocol(@lead, @study))
  var amended = copy @lab
  if @rng.below(4) == 0 {
    _ = amended.gaps.swap_remove(pair)
    return @amend(amended, _ => Server.protocols.remove_gap(study, seen, pair.from, pair.to))
  }

  least = @rng.below(5)
  most: Int? = if @rng.below(4) == 0 { none } else { least + @rng.below(5) }
  amended.gaps[pair] = GapSize { least, most }
  @amend(amended, accepted => {
    Server.protocols.set_gap(
      study,
      seen,
      pair.from,
      pair.to,
      least,
      most,
      accepted_warning: accepted,
    )
  })
}

// Booked and held days are closed and opened more often than others.
fn World.change_the_calendar(edit self) {
  var amended = copy @lab
  match @rng.below(6) {
    0 => amended.zone = Zone.all[@rng.below(3)]
    1 => amended.last_day = 10 + @rng.below(9)
    2 => amended.closed_weekday = if @rng.below(3) == 0 { none } else { @rng.below(7) }
    else => {
      who = @someone()
      day = @people[who].booked else @people[who].held.last() else @lab.today() + @rng.below(6)
      if amended.closed.has(day) {
        amended.closed.retain(it => it != day)
      } else {
        amended.closed.push(day)
      }
    }
  }

  (study, was) = (copy @study, @lead.send(Server.studies.get(@study)).calendar)
  @amend(amended, accepted => setting_calendar(study, was, amended.calendar(), accepted))
}

fn World.change_the_limit(edit self) {
  limit: Int? = if @rng.below(6) == 0 { none } else { [1, 1, 1, 2, 2, 3][@rng.below(6)] }
  (lead, study) = (copy @lead, copy @study)
  if (@lab.limit, limit) is (some(was), some(lower)) and lower < was {
    if days_through(99).first_where(day => {
      day >= @lab.today() and @people.count(it => it.takes(day)) > lower
    }) is some(day) {
      named = zone.format("%b %-d, %Y", date(day).start_of_day())
      expect error_from(lead, setting_limit(lead, study, lower))?.message.contains(named) == true
      return
    }
  }

  @amend(Lab { ..@lab, limit }, accepted => setting_limit(lead, study, limit, accepted))
}

fn Lab.calendar(self) -> Calendar {
  Calendar {
    first_day: march(1),
    last_day: date(@last_day),
    zone: @zone.place,
    weekdays: week.filter(day => @closed_weekday != week.find(day)),
    closed: @closed.map(day => date(day)),
  }
}

fn World.book(edit self) {
  who = @someone()
  day: Int? = if @rng.below(8) == 0 { none } else { @lab.today() - 1 + @rng.below(7) }
  person = copy @people[who]
  (id, next, chosen) = (copy person.id, person.visits.size, day.map(it => date(it)))
  refusal = if who == 0 {
    error_from(@pat, Server.mine.book(id, next, chosen))
  } else {
    error_from(@lead, Server.records.book(id, next, chosen))
  }

  is_allowed = day.map(it => @lab.next_window(person, @people).has(it)) else true
  expect (refusal is none) == is_allowed
  if is_allowed {
    @save(who, Person { ..person, booked: day, is_booking_ended: false })
  }
}

fn World.save(edit self, who: Int, person: Person) {
  @people[who] = person
  @lab.hold_afresh(edit @people, who)
}

// With a reason, if it needs one.
fn Lab.can_record(self, person: Person, day: Int) -> Bool {
  not person.has_left
    and person.visits.size < session_count
    and (person.visits.last() else day) <= day <= @today()
}

// What the form says of a visit has to be what recording it would do.
fn World.compare_preview(self, who: Int, day: Int) {
  person = copy @people[who]
  preview = @lead.send(Server.attendance.preview(person.id, person.visits.size, date(day)))
  var after = copy @people
  after[who] = Person { ..person, visits: person.visits + [day], booked: none }
  is_left_waiting = @lab.can_record(person, day) and {
    @lab.hold_afresh(edit after, who)
    @lab.status(after[who], after) is :waiting
  }

  expect preview.leaves_waiting == is_left_waiting
  expect (preview.verdict is :impossible) != @lab.can_record(person, day)
  if preview.verdict is :impossible { return }
  expect (preview.verdict is :breaks_rules) == @lab.ways_to_finish(after[who], day).is_empty()
  if preview.verdict is :harmless | :was_harmless {
    expect (preview.verdict is :harmless) == @lab.can_finish(after[who])
  }
}

fn World.check_in(edit self) {
  who = @someone()
  person = copy @people[who]
  (day, next) = (@lab.today() + [-2, -1, 0, 0, 0, 1][@rng.below(6)], person.visits.size)
  note = if @rng.below(4) == 0 { "A reason" } else { "" }
  full = if day == @lab.today() { @lab.full_for(person, @people) } else { List<Int>() }
  was_offered = window_in(@lab.ways_to_finish(person, day, full), next).has(day)
  is_allowed = @lab.can_record(person, day) and (was_offered or note != "")
  @compare_preview(who, day)
  refusal = error_from(
    @lead,
    Server.attendance.check_in(person.id, next, date(day), note, is_day_chosen: true),
  )
  expect (refusal is none) == is_allowed
  if is_allowed {
    @save(who, Person { ..person, visits: person.visits + [day], booked: none })
  }
}

fn World.undo(edit self) {
  who = @someone()
  var person = copy @people[who]
  day = person.visits.pop() else return
  @lead.send(undoing(@lead, person.id, person.visits.size, date(day)))
  @save(who, Person { ..person, booked: none, dropped: none })
}

fn World.withdraw_or_reinstate(edit self) {
  who = @someone()
  has_left = @rng.below(3) == 0
  @set_withdrawn(who, has_left)
}

fn World.set_withdrawn(edit self, who: Int, has_left: Bool) {
  person = copy @people[who]
  set_withdrawn(@lead, person.id, has_left)
  if has_left == person.has_left { return }
  var changed = Person { ..person, has_left, booked: none, is_booking_ended: false }
  if has_left {
    changed.dropped = @lab.booking(person, @people)
  } else if person.dropped is some(day) and @lab.next_window(changed, @people).has(day) {
    changed.booked = day
  }

  @save(who, changed)
  if has_left { return }
  expect @lead.send(Server.records.get(person.id)).history.last()?.event
    == if changed.booked is some(day) {
      Event.reinstated_with_booking(date(day))
    } else {
      Event.reinstated
    }
}

fn World.let_time_pass(edit self) {
  hours = 1 + @rng.below(30)
  scenarios.move_clock(1h * hours)
  @lab.hour += hours
  today = @lab.today()
  for edit person in @people {
    if person.held.any(day => day < today) { person.held = [] }
  }
}

fn World.compare(self) {
  study = @lead.send(Server.studies.get(@study))
  expect study.today == date(@lab.today()) and study.calendar == @lab.calendar()
  expect study.limit == @lab.limit
  expect study.protocol.gaps
      .map(it => (Int(it.from), Int(it.to), Int(it.least), Int(it.most else -1)))
      .sorted()
    == @lab.gaps.map((pair, it) => (pair.from, pair.to, it.least, it.most else -1)).sorted()

  expect @lead.send(Server.study_history.lines(@study)).size == @change_count

  rows = @lead.send(Server.roster.of_study(@study)).rows
  at_desk = @lead.send(Server.desk.today())
  for i, person in @people {
    outlook = @lead.send(Server.records.get(person.id)).outlook
    if i == 0 { expect @pat.send(Server.mine.outlooks()) == [outlook] }
    (status, booked) = (@lab.status(person, @people), @lab.booking(person, @people))
    expect outlook.status == status and outlook.booked == booked.map(day => date(day))
    expect outlook.lapsed_booking
      == if booked is none { person.booked.map(day => date(day)) } else { none }
    expect (outlook.problem is none) == (person.has_left or @lab.can_finish(person))
    expect outlook.held == person.held.map(day => date(day))
    windows = @lab.windows(person, @people)
    for session, shown in outlook.sessions {
      expect shown.offered == windows[session].map(day => date(day))
      expect shown.attended == person.visits.get(session).map(day => date(day))
    }

    window = @lab.next_window(person, @people).map(day => date(day))
    expect (rows[i].status, rows[i].booked, rows[i].first_day, rows[i].last_day)
      == (outlook.status, outlook.booked, window.first(), window.last())
    expect rows[i].offered_soon == window.filter(day => day < date(@lab.today() + 14))
    expect rows[i].lacks_holds
      == (@lab.limit is not none and status is :on_track and person.held.is_empty())
    expect at_desk.due.filter(it => it.slot.id == person.id).map(it => it.last_day)
      == if window.has(study.today) { [window[window.size - 1]] } else { List<Date>() }
    expect at_desk.waiting.any(it => it.id == person.id)
      == (status is :waiting and not person.visits.is_empty())
  }

  if @lab.limit is none { return }
  expect at_desk.counts.map(it => it.taken) == [@people.count(it => it.takes(@lab.today()))]
  taken = Set.of(@people.flat_map(it => it.visits + it.held)).keys().sorted()
  expect @lead.send(Server.calendars.counts(@study)).map(it => (it.day, it.taken))
    == taken.map(day => (date(day), @people.count(it => it.takes(day))))
}

fn World.take_a_step(edit self) {
  match @rng.below(20) {
    0..=3 => @change_a_gap()
    4..=7 => @change_the_calendar()
    8..=11 => @book()
    12..=14 => @check_in()
    15 => @undo()
    16 => @withdraw_or_reinstate()
    else => @let_time_pass()
  }
}

test "the server agrees with a model that tries every schedule" (seed: u32) with scenarios {
  set_time_limit(5m)
  play(() => {
    var world = World(seed, 3)
    for _ in 0..60 {
      world.take_a_step()
      world.compare()
    }
  })
}

// Gaps come first, or everyone would hold the study's last day.
test "it agrees too when more people share a limit that comes and goes" (seed: u32) with scenarios {
  set_time_limit(5m)
  play(() => {
    var world = World(seed, 5)
    for _ in 0..3 { world.change_a_gap() }
    for step in 0..60 {
      if step % 8 == 3 { world.change_the_limit() } else { world.take_a_step() }
      world.compare()
    }
  })
}

// The runs above seldom withdraw someone who has a booking and then reinstate them.
test "it agrees too on what's given back to those who are withdrawn for a while" (seed: u32)
    with scenarios {
  set_time_limit(5m)
  play(() => {
    var world = World(seed, 3)
    for _ in 0..3 { world.change_a_gap() }
    for _ in 0..8 {
      for _ in 0..4 { world.book() }
      who = world.people.find_where(it => it.booked is not none) else 0
      world.set_withdrawn(who, true)
      if world.rng.below(3) == 0 { world.change_the_limit() }
      for _ in 0..3 { world.take_a_step() }
      world.compare()
      world.set_withdrawn(who, false)
      world.compare()
    }
  })
}

// The runs above seldom check someone in while the lab is crowded.
test "it agrees too on what the check-in form says of each recent day" (seed: u32) with scenarios {
  set_time_limit(5m)
  play(() => {
    var world = World(seed, 4)
    for _ in 0..4 { world.change_a_gap() }
    world.change_the_limit()
    for _ in 0..8 {
      for _ in 0..2 { world.book() }
      for _ in 0..2 { world.check_in() }
      world.change_the_calendar()
      world.let_time_pass()
      world.compare()
      for who in 0..4 {
        for ago in 0..4 { world.compare_preview(who, world.lab.today() - ago) }
      }
    }
  })
}
