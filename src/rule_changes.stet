// What a study's history says about a change to its gaps, calendar, limit or sessions' names.
import time { Date }
import ../share/lists { without }
import ../share/protocol { Gap, Protocol }
import ../share/study { Calendar, DayChanges, Limit, Weekday }
import ./state { Study }

// A gap has the names that its sessions had at the time, and is none if it wasn't set.
pub type RuleChange =
  | gap(from: Text, to: Text, was: Gap?, became: Gap?)
  | session_name(was: Text, became: Text)
  | first_day(was: Date, became: Date)
  | last_day(was: Date, became: Date)
  | zone(was: Text, became: Text)
  | weekdays(was: List<Weekday>, became: List<Weekday>)
  | closed(days: List<Date>)
  | reopened(days: List<Date>)
  | limit(was: Limit?, became: Limit?)

// A line of a study's history, with all that one save changed. `by` is an account's id.
pub data Amendment { at: Moment, by: Text, changes: List<RuleChange> }

pub fn between(was: Study, now: Study) -> List<RuleChange> {
  require was.protocol.sessions.size == now.protocol.sessions.size
  claim result.is_empty()
    == (was.protocol.sessions == now.protocol.sessions
      and has_same_items(was.protocol.gaps, now.protocol.gaps)
      and is_same_calendar(was.calendar, now.calendar)
      and was.limit == now.limit)

  of_names(was.protocol, now.protocol)
    + of_gaps(was.protocol, now.protocol)
    + of_calendar(was.calendar, now.calendar)
    + of_limit(was.limit, now.limit)
}

spec fn is_same_calendar(a: Calendar, b: Calendar) -> Bool {
  a == Calendar { ..b, weekdays: a.weekdays, closed: a.closed }
    and has_same_items(a.weekdays, b.weekdays)
    and has_same_items(a.closed, b.closed)
}

// Their order means nothing, and can change when a box is cleared and ticked again.
spec fn has_same_items<T: Equal>(a: [T], b: [T]) -> Bool {
  (every item in a { b.has(item) }) and every item in b { a.has(item) }
}

fn of_names(was: Protocol, now: Protocol) -> List<RuleChange> {
  require was.sessions.size == now.sessions.size
  claim result.is_empty() == (was.sessions == now.sessions)

  var changes = List<RuleChange>()
  for at, name in now.sessions {
    invariant changes.is_empty() == every i in 0..at { was.sessions[i] == now.sessions[i] }

    if name != was.sessions[at] { changes.push(:session_name(was.sessions[at], name)) }
  }

  changes
}

fn of_gaps(was: Protocol, now: Protocol) -> List<RuleChange> {
  claim result.is_empty() == has_same_items(was.gaps, now.gaps)

  set = without(now.gaps, was.gaps)
  removed = without(was.gaps, now.gaps).filter(gap => not set.any(it => it.joins(gap.from, gap.to)))
  (set + removed).map(
    gap => RuleChange.gap(
      now.sessions[gap.from],
      now.sessions[gap.to],
      was.gaps.first_where(it => it.joins(gap.from, gap.to)),
      now.gaps.first_where(it => it.joins(gap.from, gap.to)),
    )
  )
}

fn of_calendar(was: Calendar, now: Calendar) -> List<RuleChange> {
  claim result.is_empty() == is_same_calendar(was, now)

  var changes = List<RuleChange>()
  if was.first_day != now.first_day { changes.push(:first_day(was.first_day, now.first_day)) }
  if was.last_day != now.last_day { changes.push(:last_day(was.last_day, now.last_day)) }
  if was.zone != now.zone { changes.push(:zone(was.zone, now.zone)) }
  if Weekday.all.any(day => was.weekdays.has(day) != now.weekdays.has(day)) {
    changes.push(:weekdays(was.weekdays, now.weekdays))
  }

  DayChanges { closed, reopened } = DayChanges.between(was.closed, now.closed)
  if not closed.is_empty() { changes.push(:closed(closed)) }
  if not reopened.is_empty() { changes.push(:reopened(reopened)) }
  changes
}

fn of_limit(was: Limit?, now: Limit?) -> List<RuleChange> {
  if was == now { [] } else { [:limit(was, now)] }
}
