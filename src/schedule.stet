// Finds the earliest way for someone to finish a study, which every window is built on, and the
// latest, which is the one that's held for them.
//
// A day is a number here, as `Date.day_number` gives it. A schedule has a day for each session.
import time { DayNumber }
import ../share/protocol { Gap }

// The days on which the lab sees participants. A weekday runs from 1 for Monday to 7 for Sunday.
// `is_closed` has an entry for each day from `first`, since a search asks about thousands of them.
pub data OpenDays { first: DayNumber, last: DayNumber, weekdays: List<Int>, is_closed: List<Bool> }
  where is_closed.size > Int(last) - first

pub fn OpenDays.new(first: DayNumber, last: DayNumber, weekdays: [Int], closed: [Int]) -> OpenDays {
  claim every day: DayNumber {
    result.has(day) == (first <= day <= last and weekdays.has(weekday(day)) and not closed.has(day))
  }

  var is_closed = List.filled(max(Int(last) - first + 1, 0), false)
  for at, day in closed {
    invariant every i in 0..is_closed.size { is_closed[i] == closed[..at].has(first + i) }

    if first <= day <= last { is_closed[day - first] = true }
  }

  OpenDays { first, last, weekdays, is_closed }
}

pub fn OpenDays.has(self, day: DayNumber) -> Bool {
  @first <= day <= @last and @weekdays.has(weekday(day)) and not @is_closed[Int(day) - @first]
}

// Day 0 was a Thursday.
fn weekday(day: DayNumber) -> Int { (day + 3).floor_mod(7) + 1 }

fn OpenDays.first_from(self, start: Int) -> DayNumber? {
  claim if result is some(found) { found >= start and @has(found) }
  claim every day: DayNumber {
    if day >= start and @has(day) { result is some(found) and found <= day }
  }

  for day in max(start, @first)..=@last {
    if @has(day) { return day }
  }

  none
}

fn OpenDays.last_between(self, start: Int, end: Int) -> DayNumber? {
  claim if result is some(found) { start <= found <= end and @has(found) }
  claim every day: DayNumber {
    if start <= day <= end and @has(day) { result is some(found) and found >= day }
  }

  for day in reverse max(start, @first)..=min(end, @last) {
    if @has(day) { return day }
  }

  none
}

// All that decides how one participant can go on. `attended` has the day of each session so far.
pub data Situation {
  session_count: Size,
  gaps: List<Gap>,
  open: OpenDays,
  attended: List<DayNumber>,
  today: DayNumber,
} where attended.size <= session_count and gaps.all(gap => gap.to < session_count)

// What it means to finish within the rules. The claims about windows all rest on this.
pub spec fn Situation.is_finished_by(self, days: [DayNumber]) -> Bool {
  days.size == @session_count
    and (every i in 0..@attended.size { days[i] == @attended[i] })
    and (every i in @attended.size..days.size { days[i] >= @today and @open.has(days[i]) })
    and (every i in 1..days.size { days[i - 1] <= days[i] })
    and every gap in @gaps {
      days[gap.to] - days[gap.from] >= gap.least
        and if gap.most is some(most) { days[gap.to] - days[gap.from] <= most }
    }
}

// Returns the schedule that has every session as early as it can be, given that `session` is from
// `not_before` to `not_after`. Returns none if there's no such schedule.
//
// It starts with every session too early, and postpones one only as far as a rule forces it to. So
// it can't pass a schedule that works, and it stops at the first one.
pub fn Situation.earliest(
  self,
  session: Size,
  not_before: Int,
  not_after: Int = Int.max_value(),
) -> List<DayNumber>? {
  require session < @session_count
  claim if result is some(found) {
    @is_finished_by(found) and not_before <= found[session] <= not_after
  }

  claim every other: List<DayNumber> {
    if @is_finished_by(other) and not_before <= other[session] <= not_after {
      result is some(found) and is_no_later(found, other)
    }
  }

  var days = List<DayNumber>.filled_by(@session_count, i => @attended.get(i) else @today)
  if not @postpone(edit days, session, not_before) { return none }
  while days[session] <= not_after {
    // No schedule that works has any session earlier than it is in `days`.
    invariant @has_right_start(days) and days[session] >= not_before
    invariant every other: List<DayNumber> {
      if @is_finished_by(other) and other[session] >= not_before { is_no_later(days, other) }
    }

    if @keeps_every_rule(days) { return days }
    if not @apply_every_rule(edit days) { return none }
  }

  none
}

// The sessions so far are on the days that they were attended, and the rest aren't in the past.
spec fn Situation.has_right_start(self, days: [DayNumber]) -> Bool {
  days.size == @session_count
    and (every i in 0..@attended.size { days[i] == @attended[i] })
    and every i in @attended.size..days.size { days[i] >= @today }
}

pub spec fn is_no_later(days: [DayNumber], other: [DayNumber]) -> Bool {
  days.size == other.size and every i in 0..days.size { days[i] <= other[i] }
}

fn Situation.keeps_every_rule(self, days: [DayNumber]) -> Bool {
  proved require @has_right_start(days)
  claim result == @is_finished_by(days)

  for gap in @gaps {
    apart = Int(days[gap.to]) - days[gap.from]
    if apart < gap.least or (gap.most is some(most) and apart > most) { return false }
  }

  for i in 1..days.size {
    if days[i] < days[i - 1] { return false }
  }

  days[@attended.size..].all(day => @open.has(day))
}

// Postpones whatever each rule forces, in turn. Returns false if that shows that nothing works.
fn Situation.apply_every_rule(self, edit days: List<DayNumber>) -> Bool {
  proved require @has_right_start(days)
  claim if result { @loses_nothing(old days, days) } else { @is_hopeless(old days) }

  for i in 0..days.size {
    invariant @loses_nothing(old days, days)

    if not @postpone(edit days, i, days[max(i - 1, 0)]) { return false }
  }

  // Gaps are saved in the order of their later sessions. So one pass carries a delay forward to
  // the last session, and one in reverse carries it back to the first.
  for gap in @gaps {
    invariant @loses_nothing(old days, days)

    until = Int(days[gap.from]) + gap.least
    if days[gap.to] < until and not @postpone(edit days, gap.to, until) { return false }
  }

  for gap in reverse @gaps {
    invariant @loses_nothing(old days, days)

    most = gap.most else continue
    until = Int(days[gap.to]) - most
    if days[gap.from] < until and not @postpone(edit days, gap.from, until) { return false }
  }

  true
}

// Going from `before` to `after` only postpones sessions, and passes no schedule that works.
spec fn Situation.loses_nothing(self, before: [DayNumber], after: [DayNumber]) -> Bool {
  @has_right_start(after) and is_no_later(before, after) and every other: List<DayNumber> {
    if @is_finished_by(other) and is_no_later(before, other) { is_no_later(after, other) }
  }
}

// No schedule that works can be reached from `days` by postponing.
spec fn Situation.is_hopeless(self, days: [DayNumber]) -> Bool {
  every other: List<DayNumber> { not (@is_finished_by(other) and is_no_later(days, other)) }
}

// Moves a session on until it's on an open day, and no earlier than `until`. Returns whether it
// could. One that has been attended stays where it is.
fn Situation.postpone(self, edit days: List<DayNumber>, session: Size, until: Int) -> Bool {
  if session < @attended.size { return days[session] >= until }
  days[session] = @open.first_from(max(until, days[session])) else return false
  true
}

// ## The latest way
// This is the search above in a mirror.

// Returns the schedule that has every session as late as it can be, or none if there's none at all.
pub fn Situation.latest(self) -> List<DayNumber>? {
  claim if result is some(found) { @is_finished_by(found) }
  claim every other: List<DayNumber> {
    if @is_finished_by(other) { result is some(found) and is_no_later(other, found) }
  }

  end = max(@open.last, @today)
  var days = List<DayNumber>.filled_by(@session_count, i => @attended.get(i) else end)
  while not @keeps_every_rule(days) {
    invariant @is_ceiling(days)

    if not @hasten_by_every_rule(edit days) { return none }
  }

  days
}

// No schedule that works has any session later than it is in `days`.
spec fn Situation.is_ceiling(self, days: [DayNumber]) -> Bool {
  @has_right_start(days) and every other: List<DayNumber> {
    if @is_finished_by(other) { is_no_later(other, days) }
  }
}

// Brings forward whatever each rule forces, in turn. Returns false if that shows that nothing
// works.
fn Situation.hasten_by_every_rule(self, edit days: List<DayNumber>) -> Bool {
  proved require @is_ceiling(days)
  claim if result {
    @is_ceiling(days)
  } else {
    every other: List<DayNumber> { not @is_finished_by(other) }
  }

  for gap in @gaps {
    invariant @is_ceiling(days)

    most = gap.most else continue
    until = Int(days[gap.from]) + most
    if days[gap.to] > until and not @hasten(edit days, gap.to, until) { return false }
  }

  for gap in reverse @gaps {
    invariant @is_ceiling(days)

    until = Int(days[gap.to]) - gap.least
    if days[gap.from] > until and not @hasten(edit days, gap.from, until) { return false }
  }

  for i in reverse 0..days.size {
    invariant @is_ceiling(days)

    if not @hasten(edit days, i, days[min(i + 1, days.size - 1)]) { return false }
  }

  true
}

// Moves a session back until it's on an open day, and no later than `until`, but not into the past.
// Returns whether it could. One that has been attended stays where it is.
fn Situation.hasten(self, edit days: List<DayNumber>, session: Size, until: Int) -> Bool {
  if session < @attended.size { return days[session] <= until }
  days[session] = @open.last_between(@today, min(until, days[session])) else return false
  true
}
