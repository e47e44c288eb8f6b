// Finds the earliest way for someone to finish a study. Every window is built on this.
//
// A day is a number here, as `Date.day_number` gives it. A schedule has a day for each session.
import time { DayNumber }
import ../share/protocol { Gap }

// The days on which the lab sees participants. A weekday runs from 1 for Monday to 7 for Sunday.
pub data OpenDays { first: DayNumber, last: DayNumber, weekdays: List<Int>, closed: List<Int> }

pub fn OpenDays.has(self, day: DayNumber) -> Bool {
  // Day 0 was a Thursday.
  @first <= day <= @last and @weekdays.has((day + 3).floor_mod(7) + 1) and not @closed.has(day)
}

// All that decides how one participant can go on. `attended` has the day of each session so far.
pub data Situation {
  session_count: Size,
  gaps: List<Gap>,
  open: OpenDays,
  attended: List<DayNumber>,
  today: DayNumber,
} where attended.size <= session_count and gaps.all(gap => gap.to < session_count)

// What it means to finish within the rules. The claims about windows all rest on this.
pub spec fn Situation.is_finished_by(self, days: [DayNumber]) -> Bool {
  days.size == @session_count
    and (every i in 0..@attended.size { days[i] == @attended[i] })
    and (every i in @attended.size..days.size { days[i] >= @today and @open.has(days[i]) })
    and (every i in 1..days.size { days[i - 1] <= days[i] })
    and every gap in @gaps {
      days[gap.to] - days[gap.from] >= gap.least
        and if gap.most is some(most) { days[gap.to] - days[gap.from] <= most }
    }
}

// Returns the schedule that has every session as early as it can be, given that `session` is no
// earlier than `not_before`. Returns none if there's no such schedule.
//
// It starts with every session too early, and postpones one only as far as a rule forces it to. So
// it can't pass a schedule that works, and it stops at the first one.
pub fn Situation.earliest(self, session: Size, not_before: Int) -> List<DayNumber>? {
  require session < @session_count
  claim if result is some(found) { @is_finished_by(found) and found[session] >= not_before }
  claim every other: List<DayNumber> {
    if @is_finished_by(other) and other[session] >= not_before {
      result is some(found) and is_no_later(found, other)
    }
  }

  var days = List<DayNumber>.filled_by(@session_count, i => @attended.get(i) else @today)
  loop {
    // No schedule that works has any session earlier than it is in `days`.
    invariant @has_right_start(days)
    invariant every other: List<DayNumber> {
      if @is_finished_by(other) and other[session] >= not_before { is_no_later(days, other) }
    }

    delay = if days[session] < not_before {
      Delay { session, until: not_before }
    } else {
      @forced_delay(days) else return days
    }

    if delay.session < @attended.size or delay.until > @open.last { return none }
    days[delay.session] = delay.until
  }
}

// The sessions so far are on the days that they were attended, and the rest aren't in the past.
spec fn Situation.has_right_start(self, days: [DayNumber]) -> Bool {
  days.size == @session_count
    and (every i in 0..@attended.size { days[i] == @attended[i] })
    and every i in @attended.size..days.size { days[i] >= @today }
}

pub spec fn is_no_later(days: [DayNumber], other: [DayNumber]) -> Bool {
  days.size == other.size and every i in 0..days.size { days[i] <= other[i] }
}

data Delay { session: Size, until: Int }

// Finds a rule that `days` breaks, and returns a delay that no later schedule can do without.
fn Situation.forced_delay(self, days: [DayNumber]) -> Delay? {
  proved require @has_right_start(days)
  claim if result is none { @is_finished_by(days) }
  claim if result is some(delay) {
    delay.session < days.size and delay.until > days[delay.session]
  }

  claim every other: List<DayNumber> {
    if result is some(delay) and @is_finished_by(other) and is_no_later(days, other) {
      other[delay.session] >= delay.until
    }
  }

  for gap in @gaps {
    (from, to) = (Int(days[gap.from]), Int(days[gap.to]))
    if to < from + gap.least { return Delay { session: gap.to, until: from + gap.least } }
    if gap.most is some(most) and from < to - most {
      return Delay { session: gap.from, until: to - most }
    }
  }

  for i in 1..days.size {
    if days[i] < days[i - 1] { return Delay { session: i, until: days[i - 1] } }
  }

  for i in @attended.size..days.size {
    if not @open.has(days[i]) {
      return Delay { session: i, until: max(days[i] + 1, @open.first) }
    }
  }

  none
}
