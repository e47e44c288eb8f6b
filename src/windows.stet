// The days that a participant is offered for a session.
import time { DayNumber }
import ./schedule { Situation }

// January 1 of the year 0, which is the first day that a Date can hold.
const earliest_day = -719_528

// Whether they could come to `session` on `day`, and still finish within the rules.
pub spec fn can_come(situation: Situation, session: Size, day: Int) -> Bool {
  any days: List<DayNumber> { situation.is_finished_by(days) and days[session] == day }
}

pub fn can_finish(situation: Situation) -> Bool {
  require situation.session_count > 0
  claim result == any days: List<DayNumber> { situation.is_finished_by(days) }

  situation.earliest(0, earliest_day) is not none
}

pub fn is_offered(situation: Situation, session: Size, day: DayNumber) -> Bool {
  require session < situation.session_count
  claim result == can_come(situation, session, day)

  situation.earliest(session, day, not_after: day) is not none
}

// Returns a session's window, in order. It can have holes, as when the lab is closed on a day, or
// on the only days that a later session could then take.
pub fn window(situation: Situation, session: Size) -> List<DayNumber> {
  require session < situation.session_count

  // Any day that's offered leaves all of the remaining sessions possible.
  claim every day in result { can_come(situation, session, day) }

  // No such day is held back.
  claim every days: List<DayNumber> {
    if situation.is_finished_by(days) { result.has(days[session]) }
  }

  claim every i in 1..result.size { result[i - 1] < result[i] }

  // Nobody is asked to come on a day that has passed, or to a lab that's closed.
  claim if session >= situation.attended.size {
    every day in result { day >= situation.today and situation.open.has(day) }
  }

  var offered = List<DayNumber>(), from: Int = earliest_day
  while situation.earliest(session, from) is some(found) {
    invariant every day in offered { day < from and can_come(situation, session, day) }
    invariant every days: List<DayNumber> {
      if situation.is_finished_by(days) and days[session] < from { offered.has(days[session]) }
    }

    offered.push(found[session])
    from = found[session] + 1
  }

  offered
}

// Returns the first and last days of a session's window, or none if it's empty. A long list of
// people uses this, since it doesn't visit every day in between.
pub fn ends(situation: Situation, session: Size) -> (DayNumber, DayNumber)? {
  require situation.attended.size <= session < situation.session_count
  claim if result is some((first, last)) {
    can_come(situation, session, first) and can_come(situation, session, last)
  }

  claim every days: List<DayNumber> {
    if situation.is_finished_by(days) {
      result is some((first, last)) and first <= days[session] <= last
    }
  }

  first = (try situation.earliest(session, earliest_day))[session]
  var last = first, too_late = Int(situation.open.last) + 1
  while last + 1 < too_late {
    // The window has `last`, and ends before `too_late`.
    invariant can_come(situation, session, last)
    invariant every days: List<DayNumber> {
      if situation.is_finished_by(days) { days[session] < too_late }
    }

    middle = last + (too_late - last) / 2
    if situation.earliest(session, middle, not_after: too_late - 1) is some(found) {
      last = found[session]
    } else {
      too_late = middle
    }
  }

  (first, last)
}
