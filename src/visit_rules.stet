// How an enrollment's visits may change. `State.rules` tests these, whichever mutation made the
// change, so they share no code with the mutations, apart from the proved tests of a window and
// of a full day.
import time { Date }
import unicode
import ./enrollment { Enrollment }
import ./situations
import ./state { Study }

// The visits are as they were, but for one that's added at the end or taken off it.
pub fn keeps_days(was: Enrollment, now: Enrollment) -> Bool {
  shared = min(was.visits.size, now.visits.size)
  max(was.visits.size, now.visits.size) <= shared + 1
    and was.visits[..shared] == now.visits[..shared]
}

// The history only grows, and a change to the visits adds a line in the name of whoever made it.
pub fn is_signed(was: Enrollment, now: Enrollment, user_id: Str) -> Bool {
  kept = was.history.size
  if now.history.size < kept or now.history[..kept] != was.history { return false }
  now.visits == was.visits or (now.history.size > kept and now.history[kept].by == user_id)
}

pub fn has_come(was: Enrollment, now: Enrollment, today: Date) -> Bool {
  added = now.visits.get(was.visits.size) else return true
  added.day <= today and (was.visits.last()?.day else added.day) <= added.day
}

// The new line in the history names the session and the day, and a new visit has the same signer.
pub fn is_described(was: Enrollment, now: Enrollment) -> Bool {
  if now.visits.size == was.visits.size { return true }
  line = now.history.get(was.history.size) else return false
  session = min(was.visits.size, now.visits.size)
  if now.visits.get(session) is some(added) {
    line.event == :checked_in(session, added.day) and line.by == added.by
  } else {
    line.event == :undid(session, was.visits[session].day)
  }
}

// `full` has the days that were full for them, which only count against a visit today.
pub fn is_offered_or_excused(
  study: Study,
  was: Enrollment,
  now: Enrollment,
  today: Date,
  full: [Date],
) -> Bool {
  added = now.visits.get(was.visits.size) else return true

  // A visit past the last session has no window, and `State.invariants` refuses it.
  if was.visits.size >= study.protocol.sessions.size { return true }
  line = now.history.get(was.history.size) else return false
  is_offered = if added.day == today {
    situations.is_offered(study, was.attended(), today, full)
  } else {
    situations.is_offered(study, was.attended(), added.day)
  }

  added.was_offered == is_offered and (added.was_offered or not unicode.trim(line.note).is_empty())
}
