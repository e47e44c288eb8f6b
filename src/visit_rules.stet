// How an enrollment's visits may change. `State.rules` tests these, whichever mutation made the
// change, so they share no code with the mutations.
import time { Date }
import ./enrollment { Enrollment }

// The visits are as they were, but for one that's added at the end or taken off it.
pub fn keeps_days(was: Enrollment, now: Enrollment) -> Bool {
  shared = min(was.visits.size, now.visits.size)
  max(was.visits.size, now.visits.size) <= shared + 1
    and was.visits[..shared] == now.visits[..shared]
}

// The history only grows, and a change to the visits adds a line in the name of whoever made it.
pub fn is_signed(was: Enrollment, now: Enrollment, user_id: Str) -> Bool {
  kept = was.history.size
  if now.history.size < kept or now.history[..kept] != was.history { return false }
  now.visits == was.visits or (now.history.size > kept and now.history[kept].by == user_id)
}

pub fn has_come(was: Enrollment, now: Enrollment, today: Date) -> Bool {
  added = now.visits.get(was.visits.size) else return true
  added.day <= today and (was.visits.last()?.day else added.day) <= added.day
}
